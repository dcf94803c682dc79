// Removes the pieces of a fill that lead to no pad, and finds which pads lead to each other. A
// sweep finds the pieces within each strip, and this joins them up from one strip to the next.
import ./grid { Dot }
import ./scene { Scene }
import ./sets { Sets, are_among, is_marked }
import ./source { Border, Source }
import ./sweep { PieceRun }

// A patch whose pieces haven't been joined to those of the strips above and below it. `in_doubt` is
// the borders of pieces that have no pad in this strip, but reach its top or bottom.
pub data Draft {
  kept: List<Border>,
  in_doubt: List<(Border, u32)>,
  has_pad: List<Bool>,
  first_row: List<PieceRun>,
  last_row: List<PieceRun>,
  pad_pieces: List<u32>,
}

// `pads` has a dot of each pad whose part is wanted, from top to bottom.
pub fn Draft.new(it: Scene<Source>, pads: [Dot]) -> Draft {
  traced = sweep.pieces_of(it, pads)
  var may_stay = copy traced.has_pad
  for run in traced.first_row { may_stay[run.piece] = true }
  for run in traced.last_row { may_stay[run.piece] = true }

  var kept = List<Border>(), in_doubt = List<(Border, u32)>()
  kept.reserve_exact(traced.stretches.count(stretch => may_stay[stretch.piece]))
  for stretch in traced.stretches {
    border = Border.new(it.tag(stretch.boundary), stretch.rows(), it.rows.from)
    if traced.has_pad[stretch.piece] {
      kept.push(border)
    } else if may_stay[stretch.piece] {
      in_doubt.push((border, stretch.piece))
    }
  }

  Draft {
    kept,
    in_doubt,
    has_pad: take traced.has_pad,
    first_row: take traced.first_row,
    last_row: take traced.last_row,
    pad_pieces: take traced.located,
  }
}

// The pieces of all the strips are numbered in order, after a 0 that stands for the pads.
spec fn first_number(drafts: [Draft], index: Int) -> Int {
  opaque

  claim result >= 1

  if 0 < index <= drafts.size {
    first_number(drafts, index - 1) + drafts[index - 1].has_pad.size
  } else {
    1
  }
}

// Whether two runs in neighboring rows have dots that share a side.
spec fn touch(a: PieceRun, b: PieceRun) -> Bool { max(a.from, b.from) < min(a.to, b.to) }

spec fn pads_agree(has_pad: [Bool], first: Int, marks: [Bool]) -> Bool {
  every piece in 0..has_pad.size {
    not has_pad[piece] or is_marked(marks, first + piece) == is_marked(marks, 0)
  }
}

spec fn rows_agree(
  above: [PieceRun],
  first_above: Int,
  below: [PieceRun],
  first_below: Int,
  marks: [Bool],
) -> Bool {
  every a in above {
    every b in below {
      not touch(a, b)
        or is_marked(marks, first_above + a.piece) == is_marked(marks, first_below + b.piece)
    }
  }
}

// Whether the first `count` strips' pieces are marked like the pads and the pieces that they touch.
spec fn agree(drafts: [Draft], count: Int, marks: [Bool]) -> Bool {
  count <= drafts.size and every index in 0..count { strip_agrees(drafts, index, marks) }
}

spec fn strip_agrees(drafts: [Draft], index: Int, marks: [Bool]) -> Bool {
  opaque
  0 <= index < drafts.size
    and pads_agree(drafts[index].has_pad, first_number(drafts, index), marks)
    and (index == 0
      or rows_agree(
        drafts[index - 1].last_row,
        first_number(drafts, index - 1),
        drafts[index].first_row,
        first_number(drafts, index),
        marks,
      ))
}

// Whether every piece that has a pad is marked, and so is every piece that touches a marked one.
spec fn is_closed(drafts: [Draft], marks: [Bool]) -> Bool {
  marks.size == first_number(drafts, drafts.size) and marks[0] and agree(drafts, drafts.size, marks)
}

// Whether just the pieces that lead to a pad are marked: all of those, and none that could be left
// out.
spec fn lead_to_pads(drafts: [Draft], marks: [Bool]) -> Bool {
  opaque
  is_closed(drafts, marks) and every others: List<Bool> {
    if is_closed(drafts, others) { are_among(marks, others) }
  }
}

spec fn marked_borders(in_doubt: [(Border, u32)], first: Int, marks: [Bool]) -> [Border] {
  in_doubt.filter(it => is_marked(marks, first + it.1)).map(it => it.0)
}

// Joins up one net's strips, and keeps each piece that leads to a pad.
pub fn keep_connected(edit drafts: [Draft]) {
  claim any marks: List<Bool> {
    lead_to_pads(old drafts, marks) and every index in 0..drafts.size {
      drafts[index].kept
        == (old drafts)[index].kept
          + marked_borders((old drafts)[index].in_doubt, first_number(old drafts, index), marks)
    }
  }

  firsts = first_numbers(drafts)
  marks = pieces_to_keep(drafts, firsts)
  for index in 0..drafts.size {
    invariant every done in 0..index {
      drafts[done].kept
        == (old drafts)[done].kept
          + marked_borders((old drafts)[done].in_doubt, first_number(old drafts, done), marks)
    }

    edit draft = drafts[index]
    keep_marked(edit draft.kept, draft.in_doubt, firsts[index], marks)
  }
}

fn keep_marked(edit kept: List<Border>, in_doubt: [(Border, u32)], first: Size, marks: [Bool]) {
  claim kept == old kept + marked_borders(in_doubt, first, marks)

  for (border, piece) in in_doubt {
    if marks[first + piece] { kept.push(border) }
  }
}

spec fn are_first_numbers(firsts: [Size], drafts: [Draft]) -> Bool {
  firsts.size == drafts.size + 1
    and every index, first in firsts { first == first_number(drafts, index) }
}

fn first_numbers(drafts: [Draft]) -> List<Size> {
  claim are_first_numbers(result, drafts)

  var firsts: List<Size> = [1]
  for index, draft in drafts { firsts.push(firsts[index] + draft.has_pad.size) }

  firsts
}

fn pieces_to_keep(drafts: [Draft], firsts: [Size]) -> List<Bool> {
  proved require are_first_numbers(firsts, drafts)
  claim lead_to_pads(drafts, result)

  var joined = Sets.new(firsts[drafts.size])
  for index, draft in drafts {
    invariant every marks: List<Bool> {
      joined.fit(marks) == (marks.size == firsts[drafts.size] and agree(drafts, index, marks))
    }

    spec before = joined
    join_pads(edit joined, draft.has_pad, firsts[index])
    if index > 0 {
      join_rows(
        edit joined,
        drafts[index - 1].last_row,
        firsts[index - 1],
        draft.first_row,
        firsts[index],
      )
    }

    prove every marks: List<Bool> {
      joined.fit(marks) == (before.fit(marks) and strip_agrees(drafts, index, marks))
    }
  }

  joined.with_zero()
}

// Whether a strip's pieces are marked like those that they touch in the strip above.
spec fn seam_agrees(drafts: [Draft], index: Int, marks: [Bool]) -> Bool {
  opaque
  0 < index < drafts.size
    and rows_agree(
      drafts[index - 1].last_row,
      first_number(drafts, index - 1),
      drafts[index].first_row,
      first_number(drafts, index),
      marks,
    )
}

spec fn seams_agree(drafts: [Draft], count: Int, marks: [Bool]) -> Bool {
  marks.size == first_number(drafts, drafts.size)
    and every index in 1..count { seam_agrees(drafts, index, marks) }
}

// Whether a chain of pieces leads from one to the other. If so, marks that agree wherever pieces
// touch can't tell them apart.
spec fn are_joined(drafts: [Draft], a: Int, b: Int) -> Bool {
  opaque
  every marks: List<Bool> {
    if seams_agree(drafts, drafts.size, marks) { is_marked(marks, a) == is_marked(marks, b) }
  }
}

// Gives each strip's pads a number, which is the same for those whose pieces lead to each other.
pub fn parts_of(drafts: [Draft]) -> List<List<Size>> {
  claim result.size == drafts.size
    and every index, draft in drafts { result[index].size == draft.pad_pieces.size }
  claim every i, one in drafts {
    every j, other in drafts {
      every a, piece in one.pad_pieces {
        every b, other_piece in other.pad_pieces {
          (result[i][a] == result[j][b]) == are_joined(
            drafts,
            first_number(drafts, i) + piece,
            first_number(drafts, j) + other_piece,
          )
        }
      }
    }
  }

  firsts = first_numbers(drafts)
  parts = parts_of_pieces(drafts, firsts)
  List.filled_by(
    drafts.size,
    index => drafts[index].pad_pieces.map(piece => parts[firsts[index] + piece]),
  )
}

fn parts_of_pieces(drafts: [Draft], firsts: [Size]) -> List<Size> {
  proved require are_first_numbers(firsts, drafts)
  claim every a in 0..result.size {
    every b in 0..result.size { (result[a] == result[b]) == are_joined(drafts, a, b) }
  }

  var joined = Sets.new(firsts[drafts.size])
  for index in 1..drafts.size {
    invariant every marks: List<Bool> { joined.fit(marks) == seams_agree(drafts, index, marks) }

    join_rows(
      edit joined,
      drafts[index - 1].last_row,
      firsts[index - 1],
      drafts[index].first_row,
      firsts[index],
    )
  }

  joined.roots()
}

fn join_pads(edit joined: Sets, has_pad: [Bool], first: Size) {
  claim joined.size() == (old joined).size()
  claim every marks: List<Bool> {
    joined.fit(marks) == ((old joined).fit(marks) and pads_agree(has_pad, first, marks))
  }

  for piece in 0..has_pad.size {
    if has_pad[piece] { joined.join(0, first + piece) }
  }
}

spec fn are_in_order(runs: [PieceRun]) -> Bool {
  every later in 0..runs.size {
    every earlier in 0..later { runs[earlier].to <= runs[later].from }
  }
}

fn check_order(runs: [PieceRun]) {
  claim are_in_order(runs) and every run in runs { run.from < run.to }

  var end = i32.min_value()
  for run in runs {
    if not end <= run.from < run.to { panic("a sweep lists a row's runs from left to right") }
    end = run.to
  }
}

fn join_rows(
  edit joined: Sets,
  above: [PieceRun],
  first_above: Size,
  below: [PieceRun],
  first_below: Size,
) {
  claim joined.size() == (old joined).size()
  claim every marks: List<Bool> {
    joined.fit(marks)
      == ((old joined).fit(marks) and rows_agree(above, first_above, below, first_below, marks))
  }

  check_order(above)
  check_order(below)
  var i: Size = 0, j: Size = 0
  while i < above.size and j < below.size {
    invariant every marks: List<Bool> {
      (joined.fit(marks) and rows_agree(above[i..], first_above, below[j..], first_below, marks))
        == ((old joined).fit(marks) and rows_agree(above, first_above, below, first_below, marks))
    }

    (a, b) = (above[i], below[j])
    if a.from < b.to and b.from < a.to { joined.join(first_above + a.piece, first_below + b.piece) }

    // The run that ends first can't touch any later one in the other row.
    if a.to < b.to { i += 1 } else { j += 1 }
  }
}
