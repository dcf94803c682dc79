// Finds where the pads and tracks of different nets touch. Fills keep their distance, so they
// can't.
//
// Two dots touch if they're the same, or share a side or a corner. In each case they have a corner
// in common, so this works with corners. Corner (x, y) is at the top left of dot (x, y).
import parallel
import ./board { Item, Net, Point }
import ./grid { Area, Grid, Run, Span }
import ./layout { Layout }
import ./pieces { Pieces }
import ./shape { Shape }
import ./side { Side }

// One connected place where two nets touch, and a point near its middle.
pub data Short { nets: NetPair, at: Point }

// The net that the board names first comes first.
pub type NetPair = (Net, Net)

// Nets are shared out among the cores in batches, and so are the items of a large net.
const batch_size = 256

// They're in order from top to bottom, and then from left to right.
pub fn find(layout: Layout) -> List<Short> {
  net_count = layout.board.nets.size
  nets_at_once = net_count.ceil_div(batch_size)
  by_batch = parallel.filled_by(min(batch_size, net_count), batch => {
    var found = List<Short>(), near = List<Item>()
    for net in batch * nets_at_once..min((batch + 1) * nets_at_once, net_count) {
      for other, contact in contacts_of(layout, Net(net), edit near) {
        for run in middles(contact.runs) {
          found.push(Short { nets: (Net(net), other), at: middle_of(run, layout.grid) })
        }
      }
    }

    found
  })

  by_batch.flatten().sorted_by(short => (short.at.y, short.at.x, short.nets))
}

fn middle_of(run: Run, grid: Grid) -> Point {
  Point { x: grid.length_of((run.from + run.to - 1) / 2), y: grid.length_of(run.y) }
}

// The corners that a net shares with each later one. `near` is scratch space.
fn contacts_of(layout: Layout, net: Net, edit near: List<Item>) -> Map<Net, Contact> {
  items = layout.items_of(net)
  if items.size <= batch_size { return contacts_among(layout, items, edit near) }

  by_batch = parallel.map(items.chunks(batch_size).list(), batch => {
    var own_near = List<Item>()
    contacts_among(layout, batch, edit own_near)
  })

  var contacts = Map<Net, Contact>()
  for found in take by_batch {
    for other, contact in found {
      contacts.get_or_insert(other, Contact {}).runs.extend(contact.runs)
    }
  }

  for _, edit contact in contacts { contact.merge() }
  contacts
}

// The same, for some of a net's items.
fn contacts_among(layout: Layout, items: [Item], edit near: List<Item>) -> Map<Net, Contact> {
  var contacts = Map<Net, Contact>()
  for item in items {
    (own, net) = (layout.shape(item), layout.board.net_of(item))
    near.clear()
    layout.find(own.area().grown(1), edit near)
    for other in near {
      if layout.board.net_of(other) <= net or own.is_clear_of(layout.shape(other)) { continue }
      (a, b) = (Sides.new(own, layout.film), Sides.new(layout.shape(other), layout.film))
      edit contact = contacts.get_or_insert(layout.board.net_of(other), Contact {})
      is_first = contact.runs.is_empty()
      contact.add(a, b, a.corner_rows().within(b.corner_rows()).within(layout.film.rows))
      if is_first { contact.merged_size = contact.runs.size }

      // Shapes that are piled up share the same corners many times over.
      if contact.runs.size > 2 * contact.merged_size + 4096 { contact.merge() }
    }
  }

  for _, edit contact in contacts { contact.merge() }
  contacts
}

// The middle run of each connected place.
fn middles(runs: [Run]) -> List<Run> {
  var found = List<Run>(), from = 0
  while from < runs.size {
    // No place goes past a row that has no runs, and most have just one run in each row.
    var to = from + 1, is_chain = true
    while to < runs.size and runs[to].y <= runs[to - 1].y + 1 {
      (above, below) = (runs[to - 1], runs[to])
      is_chain =
        is_chain & (above.y < below.y) & (above.from <= below.to) & (below.from <= above.to)
      to += 1
    }

    if is_chain {
      found.push(runs[(from + to - 1) / 2])
    } else {
      for index in Pieces.new(runs[from..to]).middles() { found.push(runs[from + index]) }
    }

    from = to
  }

  found
}

// What's on the film of a pad or a track.
data Sides { left: Side, right: Side, rows: Span, width: i32 }

fn Sides.new(it: Shape, film: Area) -> Sides {
  left = it.side(:left)
  Sides {
    left,
    right: it.side(:right),
    rows: left.rows.within(film.rows),
    width: i32(film.columns.to),
  }
}

inline fn Sides.corner_rows(self) -> Span { Span { from: @rows.from, to: @rows.to + 1 } }

// Its rows of dots that have corners in some rows.
inline fn Sides.rows_at(self, corner_rows: Span) -> Span {
  @rows.within(Span { from: corner_rows.from - 1, to: corner_rows.to })
}

// A span that holds its corners in some rows.
fn Sides.corner_columns(self, corner_rows: Span) -> Span {
  rows = @rows_at(corner_rows)
  Span { from: @left.columns_in(rows).from, to: @right.columns_in(rows).to }
}

// Rows are compared this many at a time.
const block_height = 64

// Its columns in each of a block's rows and the one above.
type Block = [i32; block_height + 1]

// The first and last corners that it has in each of a block's rows. The first is the greater if it
// has none.
inline fn Sides.corners(self, corner_rows: Span) -> ([i32; block_height], [i32; block_height]) {
  var left: Block = [0; block_height + 1], right: Block = [0; block_height + 1]
  rows = @rows_at(corner_rows)
  start = rows.from - (corner_rows.from - 1)
  @left.list_columns(rows.from, @width, edit left[start..start + rows.size()])
  @right.list_columns(rows.from, @width, edit right[start..start + rows.size()])

  // A shape's spans in neighboring rows overlap, so their hull adds nothing.
  var first = [i32(0); block_height], last = [i32(0); block_height]
  for k in 0..block_height {
    (has_above, has_below) = (left[k] < right[k], left[k + 1] < right[k + 1])
    first[k] = min(
      if has_above { left[k] } else { i32.max_value() },
      if has_below { left[k + 1] } else { i32.max_value() },
    )
    last[k] = max(if has_above { right[k] } else { -1 }, if has_below { right[k + 1] } else { -1 })
  }

  (first, last)
}

// The corners that two nets share. The first `merged_size` runs are in order, and don't touch.
type Contact { runs: List<Run> = [], merged_size: Size = 0 }

// Adds the corners that two shapes share in some rows.
simd fn Contact.add(edit self, a: Sides, b: Sides, rows: Span) {
  if rows.is_empty() or a.corner_columns(rows).within(b.corner_columns(rows)).is_empty() { return }
  if rows.size() > block_height {
    middle = rows.from + (rows.size() / 2).round_up(block_height)
    @add(a, b, Span { from: rows.from, to: middle })
    @add(a, b, Span { from: middle, to: rows.to })
    return
  }

  ((a_first, a_last), (b_first, b_last)) = (a.corners(rows), b.corners(rows))
  for k in 0..rows.size() {
    (first, last) = (max(a_first[k], b_first[k]), min(a_last[k], b_last[k]))
    if first <= last { @runs.push(Run.new(rows.from + k, first, last + 1)) }
  }
}

// Sorts the runs, and joins those that overlap or touch.
fn Contact.merge(edit self) {
  if @merged_size == @runs.size { return }
  @runs.sort_by(run => Int(run.y) * (1 << 32) + run.from)
  var size = 0
  for index in 0..@runs.size {
    run = @runs[index]
    if size > 0 and @runs[size - 1].y == run.y and run.from <= @runs[size - 1].to {
      @runs[size - 1].to = max(@runs[size - 1].to, run.to)
    } else {
      @runs[size] = run
      size += 1
    }
  }

  @runs.truncate(size)
  @merged_size = size
}
