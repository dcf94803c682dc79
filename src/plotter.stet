// Draws strokes into packed rows, a band at a time.
//
// There's only one band in memory, and it's never cleared within a strip. Each of its rows becomes
// the row that's a band further down, by flipping the dots that the strokes pass over in between.
// So most of the film's bytes are never touched, and the band stays in the cores' caches.
import parallel
import cpu/simd512
import ./flips { Flip, LastWord, Places, Words, part_height }
import ./grid { Span }
import ./strokes { Level, Stroke, Strokes }

// Each core has its own part of the band, whose rows it works on side by side. A taller band would
// have wider flips, and a lower one would have the cores wait for each other more often.
const part_count = 4
pub const band_height = part_height * part_count

// With fewer bytes in a row than this, the work isn't worth sharing out.
const min_shared_row = 2048

// The strokes of a strip, by the band that they start in and then roughly from left to right.
pub type Plot { pub readonly rows: Span, strokes: Strokes }

pub fn Plot.new(rows: Span, take all: Strokes) -> Plot {
  put_in_order(edit all.lines, rows)
  put_in_order(edit all.small_arcs, rows)
  put_in_order(edit all.large_arcs, rows)
  Plot { rows, strokes: all }
}

fn put_in_order<C>(edit all: [Stroke<C>], rows: Span) {
  all.sort_by_int(
    stroke => (stroke.from - rows.from) / band_height * (1 << 13) + (stroke.before >> 10)
  )
}

pub inline fn Plot.each_band<E>(self, found: fn(Span) fails E) {
  for from in @rows.from..@rows.to by band_height {
    found(Span { from, to: min(from + band_height, @rows.to) })
  }
}

// A film is at most a million dots wide and high.
type Column = i32 where 0 <= it < 1 << 20
type Row = i32 where 0 <= it < 1 << 20

// Where a part's dots are among its bits.
data Frame { width: Column, is_mirrored: Bool }

inline fn Frame.row_bytes(self) -> i32 { (@width + 7) >> 3 }

// Reflecting the finished columns, and not the shapes, makes the mirror exact.
inline fn Frame.bit(self, column: i32) -> Column {
  on_film = min(max(column, 0), @width)
  if @is_mirrored { @width - on_film } else { on_film }
}

pub type Plotter { frame: Frame, bytes: List<u8>, height: Size = 0, parts: List<Part> }

pub fn Plotter.new(width: Size, is_mirrored: Bool) -> Plotter {
  frame = Frame { width: i32(width), is_mirrored }
  Plotter {
    frame,
    bytes: List.filled(frame.row_bytes() * band_height, u8(0)),
    parts: List.filled(part_count, Part {}),
  }
}

// A plot's bands have to be drawn in order.
pub fn Plotter.draw(edit self, plot: Plot, band: Span) {
  (frame, size) = (@frame, Int(@frame.row_bytes()) * part_height)
  edit parts = @parts[..]
  edit bytes = @bytes[..]
  if frame.row_bytes() < min_shared_row {
    for k in 0..part_count {
      parts[k].draw(plot, band.from, k, frame, edit bytes.chunk(k, size))
    }
  } else {
    parallel.each_index(
      part_count,
      k => parts[k].draw(plot, band.from, k, frame, edit bytes.chunk(k, size)),
    )
  }

  @height = band.size()
}

// The rows of the last band that was drawn, as a PBM file has them.
pub fn Plotter.band(self) -> [u8] { @bytes[..@frame.row_bytes() * @height] }

type Columns = [i32; part_height]

// A stroke that has started, and where it was in the last band.
data Active { places: Places = [0; part_height], stroke: u32 = 0, first_column: i32 = 0 }

// How far a part has got with one kind of stroke. The first `count` of `active` are in use. Keeping
// them from left to right lets neighbors share their cache lines.
type Progress { started: Size = 0, count: Size = 0, active: List<Active> = [] }

inline fn Progress.restart(edit self) { (@started, @count) = (0, 0) }

type Part {
  lines: Progress = Progress {},
  small_arcs: Progress = Progress {},
  large_arcs: Progress = Progress {},
  levels_done: Size = 0,
  spare: List<Active> = [],
  unfinished: List<Flip> = [],
}

// One part's rows in one band.
data Pass { frame: Frame, top: Row, band_end: Int }

simd fn Part.draw(
  edit self,
  plot: Plot,
  band_top: Int,
  index: Int,
  frame: Frame,
  edit bytes: [u8],
) {
  simd512.enable()
  if band_top == plot.rows.from {
    bytes.fill(0)
    @lines.restart()
    @small_arcs.restart()
    @large_arcs.restart()
    @levels_done = 0
  }

  pass = Pass { frame, top: i32(band_top + index * part_height), band_end: band_top + band_height }
  all = plot.strokes
  @lines.draw(
    all.lines,
    pass,
    edit @spare,
    edit @unfinished,
    edit bytes,
    (stroke, row) => stroke.curve.position(row),
  )
  @small_arcs.draw(
    all.small_arcs,
    pass,
    edit @spare,
    edit @unfinished,
    edit bytes,
    (stroke, row) => stroke.curve.small_position(row),
  )
  @large_arcs.draw(
    all.large_arcs,
    pass,
    edit @spare,
    edit @unfinished,
    edit bytes,
    (stroke, row) => {
      stroke.curve.large_position(row.clamp(F64(stroke.from), F64(stroke.to - 1)))
    },
  )

  while all.levels.get(@levels_done) is some(level) and level.row <= pass.top - band_height {
    @levels_done += 1
  }

  for level in all.levels[@levels_done..] {
    if level.row >= pass.top + part_height { break }
    draw_level(level, pass, edit bytes)
  }
}

inline fn draw_level(level: Level, pass: Pass, edit bytes: [u8]) {
  (a, b) = (pass.frame.bit(level.from), pass.frame.bit(level.to))
  rows = Span {
    from: max(level.row - pass.top, 0),
    to: min(level.row + band_height - pass.top, part_height),
  }

  flips.flip_rows(edit bytes, pass.frame.row_bytes(), rows, min(a, b), max(a, b))
}

// A stroke's words are flipped this many strokes later, so that no flip waits for a square root.
const delay = 4

// Moves each stroke on by a band, with those that start in this one merged in.
inline fn Progress.draw<C>(
  edit self,
  all: [Stroke<C>],
  pass: Pass,
  edit spare: List<Active>,
  edit unfinished: List<Flip>,
  edit bytes: [u8],
  position: fn(Stroke<C>, F64) -> F64,
) {
  var last_new = @started
  while all.get(last_new) is some(stroke) and stroke.from < pass.band_end { last_new += 1 }
  total = @count + last_new - @started
  spare.grow_to(total, Active {})
  unfinished.clear()

  var starts: Columns = [0; part_height], rows: Columns = [0; part_height]
  for k in 0..part_height {
    (starts[k], rows[k]) = (i32(k) * pass.frame.row_bytes() * 8, pass.top + i32(k))
  }

  var float_rows = [0.0; part_height]
  for k in 0..part_height { float_rows[k] = F64(rows[k]) }
  last_word = LastWord(bytes.size - 8)
  old_ones = @active[..@count]
  edit kept_ones = spare[..total]
  var next_old = 0, next_new = @started, kept = 0
  var new_column = if next_new < last_new { all[next_new].before } else { i32.max_value() }
  var waiting = [Words {}; delay]
  for turn in 0..total {
    var entry = Active {}
    if next_old < old_ones.size and old_ones[next_old].first_column <= new_column {
      entry = copy old_ones[next_old]
      next_old += 1
    } else {
      (entry.stroke, entry.first_column) = (u32(next_new), new_column)
      for k in 0..part_height { entry.places[k] = starts[k] + pass.frame.bit(new_column) }
      next_new += 1
      new_column = if next_new < last_new { all[next_new].before } else { i32.max_value() }
    }

    // What's off the film only has to stay off it. In a row that the curve doesn't reach, its
    // position means nothing, and isn't used.
    stroke = all[entry.stroke]
    var on_curve: Columns = [0; part_height], places: Places = [0; part_height]
    for k in 0..part_height {
      on_curve[k] = i32(position(stroke, float_rows[k]).to_int_clamped(0, 1 << 20))
    }

    for k in 0..part_height {
      started = if rows[k] < stroke.to { on_curve[k] } else { stroke.after }
      column = if rows[k] < stroke.from { stroke.before } else { started }
      places[k] = starts[k] + pass.frame.bit(column)
    }

    kept_ones[kept] = Active { ..entry, places }
    kept += Int(stroke.to > pass.top)
    var flip = Flip.between(entry.places, places)
    waiting[turn % delay].apply(edit bytes)
    if flip.take_words(last_word, edit waiting[turn % delay]) { unfinished.push(flip) }
  }

  for words in waiting { words.apply(edit bytes) }
  flips.finish(edit unfinished, edit bytes)
  (@started, @count) = (last_new, kept)
  swap(edit @active, edit spare)
}
