// Draws strokes into packed rows, a band at a time.
//
// There's only one band in memory, and it's never cleared within a strip. Each of its rows becomes
// the row that's a band further down, by flipping the dots that the strokes pass over in between.
// So most of the film's bytes are never touched, and the band stays in the cores' caches.
import parallel
import ./grid { Span }
import ./strokes { Stroke }

// Each core has its own part of the band, whose rows it works on side by side. A taller band would
// have wider flips, and a lower one would have the cores wait for each other more often.
const part_height = 8
const part_count = 4
pub const band_height = part_height * part_count

// With fewer bytes in a row than this, the work isn't worth sharing out.
const min_shared_row = 2048

// The strokes of a strip, by the band that they start in and then from left to right.
pub type Plot { pub readonly rows: Span, strokes: List<Stroke> }

pub fn Plot.new(rows: Span, take strokes: List<Stroke>) -> Plot {
  strokes.sort_by_int(stroke => (stroke.from - rows.from) / band_height * (1 << 23) + stroke.before)
  Plot { rows, strokes }
}

pub inline fn Plot.each_band<E>(self, found: fn(Span) fails E) {
  for from in @rows.from..@rows.to by band_height {
    found(Span { from, to: min(from + band_height, @rows.to) })
  }
}

// A stroke that has started, with the column that it started at.
data Active { stroke: u32, column: i32 }

// Going through the strokes from left to right lets neighbors share their cache lines.
type Part { started: Size = 0, active: List<Active> = [], spare: List<Active> = [] }

// Where a part's dots are among its bits, of which the first is a byte's highest.
data Frame { width: Size, row_starts: [i32; part_height], direction: i32 }

pub type Plotter {
  frame: Frame,
  row_bytes: Size,
  bytes: List<u8>,
  height: Size = 0,
  parts: List<Part> = [],
}

pub fn Plotter.new(width: Size, is_mirrored: Bool) -> Plotter {
  row_bytes = width.ceil_div(8)
  var frame = Frame {
    width,
    row_starts: [0; part_height],
    direction: if is_mirrored { -1 } else { 1 },
  }

  // Reflecting the finished columns, and not the shapes, makes the mirror exact.
  for k, edit start in frame.row_starts {
    start = i32(k * row_bytes * 8 + width * Int(is_mirrored))
  }

  Plotter { frame, row_bytes, bytes: List.filled(row_bytes * band_height, u8(0)) }
}

// A plot's bands have to be drawn in order.
pub fn Plotter.draw(edit self, plot: Plot, band: Span) {
  if band.from == plot.rows.from { @parts = List.filled(part_count, Part {}) }

  (frame, size) = (@frame, @row_bytes * part_height)
  edit parts = @parts[..]
  edit bytes = @bytes[..]
  if @row_bytes < min_shared_row {
    for k in 0..part_count {
      parts[k].draw(plot, band.from, k, frame, edit bytes.chunk(k, size))
    }
  } else {
    parallel.each_index(
      part_count,
      k => parts[k].draw(plot, band.from, k, frame, edit bytes.chunk(k, size)),
    )
  }

  @height = band.size()
}

// The rows of the last band that was drawn, as a PBM file has them.
pub fn Plotter.band(self) -> [u8] { @bytes[..@row_bytes * @height] }

simd fn Part.draw(
  edit self,
  plot: Plot,
  band_top: Int,
  index: Int,
  frame: Frame,
  edit bytes: [u8],
) {
  if band_top == plot.rows.from { bytes.fill(0) }

  top = band_top + index * part_height
  @admit(plot.strokes, band_top + band_height)
  var kept = 0
  edit active = @active[..]
  for at in 0..active.size {
    entry = active[at]
    stroke = plot.strokes[entry.stroke]
    active[kept] = entry
    kept += Int(stroke.to > top)
    if stroke.from < top + part_height and stroke.to > top - band_height {
      flip(edit bytes, places(stroke, top - band_height, frame), places(stroke, top, frame))
    }
  }

  @active.truncate(kept)
}

// Merges in the strokes that start above a row.
inline fn Part.admit(edit self, all: [Stroke], row: Int) {
  @spare.clear()
  var from = 0
  while all.get(@started) is some(stroke) and stroke.from < row {
    while from < @active.size and @active[from].column < stroke.before {
      @spare.push(@active[from])
      from += 1
    }

    @spare.push(Active { stroke: u32(@started), column: stroke.before })
    @started += 1
  }

  @spare.extend(@active[from..])
  swap(edit @active, edit @spare)
}

// A bit of a part, for each of its rows.
type Places = [i32; part_height]

// Where the stroke is in the rows from `top` on.
inline fn places(stroke: Stroke, top: Int, frame: Frame) -> Places {
  var rows = [0.0; part_height], positions = [0.0; part_height], found = [i32(0); part_height]
  for k in 0..part_height { rows[k] = F64(top) + F64(k) }
  match stroke.curve {
    :line(line) => for k in 0..part_height { positions[k] = line.position(rows[k]) }
    :arc(arc) if arc.is_small() => for k in 0..part_height {
      positions[k] = arc.small_position(rows[k])
    }
    :arc(arc) => for k in max(stroke.from - top, 0)..min(stroke.to - top, part_height) {
      positions[k] = arc.large_position(F64(top + k))
    }
  }

  for k in 0..part_height {
    on_curve = if rows[k] < F64(stroke.to) { positions[k] } else { F64(stroke.after) }
    position = if rows[k] < F64(stroke.from) { F64(stroke.before) } else { on_curve }
    found[k] = i32(position.to_int_clamped(0, 1 << 20))
  }

  for k in 0..part_height {
    found[k] = frame.row_starts[k] + frame.direction * min(found[k], i32(frame.width))
  }

  found
}

// The bits of a word from this one on.
inline fn bits_from(bit: i32) -> u64 {
  count = u64(max(bit, 0))
  if count < 64 { u64.max_value() >> count } else { 0 }
}

// Flips the bits between two places in each row.
inline fn flip(edit bytes: [u8], a: Places, b: Places) {
  var low = [i32(0); part_height], high = [i32(0); part_height]
  for k in 0..part_height { (low[k], high[k]) = (min(a[k], b[k]), max(a[k], b[k])) }
  last_word = i32(bytes.size - 8)
  loop {
    var offsets = [i32(0); part_height], masks = [u64(0); part_height], left: i32 = 0
    for k in 0..part_height { offsets[k] = min(low[k] >> 3, last_word) }
    for k in 0..part_height {
      start = offsets[k] * 8
      masks[k] = (bits_from(low[k] - start) & ~bits_from(high[k] - start)).swap_bytes()
    }

    for k in 0..part_height {
      bytes.store_le64(offsets[k], bytes.load_le64(offsets[k]) ^ masks[k])
    }

    for k in 0..part_height {
      low[k] = offsets[k] * 8 + 64
      left = max(left, high[k] - low[k])
    }

    if left <= 0 { return }
    if left > 128 { break }
  }

  for k in 0..part_height { flip_wide(edit bytes, low[k], high[k]) }
}

inline fn flip_wide(edit bytes: [u8], low: i32, high: i32) {
  var from = low
  while from < high {
    offset = min(from >> 3, i32(bytes.size - 32))
    edit block = bytes[offset..offset + 32]
    var words = [u64(0); 4]
    for k in 0..4 { words[k] = block.load_le64(k * 8) }
    for k in 0..4 {
      start = offset * 8 + i32(k * 64)
      words[k] ^= (bits_from(from - start) & ~bits_from(high - start)).swap_bytes()
    }

    for k in 0..4 { block.store_le64(k * 8, words[k]) }
    from = offset * 8 + 256
  }
}
