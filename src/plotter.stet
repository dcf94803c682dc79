// Draws strokes into packed rows, a band at a time.
//
// There's only one band in memory, and it's never cleared within a strip. Each of its rows becomes
// the row that's a band further down, by flipping the dots that the strokes pass over in between.
// So most of the film's bytes are never touched, and the band stays in the cores' caches.
part progress, proofs/plotter

import parallel
import cpu/simd512
import ./flips { Flip, LastWord, Places, bit_of, is_set, part_height, row_of, will_be_set }
import ./grid { Span }
import ./strokes { Level, Stroke, Strokes, column_near, on_large_arc, on_line, on_small_arc }

// Each core has its own part of the band, whose rows it works on side by side. A taller band would
// have wider flips, and a lower one would have the cores wait for each other more often.
const part_count = 4
pub const band_height = part_height * part_count

// With fewer bytes in a row than this, the work isn't worth sharing out.
const min_shared_row = 2048

// The strokes of a strip, by the band that they start in and then roughly from left to right.
pub type Plot { pub readonly rows: Span, strokes: Strokes }
  claim are_by_band(@strokes.lines, @rows.from)
  claim are_by_band(@strokes.small_arcs, @rows.from)
  claim are_by_band(@strokes.large_arcs, @rows.from)
  claim go_down(@strokes.levels, @rows.from)

pub spec fn Plot.is_black(self, x: Int, y: Int) -> Bool {
  opaque
  @strokes.is_black(x, y)
}

// allow(slow-guard): the plotter goes through all the levels anyway.
pub fn Plot.new(rows: Span, take all: Strokes) -> Plot {
  require every it in all.levels { rows.from <= it.row }
  require every index in 1..all.levels.size { all.levels[index - 1].row <= all.levels[index].row }
  claim result.rows == rows
  claim every x: Int {
    every y: Int { result.is_black(x, y) == (old all).is_black(x, y) }
  }

  put_in_order(edit all.lines, Row(rows.from))
  put_in_order(edit all.small_arcs, Row(rows.from))
  put_in_order(edit all.large_arcs, Row(rows.from))
  Plot { rows, strokes: all }
}

// A column beyond this would have its stroke sorted into another band.
const max_sorted_column = (1 << 22) - 1

// allow(slow-guard): sorting goes through the whole list anyway.
fn put_in_order<C: Plain>(edit all: [Stroke<C>], top: Row) {
  require every it in all {
    top <= it.from <= it.to and -max_sorted_column <= it.before <= max_sorted_column
  }

  claim is_permutation(all, old all) and are_by_band(all, top)

  all.sort_by_int(stroke => sort_key(stroke.from, stroke.before, top))
}

inline fn sort_key(row: i32, column: i32, top: Row) -> Int {
  (Int(row) - top) / band_height * (1 << 13) + (column >> 10)
}

pub spec fn Plot.has_band(self, top: Int) -> Bool {
  @rows.from <= top and (top - @rows.from) % band_height == 0
}

pub inline fn Plot.band_at(self, top: Int) -> Span {
  Span { from: top, to: min(top + band_height, @rows.to) }
}

// A film is at most a million dots wide and high.
type Column = i32 where 0 <= it < 1 << 20
type Row = i32 where 0 <= it < 1 << 20

// Where a part's dots are among its bits.
data Frame { width: Column, is_mirrored: Bool } where width > 0

inline fn Frame.row_bytes(self) -> i32 { (@width + 7) >> 3 }

// Reflecting the finished columns, and not the shapes, makes the mirror exact.
inline fn Frame.bit(self, column: i32) -> Column {
  on_film = min(max(column, 0), @width)
  if @is_mirrored { @width - on_film } else { on_film }
}

pub type Plotter { frame: Frame, bytes: List<u8>, height: Size = 0, parts: List<Part> }
  claim @parts.size == part_count and @bytes.size == @frame.row_bytes() * band_height

pub spec fn Plotter.is_for(self, width: Int, is_mirrored: Bool) -> Bool {
  @frame.width == width and @frame.is_mirrored == is_mirrored
}

pub fn Plotter.new(width: Size, is_mirrored: Bool) -> Plotter {
  claim result.is_for(width, is_mirrored)

  frame = Frame { width: i32(width), is_mirrored }
  Plotter {
    frame,
    bytes: List.filled(frame.row_bytes() * band_height, u8(0)),
    parts: List.filled(part_count, Part {}),
  }
}

// Whether the band that starts at `top` is the plot's first, or the one above it was drawn last.
pub spec fn Plotter.is_ready(self, plot: Plot, top: Int) -> Bool {
  plot.has_band(top)
    and (top == plot.rows.from
      or @parts.size == part_count and every k in 0..part_count {
        @parts[k].is_ready(plot, top, k, @frame, @frame.part_of(@bytes, k))
      })
}

pub fn Plotter.draw(edit self, plot: Plot, band: Span) {
  require band.size() <= band_height
  proved require @is_ready(plot, band.from)
  claim @frame == old @frame and @is_ready(plot, band.from + band_height)
  claim has_rows(@band(), plot, band, @frame.width, @frame.is_mirrored)

  draw_parts(edit @parts, edit @bytes, @frame, plot, band.from)
  @height = band.size()
  proof parts_make_band(@parts, @bytes, @frame, plot, band)
}

inline fn draw_parts(edit parts: [Part], edit bytes: [u8], frame: Frame, plot: Plot, top: Int) {
  proved require parts.size == part_count and bytes.size == frame.row_bytes() * band_height
  proved require plot.has_band(top)
    and (top == plot.rows.from or every k in 0..part_count {
      parts[k].is_ready(plot, top, k, frame, frame.part_of(bytes, k))
    })

  claim every k in 0..part_count {
    parts[k].is_ready(plot, top + band_height, k, frame, frame.part_of(bytes, k))
  }

  size = Int(frame.row_bytes()) * part_height
  if frame.row_bytes() < min_shared_row {
    for k in 0..part_count {
      invariant every later in k..part_count {
        identical(parts[later], (old parts)[later])
          and frame.part_of(bytes, later) == frame.part_of(old bytes, later)
      }

      parts[k].draw(plot, top, k, frame, edit bytes.chunk(k, size))
    }
  } else {
    parallel.each_index(part_count, k => {
      invariant every later in k..part_count {
        identical(parts[later], (old parts)[later])
          and frame.part_of(bytes, later) == frame.part_of(old bytes, later)
      }

      parts[k].draw(plot, top, k, frame, edit bytes.chunk(k, size))
    })
  }
}

// The rows of the last band that was drawn, as a PBM file has them.
pub fn Plotter.band(self) -> [u8] { @bytes[..@frame.row_bytes() * @height] }

// A dot of some rows of a PBM file.
pub spec fn is_black_in(bytes: [u8], width: Int, x: Int, y: Int) -> Bool {
  is_set(bytes, y * ((width + 7) / 8) * 8 + x)
}

// Whether the bytes are these rows of the plot, and each is padded with white.
pub spec fn has_rows(bytes: [u8], plot: Plot, rows: Span, width: Int, is_mirrored: Bool) -> Bool {
  bytes.size == (width + 7) / 8 * max(rows.to - rows.from, 0)
    and every y in 0..rows.to - rows.from {
      every x in 0..(width + 7) / 8 * 8 {
        is_black_in(bytes, width, x, y)
          == (x < width
            and plot.is_black(if is_mirrored { width - 1 - x } else { x }, rows.from + y))
      }
    }
}

// SPEC.md's third rule, for any two bands that are drawn from the same plot.
pub proof fn mirror_is_exact(plain: [u8], mirrored: [u8], plot: Plot, rows: Span, width: Int) {
  require has_rows(plain, plot, rows, width, false), has_rows(mirrored, plot, rows, width, true)
  claim mirrored.size == plain.size
  claim every y in 0..rows.to - rows.from {
    every x in 0..width {
      is_black_in(mirrored, width, x, y) == is_black_in(plain, width, width - 1 - x, y)
    }
  }
}

type Part {
  lines: Progress = Progress {},
  small_arcs: Progress = Progress {},
  large_arcs: Progress = Progress {},
  levels_done: Size = 0,
  spare: List<Active> = [],
  unfinished: List<Flip> = [],
}

// One part's rows in one band.
data Pass { frame: Frame, top: Row, band_end: Int }

simd fn Part.draw(
  edit self,
  plot: Plot,
  band_top: Int,
  index: Int,
  frame: Frame,
  edit bytes: [u8],
) {
  proved require 0 <= index < part_count and bytes.size == frame.row_bytes() * part_height
  proved require plot.has_band(band_top)
  proved require band_top == plot.rows.from or @is_ready(plot, band_top, index, frame, bytes)
  claim @is_ready(plot, band_top + band_height, index, frame, bytes)

  simd512.enable()
  if band_top == plot.rows.from { @restart(plot, index, frame, edit bytes) }

  pass = Pass { frame, top: i32(band_top + index * part_height), band_end: band_top + band_height }
  all = plot.strokes
  @lines.draw(all.lines, pass, edit @spare, edit @unfinished, edit bytes, on_line)
  @small_arcs.draw(all.small_arcs, pass, edit @spare, edit @unfinished, edit bytes, on_small_arc)
  @large_arcs.draw(all.large_arcs, pass, edit @spare, edit @unfinished, edit bytes, on_large_arc)
  draw_levels(all.levels, edit @levels_done, pass, edit bytes)
  prove every place in 0..bytes.size * 8 {
    is_set(bytes, place)
      == (frame.has_dot(place) and plot.is_black(frame.x(place), frame.y(place, pass.top)))
  } by {
    moves_make_next_band(plot, frame.x(place), frame.y(place, pass.top))
  }
}

inline fn Part.restart(edit self, plot: Plot, index: Int, frame: Frame, edit bytes: [u8]) {
  proved require 0 <= index < part_count and bytes.size == frame.row_bytes() * part_height
  claim @is_ready(plot, plot.rows.from, index, frame, bytes)

  bytes.fill(0)
  @lines.restart()
  @small_arcs.restart()
  @large_arcs.restart()
  @levels_done = 0
}

// The first `done` levels are too far up to matter any more.
inline fn draw_levels(all: [Level], edit done: Size, pass: Pass, edit bytes: [u8]) {
  proved require pass.fits(bytes) and done <= all.size
  proved require every later in 0..all.size {
    every earlier in 0..later { all[earlier].row <= all[later].row }
  }

  proved require every it in all[..done] { it.row <= pass.top - band_height }
  claim done <= all.size and every it in all[..done] { it.row <= pass.top - band_height }
  claim every place in 0..bytes.size * 8 {
    (is_set(bytes, place) != is_set(old bytes, place))
      == (pass.frame.has_dot(place)
        and levels_move(all, pass.frame.x(place), pass.frame.y(place, pass.top)))
  }

  while all.get(done) is some(level) and level.row <= pass.top - band_height { done += 1 }

  var next = done
  while all.get(next) is some(level) and level.row < pass.top + part_height {
    invariant every place in 0..bytes.size * 8 {
      (is_set(bytes, place) != is_set(old bytes, place))
        == (pass.frame.has_dot(place)
          and levels_move(all[..next], pass.frame.x(place), pass.frame.y(place, pass.top)))
    }

    draw_level(level, pass, edit bytes)
    next += 1
  }

  prove every place in 0..bytes.size * 8 {
    levels_move(all, pass.frame.x(place), pass.frame.y(place, pass.top))
      == levels_move(all[..next], pass.frame.x(place), pass.frame.y(place, pass.top))
  } by {
    later_levels_stay(all, next, pass.frame.x(place), pass.frame.y(place, pass.top))
  }
}

inline fn draw_level(level: Level, pass: Pass, edit bytes: [u8]) {
  proved require pass.fits(bytes)
  claim every place in 0..bytes.size * 8 {
    (is_set(bytes, place) != is_set(old bytes, place))
      == (pass.frame.has_dot(place)
        and level_moves(level, pass.frame.x(place), pass.frame.y(place, pass.top)))
  }

  (a, b) = (pass.frame.bit(level.from), pass.frame.bit(level.to))
  rows = Span {
    from: max(level.row - pass.top, 0),
    to: min(level.row + band_height - pass.top, part_height),
  }

  flips.flip_rows(edit bytes, pass.frame.row_bytes(), rows, min(a, b), max(a, b))
}
