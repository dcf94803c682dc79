// What the plotter keeps true from one band to the next, and why that gives the plot's dots.
part of plotter

spec fn are_by_band<C: Plain>(all: [Stroke<C>], top: Int) -> Bool {
  (every it in all { top <= it.from <= it.to }) and every later in 0..all.size {
    every earlier in 0..later {
      (all[earlier].from - top) / band_height <= (all[later].from - top) / band_height
    }
  }
}

spec fn go_down(levels: [Level], top: Int) -> Bool {
  (every it in levels { top <= it.row }) and every later in 0..levels.size {
    every earlier in 0..later { levels[earlier].row <= levels[later].row }
  }
}

spec fn Frame.part_of(self, bytes: [u8], k: Int) -> [u8] {
  size = @row_bytes() * part_height
  if 0 <= k < part_count and bytes.size == size * part_count {
    bytes[k * size..k * size + size]
  } else {
    []
  }
}

proof fn parts_make_band(parts: [Part], bytes: [u8], frame: Frame, plot: Plot, band: Span) {
  require parts.size == part_count, bytes.size == frame.row_bytes() * band_height
  require band.to - band.from <= band_height
  require every k in 0..part_count {
    parts[k].is_ready(plot, band.from + band_height, k, frame, frame.part_of(bytes, k))
  }

  claim has_rows(
    bytes[..frame.row_bytes() * max(band.to - band.from, 0)],
    plot,
    band,
    frame.width,
    frame.is_mirrored,
  )

  spec height = max(band.to - band.from, 0)

  prove every y in 0..height {
    every x in 0..frame.row_bytes() * 8 {
      is_black_in(bytes[..frame.row_bytes() * height], frame.width, x, y)
        == (x < frame.width
          and plot.is_black(if frame.is_mirrored { frame.width - 1 - x } else { x }, band.from + y))
    }
  } by {
    dot_of_part(bytes, frame, plot, band.from, height, x, y)
  }
}

proof fn dot_of_part(bytes: [u8], frame: Frame, plot: Plot, top: Int, height: Int, x: Int, y: Int) {
  require bytes.size == frame.row_bytes() * band_height,
    0 <= y < height <= band_height,
    0 <= x < frame.row_bytes() * 8
  require frame.shows(
    frame.part_of(bytes, y / part_height),
    plot,
    top + y / part_height * part_height,
  )
  claim is_black_in(bytes[..frame.row_bytes() * height], frame.width, x, y)
    == (x < frame.width
      and plot.is_black(if frame.is_mirrored { frame.width - 1 - x } else { x }, top + y))

  spec (row_bytes, k, row) = (Int(frame.row_bytes()), y / part_height, y % part_height)
  spec (place, start) = (row * row_bytes * 8 + x, k * (row_bytes * part_height))
  prove row_of(place, row_bytes) == row and bit_of(place, row_bytes) == x
  prove y * row_bytes * 8 + x == start * 8 + place
}

spec fn Pass.fits(self, bytes: [u8]) -> Bool {
  bytes.size == @frame.row_bytes() * part_height
    and @band_end - band_height <= @top <= @band_end - part_height
}

// Whether the part is as it should be before the band that starts at `band_top`.
spec fn Part.is_ready(
  self,
  plot: Plot,
  band_top: Int,
  index: Int,
  frame: Frame,
  bytes: [u8],
) -> Bool {
  opaque
  (all, top) = (plot.strokes, band_top + index * part_height)
  @lines.is_ready(all.lines, on_line, frame, top, band_top)
    and @small_arcs.is_ready(all.small_arcs, on_small_arc, frame, top, band_top)
    and @large_arcs.is_ready(all.large_arcs, on_large_arc, frame, top, band_top)
    and @levels_done <= all.levels.size
    and (every it in all.levels[..@levels_done] { it.row <= top - band_height })
    and frame.shows(bytes, plot, top - band_height)
}

// Whether a part's bytes have the plot's rows from `top` on.
spec fn Frame.shows(self, bytes: [u8], plot: Plot, top: Int) -> Bool {
  bytes.size == @row_bytes() * part_height and every place in 0..bytes.size * 8 {
    is_set(bytes, place) == (@has_dot(place) and plot.is_black(@x(place), @y(place, top)))
  }
}

proof fn moves_make_next_band(plot: Plot, x: Int, y: Int) {
  claim (plot.is_black(x, y) != plot.is_black(x, y - band_height))
    == ((all_move(plot.strokes.lines, on_line, x, y) != levels_move(plot.strokes.levels, x, y))
      != (all_move(plot.strokes.small_arcs, on_small_arc, x, y)
        != all_move(plot.strokes.large_arcs, on_large_arc, x, y)))

  moves_add_up(plot.strokes.lines, on_line, x, y)
  moves_add_up(plot.strokes.small_arcs, on_small_arc, x, y)
  moves_add_up(plot.strokes.large_arcs, on_large_arc, x, y)
  level_moves_add_up(plot.strokes.levels, x, y)
}

proof fn moves_add_up<C: Plain>(
  all: [Stroke<C>],
  position: fn(Stroke<C>, F64) -> F64,
  x: Int,
  y: Int,
) {
  claim all_move(all, position, x, y)
    == (strokes.flip_dot(all, position, x, y)
      != strokes.flip_dot(all, position, x, y - band_height))

  if all.size > 0 {
    spec (rest, last) = (all[..all.size - 1], all[all.size - 1])
    moves_add_up(rest, position, x, y)
  }
}

proof fn level_moves_add_up(all: [Level], x: Int, y: Int) {
  claim levels_move(all, x, y)
    == (strokes.levels_flip_dot(all, x, y) != strokes.levels_flip_dot(all, x, y - band_height))

  if all.size > 0 { level_moves_add_up(all[..all.size - 1], x, y) }
}

spec fn level_moves(it: Level, x: Int, y: Int) -> Bool {
  y - band_height < it.row <= y and (it.from <= x) != (it.to <= x)
}

spec fn levels_move(all: [Level], x: Int, y: Int) -> Bool {
  all.count(it => level_moves(it, x, y)) % 2 == 1
}

proof fn later_levels_stay(all: [Level], first: Int, x: Int, y: Int) {
  require 0 <= first <= all.size, every it in all[first..] { it.row > y }
  claim levels_move(all, x, y) == levels_move(all[..first], x, y)
}

// Where a column is among a part's bits, in one of its rows.
spec fn Frame.place(self, k: Int, column: Int) -> Int {
  on_film = min(max(column, 0), @width)
  k * @row_bytes() * 8 + if @is_mirrored { @width - on_film } else { on_film }
}

// The dot that one of a part's bits stands for, unless it's padding.
spec fn Frame.has_dot(self, place: Int) -> Bool { bit_of(place, @row_bytes()) < @width }

spec fn Frame.x(self, place: Int) -> Int {
  if @is_mirrored { @width - 1 - bit_of(place, @row_bytes()) } else { bit_of(place, @row_bytes()) }
}

spec fn Frame.y(self, place: Int, top: Int) -> Int { top + row_of(place, @row_bytes()) }

// Whether a stroke passes over a dot between its row and the one that's a band above.
spec fn moves<C: Plain>(
  it: Stroke<C>,
  position: fn(Stroke<C>, F64) -> F64,
  x: Int,
  y: Int,
) -> Bool {
  opaque
  (it.column(position, y - band_height) <= x) != (it.column(position, y) <= x)
}

spec fn all_move<C: Plain>(
  all: [Stroke<C>],
  position: fn(Stroke<C>, F64) -> F64,
  x: Int,
  y: Int,
) -> Bool {
  all.count(it => moves(it, position, x, y)) % 2 == 1
}

spec fn active_move<C: Plain>(
  active: [Active],
  all: [Stroke<C>],
  position: fn(Stroke<C>, F64) -> F64,
  x: Int,
  y: Int,
) -> Bool {
  active.count(it => it.stroke < all.size and moves(all[it.stroke], position, x, y)) % 2 == 1
}

// Whether these are a stroke's places in the rows from `top` on.
spec fn are_places<C: Plain>(
  places: Places,
  it: Stroke<C>,
  position: fn(Stroke<C>, F64) -> F64,
  frame: Frame,
  top: Int,
) -> Bool {
  opaque
  every k in 0..part_height { places[k] == frame.place(k, it.column(position, top + k)) }
}

spec fn Lanes.are_for(self, pass: Pass) -> Bool {
  every k in 0..part_height {
    @starts[k] == k * pass.frame.row_bytes() * 8
      and @rows[k] == pass.top + k
      and identical(@float_rows[k], F64(pass.top + k))
  }
}

spec fn are_at<C: Plain>(
  active: [Active],
  all: [Stroke<C>],
  position: fn(Stroke<C>, F64) -> F64,
  frame: Frame,
  top: Int,
) -> Bool {
  every it in active {
    it.stroke < all.size and are_places(it.places, all[it.stroke], position, frame, top)
  }
}

// Whether the active strokes do all that the first `started` still have to, from `top` on.
spec fn stand_for<C: Plain>(
  active: [Active],
  all: [Stroke<C>],
  started: Int,
  position: fn(Stroke<C>, F64) -> F64,
  frame: Frame,
  top: Int,
) -> Bool {
  0 <= started <= all.size and every x in 0..frame.width {
    every y in top..1 << 21 {
      all_move(all[..started], position, x, y) == active_move(active, all, position, x, y)
    }
  }
}

spec fn start_from<C: Plain>(all: [Stroke<C>], row: Int) -> Bool {
  every it in all { it.from >= row }
}

// Whether those that start above a row all come before the rest.
spec fn are_in_order<C: Plain>(all: [Stroke<C>], row: Int) -> Bool {
  (every it in all { it.from <= it.to }) and every later in 0..all.size {
    every earlier in 0..later { all[earlier].from < row or all[later].from >= row }
  }
}

// Whether it has drawn the band above the one that starts at `band_top`, where its rows start at
// `top`.
spec fn Progress.is_ready<C: Plain>(
  self,
  all: [Stroke<C>],
  position: fn(Stroke<C>, F64) -> F64,
  frame: Frame,
  top: Int,
  band_top: Int,
) -> Bool {
  @started <= all.size
    and @count <= @active.size
    and start_from(all[@started..], band_top)
    and are_at(@active[..@count], all, position, frame, top - band_height)
    and stand_for(@active[..@count], all, @started, position, frame, top)
}

spec fn Merge.is_valid<C: Plain>(self, old_ones: [Active], all: [Stroke<C>]) -> Bool {
  @next_old <= old_ones.size
    and @first_new <= @next_new <= @last_new <= all.size
    and @new_column == if @next_new < @last_new { all[@next_new].before } else { i32.max_value() }
}

// Whether an odd number of those that it has passed move over a dot.
spec fn Merge.has_moved<C: Plain>(
  self,
  old_ones: [Active],
  all: [Stroke<C>],
  position: fn(Stroke<C>, F64) -> F64,
  x: Int,
  y: Int,
) -> Bool {
  opaque
  @is_valid(old_ones, all)
    and active_move(old_ones[..@next_old], all, position, x, y)
      != (all_move(all[..@next_new], position, x, y) != all_move(all[..@first_new], position, x, y))
}

proof fn later_ones_stay<C: Plain>(
  all: [Stroke<C>],
  first: Int,
  position: fn(Stroke<C>, F64) -> F64,
  x: Int,
  y: Int,
) {
  require 0 <= first <= all.size, start_from(all[first..], y + 1)
  claim all_move(all, position, x, y) == all_move(all[..first], position, x, y)
}
