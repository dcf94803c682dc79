// Moves one kind of stroke on by a band, in one part of that band.
part of plotter

type Columns = [i32; part_height]

// A stroke that has started, and where it was in the last band.
data Active { places: Places = [0; part_height], stroke: u32 = 0, first_column: i32 = 0 }

// How far a part has got with one kind of stroke. The first `count` of `active` are in use. Keeping
// them from left to right lets neighbors share their cache lines.
type Progress { started: Size = 0, count: Size = 0, active: List<Active> = [] }

inline fn Progress.restart(edit self) { (@started, @count) = (0, 0) }

// What a pass needs for each of its rows.
data Lanes { starts: Columns, rows: Columns, float_rows: [F64; part_height] }

inline fn Lanes.new(pass: Pass) -> Lanes {
  claim result.are_for(pass)

  var starts: Columns = [0; part_height], rows: Columns = [0; part_height]
  for k in 0..part_height {
    (starts[k], rows[k]) = (i32(k) * pass.frame.row_bytes() * 8, pass.top + i32(k))
  }

  var float_rows = [0.0; part_height]
  for k in 0..part_height { float_rows[k] = F64(rows[k]) }
  Lanes { starts, rows, float_rows }
}

inline fn Lanes.places_at(self, pass: Pass, column: i32) -> Places {
  proved require @are_for(pass)
  claim every k in 0..part_height { result[k] == pass.frame.place(k, column) }

  var places: Places = [0; part_height]
  for k in 0..part_height { places[k] = @starts[k] + pass.frame.bit(column) }
  places
}

inline fn Lanes.places_of<C: Plain>(
  self,
  pass: Pass,
  stroke: Stroke<C>,
  position: fn(Stroke<C>, F64) -> F64,
) -> Places {
  proved require @are_for(pass)
  claim are_places(result, stroke, position, pass.frame, pass.top)

  var on_curve: Columns = [0; part_height], places: Places = [0; part_height]
  for k in 0..part_height { on_curve[k] = column_near(position(stroke, @float_rows[k])) }

  for k in 0..part_height {
    started = if @rows[k] < stroke.to { on_curve[k] } else { stroke.after }
    column = if @rows[k] < stroke.from { stroke.before } else { started }
    places[k] = @starts[k] + pass.frame.bit(column)
  }

  places
}

// The flip that takes a stroke from one band to the next.
inline fn flip_for<C: Plain>(
  above: Places,
  below: Places,
  pass: Pass,
  stroke: Stroke<C>,
  position: fn(Stroke<C>, F64) -> F64,
) -> Flip {
  proved require are_places(above, stroke, position, pass.frame, pass.top - band_height)
  proved require are_places(below, stroke, position, pass.frame, pass.top)
  claim every place in 0..pass.frame.row_bytes() * 8 * part_height {
    result.has(place)
      == (pass.frame.has_dot(place)
        and moves(stroke, position, pass.frame.x(place), pass.frame.y(place, pass.top)))
  } by {
    flips.split_place(place, pass.frame.row_bytes())
  }

  flip = Flip.between(above, below)
  proof flip.has_by_row(pass.frame.row_bytes())
  flip
}

// Goes through the active strokes, and those from `first_new` up to `last_new`, from left to right.
data Merge { first_new: Size, last_new: Size, next_old: Size, next_new: Size, new_column: i32 }

inline fn Merge.next<C: Plain>(
  edit self,
  old_ones: [Active],
  all: [Stroke<C>],
  pass: Pass,
  lanes: Lanes,
  position: fn(Stroke<C>, F64) -> F64,
) -> Active {
  proved require @is_valid(old_ones, all) and lanes.are_for(pass)
  proved require @next_old < old_ones.size or @next_new < @last_new
  proved require are_at(old_ones, all, position, pass.frame, pass.top - band_height)
  proved require start_from(all[@first_new..], pass.top - band_height + part_height)
  claim @is_valid(old_ones, all) and @first_new == old @first_new and @last_new == old @last_new
  claim @next_old + @next_new == old @next_old + old @next_new + 1
  claim result.stroke < all.size
    and are_places(result.places, all[result.stroke], position, pass.frame, pass.top - band_height)
  claim every x in 0..pass.frame.width {
    every y in pass.top..1 << 21 {
      @has_moved(old_ones, all, position, x, y)
        == ((old self).has_moved(old_ones, all, position, x, y)
          != moves(all[result.stroke], position, x, y))
    }
  }

  if @next_old < old_ones.size and old_ones[@next_old].first_column <= @new_column {
    @next_old += 1
    return old_ones[@next_old - 1]
  }

  (stroke, first_column) = (u32(@next_new), @new_column)
  @next_new += 1
  @new_column = if @next_new < @last_new { all[@next_new].before } else { i32.max_value() }
  Active { places: lanes.places_at(pass, first_column), stroke, first_column }
}

// Where the strokes end that have started by the end of the band.
inline fn started_by<C: Plain>(all: [Stroke<C>], first: Size, band_end: Int) -> Size {
  proved require first <= all.size and are_in_order(all, band_end)
  claim first <= result <= all.size and start_from(all[result..], band_end)

  var last = first
  while all.get(last) is some(stroke) and stroke.from < band_end { last += 1 }
  last
}

// Moves each stroke on by a band, with those that start in this one merged in.
inline fn Progress.draw<C: Plain>(
  edit self,
  all: [Stroke<C>],
  pass: Pass,
  edit spare: List<Active>,
  edit unfinished: List<Flip>,
  edit bytes: [u8],
  position: fn(Stroke<C>, F64) -> F64,
) {
  proved require pass.fits(bytes) and are_in_order(all, pass.band_end)
  proved require @is_ready(all, position, pass.frame, pass.top, pass.band_end - band_height)
  claim @is_ready(all, position, pass.frame, pass.top + band_height, pass.band_end)
  claim every place in 0..bytes.size * 8 {
    (is_set(bytes, place) != is_set(old bytes, place))
      == (pass.frame.has_dot(place)
        and all_move(all, position, pass.frame.x(place), pass.frame.y(place, pass.top)))
  }

  last_new = started_by(all, @started, pass.band_end)
  total = @count + last_new - @started
  spare.grow_to(total, Active {})
  kept = move_on(
    all,
    @active[..@count],
    @started,
    last_new,
    pass,
    edit spare[..total],
    edit unfinished,
    edit bytes,
    position,
  )
  prove every place in 0..bytes.size * 8 {
    all_move(all, position, pass.frame.x(place), pass.frame.y(place, pass.top))
      == all_move(all[..last_new], position, pass.frame.x(place), pass.frame.y(place, pass.top))
  } by {
    later_ones_stay(all, last_new, position, pass.frame.x(place), pass.frame.y(place, pass.top))
  }

  (@started, @count) = (last_new, kept)
  swap(edit @active, edit spare)
}

// Makes the flips, puts the strokes that go on to the next band in `kept_ones`, and counts them.
inline fn move_on<C: Plain>(
  all: [Stroke<C>],
  old_ones: [Active],
  first_new: Size,
  last_new: Size,
  pass: Pass,
  edit kept_ones: [Active],
  edit unfinished: List<Flip>,
  edit bytes: [u8],
  position: fn(Stroke<C>, F64) -> F64,
) -> Size {
  proved require pass.fits(bytes) and first_new <= last_new <= all.size
  proved require kept_ones.size == old_ones.size + last_new - first_new
  proved require every it in all { it.from <= it.to }
  proved require start_from(all[first_new..], pass.top - band_height + part_height)
  proved require are_at(old_ones, all, position, pass.frame, pass.top - band_height)
  proved require stand_for(old_ones, all, first_new, position, pass.frame, pass.top)
  claim result <= kept_ones.size
    and are_at(kept_ones[..result], all, position, pass.frame, pass.top)
  claim stand_for(kept_ones[..result], all, last_new, position, pass.frame, pass.top + band_height)
  claim every place in 0..bytes.size * 8 {
    (is_set(bytes, place) != is_set(old bytes, place))
      == (pass.frame.has_dot(place)
        and all_move(all[..last_new], position, pass.frame.x(place), pass.frame.y(place, pass.top)))
  }

  unfinished.clear()
  (lanes, last_word) = (Lanes.new(pass), LastWord(bytes.size - 8))
  new_column = if first_new < last_new { all[first_new].before } else { i32.max_value() }
  var merge = Merge { first_new, last_new, next_old: 0, next_new: first_new, new_column }
  var waiting = flips.none_waiting, kept: Size = 0
  for turn in 0..kept_ones.size {
    invariant turn == merge.next_old + merge.next_new - first_new and kept <= turn
    invariant every x in 0..pass.frame.width {
      every y in pass.top + band_height..1 << 21 {
        active_move(kept_ones[..kept], all, position, x, y)
          == merge.has_moved(old_ones, all, position, x, y)
      }
    }

    invariant every place in 0..bytes.size * 8 {
      (will_be_set(bytes, waiting, unfinished, place) != is_set(old bytes, place))
        == (pass.frame.has_dot(place)
          and merge.has_moved(
            old_ones,
            all,
            position,
            pass.frame.x(place),
            pass.frame.y(place, pass.top),
          ))
    }

    entry = merge.next(old_ones, all, pass, lanes, position)
    stroke = all[entry.stroke]
    places = lanes.places_of(pass, stroke, position)
    keep(Active { ..entry, places }, all, pass, edit kept_ones, edit kept, position)
    flip = flip_for(entry.places, places, pass, stroke, position)
    flip.start(turn, last_word, edit waiting, edit unfinished, edit bytes)
  }

  flips.finish_all(waiting, edit unfinished, edit bytes)
  kept
}

// Adds a stroke to the first `count` of a list, unless it has ended.
inline fn keep<C: Plain>(
  entry: Active,
  all: [Stroke<C>],
  pass: Pass,
  edit kept: [Active],
  edit count: Size,
  position: fn(Stroke<C>, F64) -> F64,
) {
  proved require count < kept.size and entry.stroke < all.size
  proved require all[entry.stroke].from <= all[entry.stroke].to
  proved require are_places(entry.places, all[entry.stroke], position, pass.frame, pass.top)
  proved require are_at(kept[..count], all, position, pass.frame, pass.top)
  claim count <= old count + 1 and are_at(kept[..count], all, position, pass.frame, pass.top)
  claim every x in 0..pass.frame.width {
    every y in pass.top + band_height..1 << 21 {
      active_move(kept[..count], all, position, x, y)
        == (active_move((old kept)[..old count], all, position, x, y)
          != moves(all[entry.stroke], position, x, y))
    }
  }

  kept[count] = entry
  count += Int(all[entry.stroke].to > pass.top)
}
