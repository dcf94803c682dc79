// An outline as the changes that it makes from one row to the next.
//
// A row of the film is the row above it, with the dots flipped that the outline has passed over in
// between. So a side that's upright costs nothing, however long it is.
import ./grid { Span }
import ./scene { Scene }
import ./side { Arc, Curve, Line, Side, column_of }
import ./sweep

// A column that's `before` above the rows `from..to`, follows the curve in them, and is `after`
// below them. The stroke flips the dots between `before` and that column.
pub data Stroke<C> { curve: C, from: i32, to: i32, before: i32, after: i32 }

// Flips the dots `from..to`, in its row and all below.
pub data Level { row: i32, from: i32, to: i32 }

// Each kind has its own list, so that a loop over one has no choices to make.
pub data Strokes {
  lines: List<Stroke<Line>> = [],
  small_arcs: List<Stroke<Arc>> = [],
  large_arcs: List<Stroke<Arc>> = [],
  levels: List<Level> = [],  // From top to bottom.
}

// How each kind of stroke finds its position. In a row that its curve doesn't reach, that means
// nothing.
pub inline fn on_line(it: Stroke<Line>, row: F64) -> F64 { it.curve.position(row) }

pub inline fn on_small_arc(it: Stroke<Arc>, row: F64) -> F64 { it.curve.small_position(row) }

pub inline fn on_large_arc(it: Stroke<Arc>, row: F64) -> F64 { it.curve.large_position(row) }

// What's off the film only has to stay off it.
pub inline fn column_near(position: F64) -> i32 { i32(position.to_int_clamped(0, 1 << 20)) }

pub spec fn Stroke.column<C: Plain>(self, position: fn(Stroke<C>, F64) -> F64, y: Int) -> Int {
  if y < @from { return @before }
  if y < @to { column_near(position(self, F64(y))) } else { @after }
}

// Whether an odd number of the strokes have passed over a dot by the time that they reach its row.
pub spec fn flip_dot<C: Plain>(
  all: [Stroke<C>],
  position: fn(Stroke<C>, F64) -> F64,
  x: Int,
  y: Int,
) -> Bool {
  all.count(it => (it.before <= x) != (it.column(position, y) <= x)) % 2 == 1
}

pub spec fn levels_flip_dot(all: [Level], x: Int, y: Int) -> Bool {
  all.count(it => it.row <= y and (it.from <= x) != (it.to <= x)) % 2 == 1
}

// This is what strokes mean: a dot is black if it's been flipped an odd number of times.
pub spec fn Strokes.is_black(self, x: Int, y: Int) -> Bool {
  (flip_dot(@lines, on_line, x, y) != levels_flip_dot(@levels, x, y))
    != (flip_dot(@small_arcs, on_small_arc, x, y) != flip_dot(@large_arcs, on_large_arc, x, y))
}

// What a stretch of the outline follows at one of its ends.
type Kind = upright | line | small_arc | large_arc

// Where a stretch begins, or the row below where it stops. Unless it's upright there, `stroke` is a
// position in that kind's list.
data End { row: i32, column: i32, stroke: u32, kind: Kind, is_top: Bool }

// A stroke takes on a level step at its end if the step is no wider than this.
const max_step = 24

// Gathers the outline of one strip of the film, in which all is white above the first row.
pub type Pen { rows: Span, strokes: Strokes = Strokes {}, ends: List<End> = [] }

pub fn Pen.new(rows: Span) -> Pen { Pen { rows } }

// Adds some rows of a side. In the end, each row of the strip has to have an even number of sides.
pub simd fn Pen.add(edit self, it: Side, rows: Span) {
  first_column = i32(it.column(rows.from))
  var last = End {
    row: i32(rows.from),
    column: first_column,
    stroke: 0,
    kind: :upright,
    is_top: true,
  }

  it.each_curve(rows, (curve, part) => {
    (from, to, column) = (i32(part.from), i32(part.to), i32(column_of(curve.position(part.to - 1))))
    (kind, stroke) = @strokes.push(Stroke { curve, from, to, before: last.column, after: column })
    if last.is_top {
      @ends.push(End { ..last, stroke, kind })
    } else if kind is :upright {
      @strokes.extend(last, column)
    }

    last = End { row: to, column, stroke, kind, is_top: false }
  })

  if rows.to < @rows.to { @ends.push(last) }
}

// Adds the outline of what a scene covers.
pub fn Pen.trace<T>(edit self, it: Scene<T>) {
  for stretch in sweep.outline(it, :open) {
    @add(it.boundaries[stretch.boundary].side, stretch.rows())
  }
}

// Closes the outline, by joining the ends in each row in pairs.
pub fn Pen.finish(take self) -> Strokes {
  var strokes = take @strokes, ends = take @ends
  ends.sort_by_int(end => end.row)
  var first = 0
  while first < ends.size {
    var last = first + 1
    while last + 1 < ends.size and ends[last + 1].row == ends[first].row { last += 2 }
    ends[first..=last].sort_by(end => end.column)
    first = last + 1
  }

  for index in 0..ends.size by 2 {
    (a, b) = (ends[index], ends[index + 1])
    if a.column == b.column { continue }
    (moved, fixed) = if a.kind is :upright { (b, a) } else { (a, b) }
    if moved.kind is :upright or b.column - a.column > max_step {
      strokes.levels.push(Level { row: a.row, from: a.column, to: b.column })
    } else {
      strokes.extend(moved, fixed.column)
    }
  }

  strokes
}

// Files a stroke by its kind, unless it's upright, and returns where it went.
inline fn Strokes.push(edit self, stroke: Stroke<Curve>) -> (Kind, u32) {
  match stroke.curve {
    :line(line) if line.step == 0.0 => (:upright, 0)
    :line(line) => (:line, push_with(edit @lines, stroke, line))
    :arc(arc) if arc.is_small() => (:small_arc, push_with(edit @small_arcs, stroke, arc))
    :arc(arc) => (:large_arc, push_with(edit @large_arcs, stroke, arc))
  }
}

inline fn push_with<C: Plain>(edit strokes: List<Stroke<C>>, it: Stroke<Curve>, curve: C) -> u32 {
  strokes.push(Stroke { curve, from: it.from, to: it.to, before: it.before, after: it.after })
  u32(strokes.size - 1)
}

// Has the stroke at an end step across to a column.
inline fn Strokes.extend(edit self, end: End, column: i32) {
  match end.kind {
    :upright => panic("an upright side has no stroke")
    :line => @lines[end.stroke].extend(end.is_top, column)
    :small_arc => @small_arcs[end.stroke].extend(end.is_top, column)
    :large_arc => @large_arcs[end.stroke].extend(end.is_top, column)
  }
}

inline fn Stroke.extend<C>(edit self, is_top: Bool, column: i32) {
  if is_top { @before = column } else { @after = column }
}
