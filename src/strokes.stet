// An outline as the changes that it makes from one row to the next.
//
// A row of the film is the row above it, with the dots flipped that the outline has passed over in
// between. So a side that's upright costs nothing, however long it is.
import ./grid { Span }
import ./scene { Scene }
import ./side { Curve, Line, Side, column_of }
import ./sweep

// A column that's `before` above the rows `from..to`, follows the curve in them, and is `after`
// below them. The stroke flips the dots between `before` and that column. A level one has no rows.
pub data Stroke { curve: Curve, from: i32, to: i32, before: i32, after: i32 }

// Where a stretch of the outline begins, or the row below where it stops. `stroke` is the stroke
// that's there, or `no_stroke` if the stretch is upright at that end.
data End { row: i32, column: i32, stroke: i32, is_top: Bool }

const no_stroke: i32 = -1
const no_curve = Curve.line(Line.upright(0))

// A stroke takes on a level step at its end if the step is no wider than this.
const max_step = 24

// Gathers the outline of one strip of the film, in which all is white above the first row.
pub type Pen { rows: Span, strokes: List<Stroke> = [], ends: List<End> = [] }

pub fn Pen.new(rows: Span) -> Pen { Pen { rows } }

// Adds some rows of a side. In the end, each row of the strip has to have an even number of sides.
pub fn Pen.add(edit self, it: Side, rows: Span) {
  var last = End {
    row: i32(rows.from),
    column: i32(it.column(rows.from)),
    stroke: no_stroke,
    is_top: true,
  }

  it.each_curve(rows, (curve, part) => {
    stroke = if curve.is_upright() { no_stroke } else { i32(@strokes.size) }
    if part.from == rows.from { @ends.push(End { ..last, stroke }) }

    column = i32(column_of(curve.position(part.to - 1)))
    if stroke != no_stroke {
      @strokes.push(Stroke {
        curve,
        from: i32(part.from),
        to: i32(part.to),
        before: last.column,
        after: column,
      })
    } else if last.stroke != no_stroke {
      @strokes[last.stroke].after = column
    }

    last = End { row: i32(part.to), column, stroke, is_top: false }
  })

  if rows.to < @rows.to { @ends.push(last) }
}

// Adds the outline of what a scene covers.
pub fn Pen.trace<T>(edit self, it: Scene<T>) {
  for stretch in sweep.outline(it, :poured) {
    @add(it.boundaries[stretch.boundary].side, stretch.rows())
  }
}

// Closes the outline, by joining the ends in each row in pairs.
pub fn Pen.finish(take self) -> List<Stroke> {
  var strokes = take @strokes, ends = take @ends
  ends.sort_by_int(end => Int(end.row) * (1 << 23) + end.column)
  for index in 0..ends.size by 2 {
    (a, b) = (ends[index], ends[index + 1])
    if a.column == b.column { continue }
    (moved, fixed) = if a.stroke == no_stroke { (b, a) } else { (a, b) }
    if moved.stroke == no_stroke or b.column - a.column > max_step {
      strokes.push(Stroke {
        curve: no_curve,
        from: a.row,
        to: a.row,
        before: a.column,
        after: b.column,
      })
    } else if moved.is_top {
      strokes[moved.stroke].before = fixed.column
    } else {
      strokes[moved.stroke].after = fixed.column
    }
  }

  strokes
}
