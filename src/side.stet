// The left and right sides of shapes, as functions from a row to a column.
//
// A side's *column* in a row is the first whose dot is past it, so a shape has the dots from its
// left side's column up to its right side's. A side's *position* is a float whose whole part is
// that column, and `lies_in` it with room to spare.
part proofs/side

import ./grid { Span, dot, no_span }
import ./roots { is_root, root_near, root_of }

pub const dots_per_fine = 1.0 / F64(dot)

// No side comes near this, since a film is at most a million dots wide and a margin is no wider.
pub const far_column = 1 << 30

// Whether a position is in a column, and further from its ends than rounding could matter.
pub spec fn lies_in(position: F64, column: Int) -> Bool {
  opaque
  -(1 << 23) <= column <= 1 << 23 and F64(column) + 4e-7 < position < F64(column + 1) - 4e-7
}

// The prover allows every product and root some rounding, so the proofs about arcs take these facts
// about IEEE floats as given. A test checks them.
pub spec fn whole_floats_are_exact() -> Bool {
  opaque
  (every n in -(1 << 26)..1 << 26 {
    F64(n) * F64(n) == F64(n * n) and F64(n) * F64(dot) == F64(n * dot)
  }) and every n in 0..1 << 52 { F64(n).sqrt().floor() == F64(n.isqrt()) }
}

pub inline fn column_of(position: F64) -> i32 {
  i32(position.floor().to_int(-far_column, far_column) else panic("a side stays near the film"))
}

// `start` is a whole number and a half, `step` is a whole number, and `scale` is one over a whole
// number of at most a million.
pub data Line { start: F64, step: F64, scale: F64 }

// Its position is `x` fine units in every row.
pub inline fn Line.upright(x: Int) -> Line {
  Line { start: F64(x) + 0.5, step: 0.0, scale: dots_per_fine }
}

pub inline fn Line.position(self, row: F64) -> F64 { (@start + @step * row) * @scale }

// In columns for each row.
pub inline fn Line.slope(self) -> F64 { @step * @scale }

// The left half of a circle if `radius` is negative, and otherwise the right half. All are in fine
// units. `x` is a whole number and a half, and `y` is measured from the center of row 0.
pub data Arc { x: F64, y: F64, radius: F64 }

// Up to this radius, a float holds its square exactly, and its root is rounded down rightly.
const max_small_radius = F64(1 << 26)

pub inline fn Arc.is_small(self) -> Bool { @radius.abs() < max_small_radius }

inline fn Arc.sign(self) -> F64 {
  if @radius < 0.0 { -1.0 } else { 1.0 }
}

pub inline fn Arc.small_position(self, row: F64) -> F64 {
  rise = row * F64(dot) - @y
  (@x + (@radius * @radius - rise * rise).sqrt().floor() * @sign()) * dots_per_fine
}

// No margin on the largest board comes near this.
const max_radius = F64(1 << 38)

// Like a small arc's, it's NaN in a row that the arc doesn't reach.
pub fn Arc.large_position(self, row: F64) -> F64 {
  claim never panics
  claim terminates

  rise = row * F64(dot) - @y
  if not rise.abs() <= @radius.abs() <= max_radius { return F64.nan() }
  (@x + F64(large_reach(@radius.abs(), rise)) * @sign()) * dots_per_fine
}

inline fn large_reach(radius: F64, rise: F64) -> Int {
  root_near(
    ((radius - rise) * (radius + rise)).sqrt(),
    () => squares_apart(whole(radius.abs()), whole(rise.abs())),
  )
}

inline fn whole(fine: F64) -> Int { fine.to_int_clamped(0, 1 << 38) }

fn squares_apart(radius: Int, rise: Int) -> i128 {
  require 0 <= rise <= radius <= 1 << 38
  claim never panics
  claim result == radius * radius - rise * rise and 0 <= result < 1 << 120

  roots.square(radius) - roots.square(rise)
}

pub type Curve = line(Line) | arc(Arc)

// The row has to be one that the curve reaches.
pub inline fn Curve.position(self, row: Int) -> F64 {
  match self {
    :line(line) => line.position(F64(row))
    :arc(arc) if arc.is_small() => arc.small_position(F64(row))
    :arc(arc) => arc.large_position(F64(row))
  }
}

pub inline fn Curve.is_upright(self) -> Bool { self is :line(line) and line.step == 0.0 }

// It follows `line` in the `straight` rows, `head` above those, and `tail` below them.
pub data Side {
  rows: Span,
  columns: Span,  // Its column in every row is one of these.
  straight: Span,
  head: Arc,
  line: Line,
  tail: Arc,
}

const no_arc = Arc { x: 0.0, y: 0.0, radius: 0.0 }

pub fn Side.of_line(line: Line, rows: Span, columns: Span) -> Side {
  Side { rows, columns, straight: rows, head: no_arc, line, tail: no_arc }
}

// The curve that it follows from this row on, and the row where it stops doing so.
pub inline fn Side.curve_at(self, row: Int) -> (Curve, Int) {
  if row < @straight.from { return (:arc(@head), min(@straight.from, @rows.to)) }
  if row < @straight.to { return (:line(@line), min(@straight.to, @rows.to)) }
  (:arc(@tail), @rows.to)
}

pub inline fn Side.position(self, row: Int) -> F64 { @curve_at(row).0.position(row) }

pub inline fn Side.column(self, row: Int) -> i32 { column_of(@position(row)) }

pub inline fn Side.is_upright_in(self, row: Int) -> Bool {
  @line.step == 0.0 and @straight.from <= row < @straight.to
}

// Passes on each curve that it follows in some of its rows, from top to bottom.
pub inline fn Side.each_curve(self, rows: Span, found: fn(Curve, Span)) {
  var row = rows.from
  while row < rows.to {
    (curve, end) = @curve_at(row)
    found(curve, Span { from: row, to: min(end, rows.to) })
    row = end
  }
}

// Fills `columns` with its column in each row from `top` on, kept within `0..=width`.
pub inline fn Side.list_columns(self, top: Int, width: i32, edit columns: [i32]) {
  @each_curve(Span { from: top, to: top + columns.size }, (curve, part) => {
    edit out = columns[part.from - top..part.to - top]
    first = F64(part.from)
    match curve {
      :line(line) => for k in 0..i32(out.size) {
        out[k] = on_film(line.position(first + F64(k)), width)
      }
      :arc(arc) if arc.is_small() => for k in 0..i32(out.size) {
        out[k] = on_film(arc.small_position(first + F64(k)), width)
      }
      :arc(arc) => for k in 0..i32(out.size) {
        out[k] = on_film(arc.large_position(first + F64(k)), width)
      }
    }
  })
}

// A position's column, or the nearer edge of the film if it's off it.
pub inline fn on_film(position: F64, width: i32) -> i32 {
  min(i32(position.to_int_clamped(0, i32.max_value())), width)
}

// A span that holds its column in each of some of its rows.
pub fn Side.columns_in(self, rows: Span) -> Span {
  var columns = no_span
  @each_curve(rows, (curve, part) => {
    columns = columns.hull(at(curve.position(part.from))).hull(at(curve.position(part.to - 1)))
    if curve is :arc(arc) and F64(part.from * dot) < arc.y < F64((part.to - 1) * dot) {
      columns = columns.hull(at((arc.x + arc.radius) * dots_per_fine))
    }
  })

  columns
}

inline fn at(position: F64) -> Span {
  Span { from: column_of(position), to: column_of(position) + 1 }
}
