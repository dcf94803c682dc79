// How long two sides that are next to each other stay as they are. This lets a sweep pass over
// nearly every row without looking at it.
//
// Geometry only says which rows are sure to be safe, with room to spare. The others are tested
// exactly, one at a time.
import ./side { Arc, Curve, Line, Side, column_of, dots_per_fine, lies_in }

// What has to hold between a side and the next one to its right. `distance` is how many dots apart
// two curves have to be for that to be sure.
pub table Separation | distance: F64 {
  // They haven't changed places.
  in_order           | 0.0001

  // Some column is between them both in this row and in the row above, or neither has moved from
  // an upright line.
  apart              | 1.5
}

// Positions this near each other have the same column.
const tie = 1e-7

pub proof fn a_tie_keeps_columns_in_order(
  left: F64,
  left_column: Int,
  right: F64,
  right_column: Int,
) {
  require lies_in(left, left_column), lies_in(right, right_column)
  claim if left <= right + tie { left_column <= right_column }
  claim if left_column < right_column { left <= right + tie }
}

// More than an arc's positions can differ from its circle, which is by one fine unit.
const arc_error = 0.0001

// Whether the separation holds in a row. Both sides have to reach that row and the one above.
pub inline fn holds(left: Side, right: Side, separation: Separation, row: Int) -> Bool {
  match separation {
    :in_order => left.position(row) <= right.position(row) + tie
    :apart => is_still(left, row) and is_still(right, row)
      or column_of(max(left.position(row - 1), left.position(row)))
        < column_of(min(right.position(row - 1), right.position(row)))
  }
}

inline fn is_still(it: Side, row: Int) -> Bool {
  it.is_upright_in(row - 1) and it.is_upright_in(row)
}

// The first row below `row` in which the separation doesn't hold, or none if it lasts until one of
// the sides ends.
pub fn first_breach(left: Side, right: Side, separation: Separation, row: Int) -> Int? {
  end = min(left.rows.to, right.rows.to)
  var next = row + 1
  while next < end {
    if not holds(left, right, separation, next) { return next }
    (left_curve, left_end) = left.curve_at(next)
    (right_curve, right_end) = right.curve_at(next)
    safe = safe_rows(left_curve, right_curve, separation, F64(next))
    next += 1 + safe.to_int_clamped(0, min(left_end, right_end) - next - 1)
  }

  none
}

// The same for the two sides of one shape that's at least two dots across. It can only be too thin
// in its first and last rows. Even the order can change there, since a line that's nearly level has
// its position in the middle of its column.
pub inline fn first_breach_within(
  left: Side,
  right: Side,
  separation: Separation,
  row: Int,
) -> Int? {
  last = left.rows.to - 1
  if row == left.rows.from and row < last and not holds(left, right, separation, row + 1) {
    return row + 1
  }

  if row < last and not holds(left, right, separation, last) { last } else { none }
}

const forever = F64.infinity()

// For how many more rows the separation is sure to hold, given that it holds in `row`.
inline fn safe_rows(left: Curve, right: Curve, separation: Separation, row: F64) -> F64 {
  match (left, right) {
    (:line(a), :line(b)) => {
      if a.step == 0.0 and b.step == 0.0 { return forever }
      needed = match separation {
        :in_order => -tie / 2.0
        :apart => 1.0 + min(a.slope().abs(), b.slope().abs()) + tie
      }

      rows_to_close(b.position(row) - a.position(row) - needed, a.slope() - b.slope())
    }
    (:line(line), :arc(arc)) => line_and_arc(line, arc, 1.0, separation, row)
    (:arc(arc), :line(line)) => line_and_arc(line, arc, -1.0, separation, row)
    (:arc(a), :arc(b)) => two_arcs(a, b, separation, row)
  }
}

inline fn rows_to_close(gap: F64, speed: F64) -> F64 {
  if gap < 0.0 { 0.0 } else if speed <= 0.0 { forever } else { gap / speed }
}

// An arc's circle, in dots. `y` is measured from the row in question.
data Circle { x: F64, y: F64, radius: F64 }

inline fn Circle.new(arc: Arc, row: F64) -> Circle {
  Circle {
    x: arc.x * dots_per_fine,
    y: arc.y * dots_per_fine - row,
    radius: arc.radius.abs() * dots_per_fine,
  }
}

// The radius at which a point comes within `distance` of the circle, from the inside or the
// outside, or none if it's that near already. The point is given from the circle's center.
inline fn Circle.limit(self, x: F64, y: F64, distance: F64) -> F64? {
  (squared, spare) = (x * x + y * y, distance + arc_error)
  if squared > (@radius + spare) * (@radius + spare) { return @radius + distance }
  if @radius > spare and squared < (@radius - spare) * (@radius - spare) {
    return @radius - distance
  }

  none
}

// `toward` is 1 if the arc is to the right of the line, and -1 if it's to the left.
inline fn line_and_arc(line: Line, arc: Arc, toward: F64, separation: Separation, row: F64) -> F64 {
  circle = Circle.new(arc, row)
  (x, y, slope) = (line.position(row) - circle.x, -circle.y, line.slope())

  // The far half of a circle can't be reached without passing its center.
  before_center = if arc.radius * toward > 0.0 {
    rows_to_close(-x * toward - separation.distance, slope * toward)
  } else {
    0.0
  }

  limit = circle.limit(x, y, separation.distance) else return before_center
  stretch = 1.0 + slope * slope
  miss = x - slope * y
  chord = limit * limit * stretch - miss * miss
  nearest = -(x * slope + y)
  if limit < circle.radius {
    return max((nearest + max(chord, 0.0).sqrt()) / stretch, before_center)
  }

  if chord < 0.0 or nearest < 0.0 { return forever }
  max((nearest - chord.sqrt()) / stretch, before_center)
}

inline fn two_arcs(left: Arc, right: Arc, separation: Separation, row: F64) -> F64 {
  if separation is :in_order and left == right { return forever }
  (a, b) = (Circle.new(left, row), Circle.new(right, row))

  // Halves that bulge away from each other only come close at their very ends.
  if left.radius < 0.0 < right.radius and left.x <= right.x {
    return min(a.y + a.radius, b.y + b.radius) - 2.0
  }

  (dx, dy) = (b.x - a.x, b.y - a.y)
  x = max(a.radius * a.radius - a.y * a.y, 0.0).sqrt().copysign(left.radius)
  limit = b.limit(x - dx, -b.y, separation.distance) else return 0.0

  // The left arc reaches the limit where its circle crosses one of that radius.
  squared = dx * dx + dy * dy
  along = (squared + a.radius * a.radius - limit * limit) / 2.0
  chord = a.radius * a.radius * squared - along * along
  if squared == 0.0 or chord < 0.0 { return forever }

  var safe = forever
  for across in [chord.sqrt(), -chord.sqrt()] {
    is_on_arc = (along * dx - across * dy) * left.radius >= 0.0
    rows = a.y + (along * dy + across * dx) / squared
    if is_on_arc and rows > -0.5 { safe = min(safe, rows) }
  }

  safe
}
