// The dots whose centers are inside an outline, by the even-odd rule. A center that's exactly on
// the outline is inside on the left and at the top, so that polygons which share an edge leave no
// seam.
import ../board { Point }
import ../grid { Area, Grid, Span, center_of, first_from, no_span }

pub type Polygon { edges: List<Edge>, pub readonly area: Area }

// `x` and `y` are the upper end in fine units, and the direction is in micrometers.
type Edge { rows: Span, x: Int, y: Int, dx: Int, dy: Int } where dy > 0

// The ends of each side, including the one that closes the outline.
pub fn sides(corners: [Point]) -> List<(Point, Point)> {
  List.filled_by(corners.size, i => (corners[i], corners[(i + 1) % corners.size]))
}

pub fn Polygon.new(corners: [Point], grid: Grid) -> Polygon {
  var edges = List<Edge>(), left = Int.max_value(), right = 0, rows = no_span
  for (from, to) in sides(corners) {
    if from.y == to.y { continue }
    (upper, lower) = if from.y < to.y { (from, to) } else { (to, from) }
    (x, y) = (grid.fine(upper.x), grid.fine(upper.y))
    crossed = Span { from: first_from(y), to: first_from(grid.fine(lower.y)) }
    edges.push(Edge { rows: crossed, x, y, dx: lower.x - upper.x, dy: lower.y - upper.y })
    rows = rows.hull(crossed)
    left = min(left, first_from(grid.fine(min(from.x, to.x))))
    right = max(right, first_from(grid.fine(max(from.x, to.x))))
  }

  Polygon { edges, area: Area { columns: Span { from: left, to: right }, rows } }
}

// Passes on each stretch of the polygon in each of `rows`.
pub inline fn Polygon.each_span(self, rows: Span, found: fn(Int, Span)) {
  nearby = @edges.filter(edge => not edge.rows.within(rows).is_empty())
  var crossings = List<Int>()
  for y in rows.from..rows.to {
    crossings.clear()
    for edge in nearby {
      if edge.rows.from <= y < edge.rows.to { crossings.push(edge.crossing(y)) }
    }

    crossings.sort()
    for i in 0..crossings.size by 2 { found(y, Span { from: crossings[i], to: crossings[i + 1] }) }
  }
}

// The first column whose center is on the edge or to its right.
inline fn Edge.crossing(self, row: Int) -> Int {
  first_from(@x + ((center_of(row) - @y) * @dx).ceil_div(@dy))
}
