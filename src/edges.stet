// The edges of all of a board's polygons, of which the fills come first and then the cleared areas.
import ./board { Board, Point }
import ./grid { Area, Grid, Span, first_from, no_area }
import ./shape { Shape }
import ./side { Side }
import ./source { Source }

// Edge `n` goes from corner `n` to the next, so each polygon ends with its first corner again.
// `starts` has where each polygon begins, and then where the last one ends.
pub type Edges {
  grid: Grid,
  pub readonly margin: Size,
  corners: List<Point> = [],
  starts: List<u32> = [0],
}

// `margin` is how far a fill stays from a later one of another net, in fine units.
pub fn Edges.new(it: Board, grid: Grid, margin: Size) -> Edges {
  claim result.margin == margin

  var edges = Edges { grid, margin }
  for fill in it.fills { edges.add(fill.corners) }
  for corners in it.cleared { edges.add(corners) }
  edges
}

fn Edges.add(edit self, corners: [Point]) {
  @corners.extend(corners)
  @corners.push(corners[0])
  @starts.push(u32(@corners.size))
}

pub fn Edges.polygon_count(self) -> Size { @starts.size - 1 }

// Passes on the number of each of a polygon's edges.
pub inline fn Edges.each_of(self, polygon: Int, found: fn(u32)) {
  for edge in @starts[polygon]..@starts[polygon + 1] - 1 { found(edge) }
}

pub fn Edges.goes_down(self, edge: u32) -> Bool { @corners[edge].y < @corners[edge + 1].y }

// A rectangle that holds a polygon's dots, and the dots on its edges.
pub fn Edges.area(self, polygon: Int) -> Area {
  var area = no_area
  for corner in @corners[@starts[polygon]..@starts[polygon + 1]] {
    (x, y) = (first_from(@grid.fine(corner.x)), first_from(@grid.fine(corner.y)))
    (columns, rows) = (Span { from: x, to: x }.grown(1), Span { from: y, to: y }.grown(1))
    area = area.hull(Area { columns, rows })
  }

  area
}

pub fn Edges.margin_of(self, edge: u32) -> Shape {
  Shape.of_line(@corners[edge], @corners[edge + 1], @grid, @margin)
}

// The source has to be an edge or an edge's margin.
pub fn Edges.side(self, it: Source) -> Side {
  if it.role is :edge_margin { return @margin_of(it.number).side(it.hand) }
  shape.polygon_side(@corners[it.number], @corners[it.number + 1], @grid)
}
