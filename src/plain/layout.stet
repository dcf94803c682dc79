// A board's shapes as figures on the film, sorted into layers by what they're for.
import ../board { Board, Point, Relief }
import ./figure { Figure }
import ../grid { Area, Dot, Grid, Span, dot }
import ./layer { Layer }
import ./polygon { Polygon }

// A dot's diagonal in fine units, rounded up. A dot is placed by its center, but its copper reaches
// half a diagonal from there, and the clearance has to hold between the copper of two dots.
const dot_diagonal = 71_843

pub data Layout {
  grid: Grid,
  relief: Relief,
  film: Area,
  copper: Layer,    // Pads and tracks.
  margins: Layer,   // Pads and tracks grown by the clearance, and cleared areas, which have no net.
  outlines: Layer,  // Each fill's polygon, and then the margins of its sides.
}

pub fn Layout.new(board: Board, grid: Grid) -> Layout {
  film = Area {
    columns: Span { from: 0, to: grid.dots_for(board.width) },
    rows: Span { from: 0, to: grid.dots_for(board.height) },
  }

  margin = grid.fine(board.clearance) + dot_diagonal
  var margins = pads_and_tracks(board, grid, film, margin), outlines = Layer.new(film)
  for corners in board.cleared { margins.add(:polygon(Polygon.new(corners, grid))) }
  for fill in board.fills {
    outlines.add(:polygon(Polygon.new(fill.corners, grid)), fill.net)
    for (from, to) in polygon.sides(fill.corners) {
      outlines.add(Figure.of_line(from, to, grid, margin), fill.net)
    }
  }

  copper = pads_and_tracks(board, grid, film, margin: 0)
  Layout { grid, relief: board.relief, film, copper, margins, outlines }
}

// The dot that a point of the board is in. The right and bottom edges belong to the last dots.
pub fn Layout.dot_at(self, point: Point) -> Dot {
  Dot {
    x: min(@grid.fine(point.x) / dot, @film.columns.to - 1),
    y: min(@grid.fine(point.y) / dot, @film.rows.to - 1),
  }
}

fn pads_and_tracks(board: Board, grid: Grid, film: Area, margin: Size) -> Layer {
  var layer = Layer.new(film)
  for pad in board.pads { layer.add(Figure.of_pad(pad, grid, margin), pad.net) }
  for track in board.tracks { layer.add(Figure.of_track(track, grid, margin), track.net) }
  layer
}

// Two dots whose centers are further apart than the margin leave more than the clearance between
// their nearest edges. `dx` and `dy` go from one center to the other.
pub proof fn margin_keeps_clearance(clearance: Int, dx: Int, dy: Int) {
  require clearance >= 0, dx >= 0, dy >= 0
  require squared(dx) + squared(dy) > squared(clearance + dot_diagonal)
  claim squared(between_edges(dx)) + squared(between_edges(dy)) > squared(clearance)

  // This is the triangle inequality, with the square roots squared away.
  spec a = between_edges(dx)
  spec b = between_edges(dy)
  if a * a + b * b <= clearance * clearance {
    prove (a - b) * (a - b) >= 0

    // So the two gaps add up to at most √2 times the clearance.
    prove (a + b) * (a + b) <= 2 * clearance * clearance
    prove dot * (a + b) <= dot_diagonal * clearance
  }
}

spec fn squared(n: Int) -> Int { n * n }

spec fn between_edges(between_centers: Int) -> Int { max(between_centers - dot, 0) }
