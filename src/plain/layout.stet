// A board's shapes as figures on the film, sorted into layers by what they're for.
import ../board { Board, Hole, Point, Relief }
import ../exact
import ../layout { dot_diagonal }
import ./figure { Figure }
import ../grid { Area, Dot, Grid, Span, dot }
import ./layer { Layer }
import ./polygon { Polygon }

pub data Layout {
  grid: Grid,
  relief: Relief,
  film: Area,
  copper: Layer,   // Pads and tracks.
  margins: Layer,  // Pads, tracks and mounting holes grown by the clearance, and cleared areas.
  holes: Layer,
  shown_holes: Layer,  // The same, with pilot marks in place of the wider holes in pads.
  outlines: Layer,     // Each fill's polygon, and then the margins of its sides.
}

pub fn Layout.new(board: Board, grid: Grid) -> Layout {
  film = Area {
    columns: Span { from: 0, to: grid.dots_for(board.width) },
    rows: Span { from: 0, to: grid.dots_for(board.height) },
  }

  margin = grid.fine(board.clearance) + dot_diagonal
  var margins = pads_and_tracks(board, grid, film, margin), outlines = Layer.new(film)
  for corners in board.cleared { margins.add(:polygon(Polygon.new(corners, grid))) }
  var holes = Layer.new(film), shown_holes = Layer.new(film)
  for hole in board.holes {
    holes.add(Figure.of_hole(hole, grid))
    is_mounting = not board.pads.any(pad => exact.touches(hole, pad))
    if is_mounting { margins.add(Figure.of_hole(hole, grid, margin)) }
    diameter = if board.pilot is some(pilot) and pilot < hole.diameter and not is_mounting {
      pilot
    } else {
      hole.diameter
    }

    shown_holes.add(Figure.of_hole(Hole { ..hole, diameter }, grid))
  }

  for fill in board.fills {
    outlines.add(:polygon(Polygon.new(fill.corners, grid)), fill.net)
    for (from, to) in polygon.sides(fill.corners) {
      outlines.add(Figure.of_line(from, to, grid, margin), fill.net)
    }
  }

  copper = pads_and_tracks(board, grid, film, margin: 0)
  Layout { grid, relief: board.relief, film, copper, margins, holes, shown_holes, outlines }
}

// The dot that a point of the board is in. The right and bottom edges belong to the last dots.
pub fn Layout.dot_at(self, point: Point) -> Dot {
  Dot {
    x: min(@grid.fine(point.x) / dot, @film.columns.to - 1),
    y: min(@grid.fine(point.y) / dot, @film.rows.to - 1),
  }
}

fn pads_and_tracks(board: Board, grid: Grid, film: Area, margin: Size) -> Layer {
  var layer = Layer.new(film)
  for pad in board.pads { layer.add(Figure.of_pad(pad, grid, margin), pad.net) }
  for track in board.tracks { layer.add(Figure.of_track(track, grid, margin), track.net) }
  layer
}
