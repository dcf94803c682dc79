// Lays a board out as a film, which is then drawn a band at a time.
import ./board { Board }
import ./canvas { Canvas }
import ./figure { Figure }
import ./grid { Area, Grid, Span }
import ./layer { Layer }

pub type Film { pub readonly grid: Grid, pub readonly area: Area, copper: Layer }

pub fn Film.new(board: Board, grid: Grid) -> Film {
  area = Area {
    columns: Span { from: 0, to: grid.dots_for(board.width) },
    rows: Span { from: 0, to: grid.dots_for(board.height) },
  }

  var copper = Layer.new(area)
  for pad in board.pads { copper.add(Figure.of_pad(pad, grid), pad.net) }
  for track in board.tracks { copper.add(Figure.of_track(track, grid), track.net) }
  Film { grid, area, copper }
}

pub fn Film.draw(self, band: Int) -> Canvas {
  window = @area.band(band)
  var canvas = Canvas.new(window)
  @copper.each_in(window, item => canvas.stamp(item.figure, :black))
  canvas
}
