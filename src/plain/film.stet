// The plain version of the film, which the tests compare the program's with. It stamps each shape
// into bands of packed rows, and keeps fills as runs of dots in between.
import parallel
import ./bands
import ../board { Board, Pad }
import ./canvas { Canvas }
import ../grid { Area, Grid }
import ./layer { Layer }
import ./layout { Layout }
import ./pour { Pour }
import ./shorts { Short }

pub type Film {
  pub readonly grid: Grid,
  pub readonly area: Area,
  pub readonly shorts: List<Short>,
  copper: Layer,
  holes: Layer,
  pours: List<Pour>,
}

pub fn Film.new(board: Board, grid: Grid) -> Film {
  layout = Layout.new(board, grid)
  var pads_by_net = List.filled(board.nets.size, List<Pad>())
  for pad in board.pads { pads_by_net[Int(pad.net)].push(pad) }
  pours = parallel.map(board.filled_nets(), net => Pour.new(layout, net, pads_by_net[Int(net)]))
  Film {
    grid,
    area: layout.film,
    shorts: shorts.find(layout),
    copper: take layout.copper,
    holes: take layout.shown_holes,
    pours,
  }
}

// The pads that are in a fill of their net, but have no room for any spoke.
pub fn Film.spokeless_pads(self) -> List<Pad> { @pours.flat_map(pour => pour.spokeless) }

pub fn Film.draw(self, band: Int) -> Canvas {
  window = bands.part_of(@area, band)
  var canvas = Canvas.new(window)
  for pour in @pours { canvas.paint(pour.copper.band_at(window.rows.from), :black) }
  @copper.each_in(window, item => canvas.stamp(item.figure, :black))
  @holes.each_in(window, item => canvas.stamp(item.figure, :white))
  canvas
}
