// A board's pads and tracks on the film, with ways to look them up by place and by net.
import ./area_index { AreaIndex }
import ./board { Board, Net }
import ./grid { Area, Grid }
import ./shape { Shape }

// A position among the board's pads, and then on among its tracks.
pub type Item = u32

pub type Layout {
  pub readonly board: read Board,
  pub readonly grid: Grid,
  pub readonly film: Area,
  by_place: AreaIndex,
  by_net: List<Item>,
  net_starts: List<u32>,  // Where each net begins in `by_net`, and then where the last one ends.
}

pub fn Layout.new(board: Board, grid: Grid) -> Layout {
  film = grid.film_for(board)
  count = board.pads.size + board.tracks.size
  var net_starts = List.filled(board.nets.size + 1, u32(0)), by_net = List.filled(count, Item(0))
  for item in 0..count { net_starts[Int(net_in(board, item))] += 1 }
  for net in 1..net_starts.size { net_starts[net] += net_starts[net - 1] }
  for item in reverse 0..count {
    edit start = net_starts[Int(net_in(board, item))]
    start -= 1
    by_net[start] = Item(item)
  }

  by_place = AreaIndex.new(count, item => shape_in(board, item, grid, 0).area().within(film))
  Layout { board, grid, film, by_place, by_net, net_starts }
}

inline fn net_in(board: Board, item: Int) -> Net {
  if item < board.pads.size {
    board.pads[item].net
  } else {
    board.tracks[item - board.pads.size].net
  }
}

inline fn shape_in(board: Board, item: Int, grid: Grid, margin: Size) -> Shape {
  if item < board.pads.size { return Shape.of_pad(board.pads[item], grid, margin) }
  Shape.of_track(board.tracks[item - board.pads.size], grid, margin)
}

pub inline fn Layout.is_pad(self, item: Item) -> Bool { item < @board.pads.size }

pub inline fn Layout.net_of(self, item: Item) -> Net { net_in(@board, item) }

// `margin` grows it by that many fine units in every direction.
pub inline fn Layout.shape(self, item: Item, margin: Size = 0) -> Shape {
  shape_in(@board, item, @grid, margin)
}

// The net's pads and then its tracks, each in the board's order.
pub fn Layout.items_of(self, net: Net) -> [Item] {
  @by_net[@net_starts[Int(net)]..@net_starts[Int(net) + 1]]
}

// Adds the items that may have a dot in the window.
pub fn Layout.find(self, window: Area, edit found: List<Item>) {
  @by_place.find(window, edit found)
}
