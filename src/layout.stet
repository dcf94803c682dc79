// A board's shapes on the film, with ways to look them up by place and by net.
import ./area_index { AreaIndex }
import ./board { Board, Item, Net }
import ./grid { Area, Dot, Grid, dot }
import ./distance
import ./shape { Shape, center }
import ./side { whole_floats_are_exact }
import ./edges { Edges }

// A dot's diagonal in fine units, rounded up. A dot is placed by its center, but its copper reaches
// half a diagonal from there, and the clearance has to hold between the copper of two dots.
pub const dot_diagonal = 71_843

pub type Layout {
  pub readonly board: read Board,
  pub readonly grid: Grid,
  pub readonly film: Area,
  pub readonly margin: Size,  // How far a fill's dots stay from other nets, in fine units.
  pub readonly gap: Size,     // And from pads of its own net.
  pub readonly edges: Edges,
  by_place: AreaIndex,
  by_net: List<Item>,
  net_starts: List<u32>,  // Where each net begins in `by_net`, and then where the last one ends.
}
  claim @margin == @board.clearance * 2 * @grid.dpi + dot_diagonal and @edges.margin == @margin
  claim @gap == @board.relief.gap * 2 * @grid.dpi

pub fn Layout.new(board: Board, grid: Grid) -> Layout {
  film = grid.film_for(board)
  count = board.copper_count()
  var net_starts = List.filled(board.nets.size + 1, u32(0)), by_net = List.filled(count, Item(0))
  for item in 0..Item(count) { net_starts[Int(board.net_of(item))] += 1 }
  for net in 1..net_starts.size { net_starts[net] += net_starts[net - 1] }
  for item in reverse 0..Item(count) {
    edit start = net_starts[Int(board.net_of(item))]
    start -= 1
    by_net[start] = item
  }

  by_place = AreaIndex.new(count, item => shape_in(board, Item(item), grid, 0).area().within(film))
  (margin, gap) = (grid.fine(board.clearance) + dot_diagonal, grid.fine(board.relief.gap))
  all_edges = Edges.new(board, grid, margin)
  Layout { board, grid, film, margin, gap, edges: all_edges, by_place, by_net, net_starts }
}

inline fn shape_in(board: Board, item: Item, grid: Grid, margin: Size) -> Shape {
  match board.drawn(item) {
    :pad(pad) => Shape.of_pad(pad, grid, margin)
    :track(track) => Shape.of_track(track, grid, margin)
    :hole(hole) => Shape.of_hole(hole, grid, margin)
  }
}

// `margin` grows it by that many fine units in every direction.
pub inline fn Layout.shape(self, item: Item, margin: Size = 0) -> Shape {
  shape_in(@board, item, @grid, margin)
}

// A pad's first dot on the film, in the row that's nearest its center. The pad has one there, since
// it's two dots across. No hole has it, since holes stay two dots inside the pad and the board.
pub fn Layout.rim_dot(self, pad: Item) -> Dot {
  y = min(@grid.fine(@board.pads[pad].center.y) / dot, @film.rows.to - 1)
  Dot { x: max(@shape(pad).side(:left).column(y), 0), y }
}

// The net's pads and then its tracks, each in the board's order.
pub fn Layout.items_of(self, net: Net) -> [Item] {
  @by_net[@net_starts[Int(net)]..@net_starts[Int(net) + 1]]
}

pub fn Layout.pads_of(self, net: Net) -> [Item] {
  items = @items_of(net)
  items[..items.partition_point(item => @board.is_pad(item))]
}

// Adds the pads and tracks that may have a dot in the window.
pub fn Layout.find(self, window: Area, edit found: List<Item>) {
  @by_place.find(window, edit found)
}

// A dot that's outside the margin around a pad or a track has more than the board's clearance
// between its edge and that of each of their dots. That fills stay outside margins is only tested.
pub proof fn Layout.margin_is_enough(self, item: Item, fill: Dot, copper: Dot) {
  require whole_floats_are_exact(), item < @board.pads.size + @board.tracks.size
  require @shape(item).covers(copper.x, copper.y), not @shape(item, @margin).covers(fill.x, fill.y)
  claim squared(between_edges((fill.x - copper.x).abs() * dot))
      + squared(between_edges((fill.y - copper.y).abs() * dot))
    > squared(@board.clearance * 2 * @grid.dpi)

  spec (x, y, dpi) = (center(copper.x), center(copper.y), @grid.dpi)
  spec (dx, dy) = (center(fill.x) - x, center(fill.y) - y)
  prove 0 <= @board.clearance * 2 * dpi <= 50_800_000_000
  if item < @board.pads.size {
    spec pad = @board.pads[item]
    shape.pad_is_exact(pad, @grid, 0, copper.x, copper.y)
    shape.pad_is_exact(pad, @grid, @margin, fill.x, fill.y)
    if distance.is_within(dx, dy, @margin, 1) {
      distance.step_from_pad(x, y, dx, dy, pad, dpi, @margin)
    }
  } else {
    spec track = @board.tracks[item - @board.pads.size]
    shape.track_is_exact(track, @grid, 0, copper.x, copper.y)
    shape.track_is_exact(track, @grid, @margin, fill.x, fill.y)
    if distance.is_within(dx, dy, @margin, 1) {
      distance.step_from_track(x, y, dx, dy, track, dpi, @margin)
    }
  }

  prove not distance.is_within(dx, dy, @margin, 1)
  prove dx.abs() == (fill.x - copper.x).abs() * dot and dy.abs() == (fill.y - copper.y).abs() * dot
  prove squared(dx.abs()) == dx * dx and squared(dy.abs()) == dy * dy
  margin_keeps_clearance(@board.clearance * 2 * dpi, dx.abs(), dy.abs())
}

// No place in a dot that's outside the margin around a hole is within the board's clearance of the
// hole as it was drawn.
pub proof fn Layout.hole_margin_is_enough(self, item: Item, fill: Dot, x: Int, y: Int) {
  require whole_floats_are_exact(),
    0 <= item - @board.pads.size - @board.tracks.size < @board.holes.size
  require not @shape(item, @margin).covers(fill.x, fill.y)
  require fill.x * dot <= x <= (fill.x + 1) * dot, fill.y * dot <= y <= (fill.y + 1) * dot
  claim not distance.is_near_hole(
    x,
    y,
    @board.holes[item - @board.pads.size - @board.tracks.size],
    @grid.dpi,
    @board.clearance * 2 * @grid.dpi,
  )

  spec hole = @board.holes[item - @board.pads.size - @board.tracks.size]
  spec clearance = @board.clearance * 2 * @grid.dpi
  spec (dx, dy) = (center(fill.x) - x, center(fill.y) - y)
  shape.hole_is_exact(hole, @grid, @margin, fill.x, fill.y)
  if distance.is_near_hole(x, y, hole, @grid.dpi, clearance) {
    distance.step_from_hole(x, y, dx, dy, hole, @grid.dpi, clearance, dot_diagonal)
  }
}

// Two dots whose centers are further apart than the margin leave more than the clearance between
// their nearest edges. `dx` and `dy` go from one center to the other.
pub proof fn margin_keeps_clearance(clearance: Int, dx: Int, dy: Int) {
  require clearance >= 0, dx >= 0, dy >= 0
  require squared(dx) + squared(dy) > squared(clearance + dot_diagonal)
  claim squared(between_edges(dx)) + squared(between_edges(dy)) > squared(clearance)

  // This is the triangle inequality, with the square roots squared away.
  spec a = between_edges(dx)
  spec b = between_edges(dy)
  if a * a + b * b <= clearance * clearance {
    // A square is never negative.
    prove (a - b) * (a - b) >= 0

    // So the two gaps add up to at most √2 times the clearance.
    prove (a + b) * (a + b) <= 2 * clearance * clearance
    prove dot * (a + b) <= dot_diagonal * clearance
  }
}

spec fn squared(n: Int) -> Int { n * n }

spec fn between_edges(between_centers: Int) -> Int { max(between_centers - dot, 0) }
