// How a board's holes lie among its pads and tracks.
import parallel
import ./area_index { AreaIndex }
import ./board { Hole }
import ./exact
import ./grid { Area, dot }
import ./layout { Item, Layout }
import ./shape { Shape }

// How far a hole has to be inside the edge of the board and of its pads, in fine units. It leaves
// each of them an unbroken rim of dots.
const least_rim = 2 * dot

// A hole that breaks the edge of a pad, or of the board if `pad` is none.
pub data Fault { hole: Hole, pad: Item? }

// A board that has one can't be made into a film.
pub fn first_fault(layout: Layout) -> Fault? {
  all = layout.board.holes
  fault_of(layout, all[try parallel.find_where(all, hole => fault_of(layout, hole) is not none)])
}

fn fault_of(layout: Layout, hole: Hole) -> Fault? {
  (it, dpi) = (layout.board, layout.grid.dpi)
  if not exact.is_inside_board(hole, it, least_rim, dpi) { return Fault { hole, pad: none } }
  pad = try pads_at(layout, hole)
    .first_where(pad => not exact.is_inside_pad(hole, it.pads[pad], least_rim, dpi))
  Fault { hole, pad }
}

// A mounting hole is one that touches no pad. `first` is the first hole's item.
pub type Holes { first: Item, is_mounting: List<Bool>, by_place: AreaIndex }

// No hole may break an edge.
pub fn Holes.new(layout: Layout) -> Holes {
  all = layout.board.holes
  Holes {
    first: layout.first_hole(),
    is_mounting: parallel.map(all, hole => pads_at(layout, hole).is_empty()),
    by_place: AreaIndex.new(all.size, number => Shape.of_hole(all[number], layout.grid).area()),
  }
}

// Adds the mounting holes that may have a dot in the window.
pub inline fn Holes.find_mounting(self, window: Area, edit found: List<Item>) {
  if @is_mounting.is_empty() { return }
  var near = List<u32>()
  @by_place.find(window, edit near)
  for number in near {
    if @is_mounting[number] { found.push(@first + number) }
  }
}

// The pads that a hole overlaps or touches, in order.
fn pads_at(layout: Layout, hole: Hole) -> List<Item> {
  // The index goes by dots, and each shape can reach up to a dot past the center of its last one.
  var near = List<Item>()
  layout.find(Shape.of_hole(hole, layout.grid).area().grown(1), edit near)
  near.retain(item => layout.is_pad(item) and exact.touches(hole, layout.board.pads[item]))
  near.sort()
  near
}
