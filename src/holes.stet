// How a board's holes lie among its pads and tracks.
import parallel
import ./area_index { AreaIndex }
import ./board { Hole, Net }
import ./exact { Figure }
import ./grid { Area, dot }
import ./layout { Item, Layout }
import ./shape { Shape }

// How far a hole has to be inside the edge of the board and of its pads, in fine units. It leaves
// each of them an unbroken rim of dots.
const least_rim = 2 * dot

// A hole that breaks the edge of a pad, or of the board if `pad` is none.
pub data Fault { hole: Hole, pad: Item? }

// A board that has one can't be made into a film.
pub fn first_fault(layout: Layout) -> Fault? {
  all = layout.board.holes
  fault_of(layout, all[try parallel.find_where(all, hole => fault_of(layout, hole) is not none)])
}

fn fault_of(layout: Layout, hole: Hole) -> Fault? {
  (it, dpi) = (layout.board, layout.grid.dpi)
  if not exact.is_inside_board(hole, it, least_rim, dpi) { return Fault { hole, pad: none } }
  pad = try pads_at(layout, hole)
    .first_where(pad => not exact.is_inside_pad(hole, it.pads[pad], least_rim, dpi))
  Fault { hole, pad }
}

// A mounting hole is one that touches no pad. `first` is the first hole's item.
pub type Holes {
  first: Item,
  is_mounting: List<Bool>,
  by_place: AreaIndex,
  pub readonly cuts: Map<Net, List<Item>>,  // The nets that holes may part, and those holes.
}

// No hole may break an edge.
pub fn Holes.new(layout: Layout) -> Holes {
  all = layout.board.holes
  by_place = AreaIndex.new(all.size, number => Shape.of_hole(all[number], layout.grid).area())
  var cuts = Map<Net, List<Item>>()
  for number, nets in parallel.map(all, hole => nets_cut_by(layout, by_place, hole)) {
    for net in nets {
      cuts.get_or_insert(net, []).push(layout.first_hole() + Item(number))
    }
  }

  is_mounting = parallel.map(all, hole => pads_at(layout, hole).is_empty())
  Holes { first: layout.first_hole(), is_mounting, by_place, cuts }
}

// The nets whose pads or tracks a hole drills through, unless it's sure to leave them joined. A
// hole with no other beside it has a rim of its pad's dots all around, so it can't part that pad's
// net.
fn nets_cut_by(layout: Layout, all: AreaIndex, hole: Hole) -> List<Net> {
  var beside = List<u32>()
  all.find(Shape.of_hole(hole, layout.grid).area().grown(1), edit beside)
  of_pads = pads_at(layout, hole).map(pad => layout.net_of(pad))
  var cut = if beside.size > 1 { copy of_pads } else { List<Net>() }
  for item in items_near(layout, hole) {
    if layout.is_pad(item) or of_pads.has(layout.net_of(item)) { continue }
    track = layout.board.tracks[item - layout.board.pads.size]
    if not exact.are_apart(Figure.of_hole(hole), Figure.of_track(track), 1) { cut.push(track.net) }
  }

  cut.sort()
  cut.dedup()
  cut
}

// What's white of a hole on the film. All else goes by its full size.
pub fn Holes.shown(self, layout: Layout, item: Item) -> Shape {
  var hole = layout.board.holes[item - @first]
  if layout.board.pilot is some(pilot) and not @is_mounting[item - @first] {
    hole.diameter = min(hole.diameter, pilot)
  }

  Shape.of_hole(hole, layout.grid)
}

// Adds the holes that may have a dot in the window.
pub fn Holes.find(self, window: Area, edit found: List<Item>) {
  start = found.size
  @by_place.find(window, edit found)
  for edit number in found[start..] { number += @first }
}

// The same, for just the mounting holes.
pub inline fn Holes.find_mounting(self, window: Area, edit found: List<Item>) {
  if @is_mounting.is_empty() { return }
  var near = List<Item>()
  @find(window, edit near)
  for item in near {
    if @is_mounting[item - @first] { found.push(item) }
  }
}

// A hole whose edge is nearer than the board's `ring` to that of a pad that holds it.
pub data ThinRing { hole: Hole, pad: Item }

// Piled pads can give far more thin rings than the board has holes, so they're passed on in rounds.
const holes_per_round = 2048

// Passes them on a few at a time, in the order of their holes and then of their pads. No hole may
// break an edge.
pub fn each_thin_ring(layout: Layout, found: fn([ThinRing])) {
  (it, grid) = (layout.board, layout.grid)
  for round in it.holes.chunks(holes_per_round) {
    by_hole = parallel.map(round, hole => {
      pads_at(layout, hole)
        .filter(pad => not exact.is_inside_pad(hole, it.pads[pad], grid.fine(it.ring), grid.dpi))
        .map(pad => ThinRing { hole, pad })
    })

    found(by_hole.flatten())
  }
}

// The pads that a hole overlaps or touches, in order.
fn pads_at(layout: Layout, hole: Hole) -> List<Item> {
  var near = items_near(layout, hole)
  near.retain(item => layout.is_pad(item) and exact.touches(hole, layout.board.pads[item]))
  near.sort()
  near
}

// The pads and tracks that a hole may touch.
fn items_near(layout: Layout, hole: Hole) -> List<Item> {
  // The index goes by dots, and each shape can reach up to a dot past the center of its last one.
  var near = List<Item>()
  layout.find(Shape.of_hole(hole, layout.grid).area().grown(1), edit near)
  near
}
