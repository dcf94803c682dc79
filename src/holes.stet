// How a board's holes lie among its pads and tracks.
import parallel
import ./area_index { AreaIndex }
import ./board { Hole, Item, Net, Track }
import ./exact { Figure }
import ./grid { Area, dot }
import ./layout { Layout }
import ./shape { Shape }

// How far a hole has to be inside the edge of the board and of its pads, in fine units. It leaves
// each of them an unbroken rim of dots.
const least_rim = 2 * dot

// A hole that breaks the edge of a pad, or of the board if `pad` is none.
pub data Fault { hole: Hole, pad: Item? }

// A board that has one can't be made into a film.
pub fn first_fault(layout: Layout) -> Fault? {
  all = layout.board.holes
  fault_of(layout, all[try parallel.find_where(all, hole => fault_of(layout, hole) is not none)])
}

fn fault_of(layout: Layout, hole: Hole) -> Fault? {
  (it, dpi) = (layout.board, layout.grid.dpi)
  if not exact.is_inside_board(hole, it, least_rim, dpi) { return Fault { hole, pad: none } }
  (pads, _) = items_at(layout, hole)
  pad = try pads.first_where(pad => not exact.is_inside_pad(hole, it.pads[pad], least_rim, dpi))
  Fault { hole, pad }
}

// A mounting hole is one that touches no pad.
type Kind = mounting | in_pad | in_thin_ring

// A hole's number is its position in the board's `holes`, and in `kinds`.
pub type Holes {
  kinds: List<Kind>,
  has_mounting: Bool,
  by_place: AreaIndex,
  pub readonly cuts: Map<Net, List<Item>>,  // The nets that holes may part, and those holes.
}

// No hole may break an edge.
pub fn Holes.new(layout: Layout) -> Holes {
  all = layout.board.holes
  by_place = AreaIndex.new(all.size, number => Shape.of_hole(all[number], layout.grid).area())
  by_hole = parallel.map(all, hole => {
    (pads, tracks) = items_at(layout, hole)
    (kind_of(layout, hole, pads), nets_cut_by(layout, by_place, hole, pads, tracks))
  })

  var kinds = List<Kind>(), cuts = Map<Net, List<Item>>()
  for number, (kind, nets) in by_hole {
    kinds.push(kind)
    for net in nets {
      cuts.get_or_insert(net, []).push(layout.board.hole_item(number))
    }
  }

  Holes { has_mounting: kinds.has(:mounting), kinds, by_place, cuts }
}

fn kind_of(layout: Layout, hole: Hole, pads: [Item]) -> Kind {
  if pads.is_empty() { return :mounting }
  if pads.any(pad => has_thin_ring(layout, hole, pad)) { :in_thin_ring } else { :in_pad }
}

// The nets whose pads or tracks a hole drills through, unless it's sure to leave them joined. A
// hole with no other beside it has a rim of its pad's dots all around, so it can't part that pad's
// net.
fn nets_cut_by(
  layout: Layout,
  all: AreaIndex,
  hole: Hole,
  pads: [Item],
  tracks: [Track],
) -> List<Net> {
  var beside = List<u32>()
  all.find(Shape.of_hole(hole, layout.grid).area().grown(1), edit beside)
  var cut = if beside.size > 1 { pads.map(pad => layout.board.net_of(pad)) } else { List<Net>() }
  for track in tracks {
    if pads.any(pad => layout.board.net_of(pad) == track.net) { continue }
    if not exact.are_apart(Figure.of_hole(hole), Figure.of_track(track), 1) { cut.push(track.net) }
  }

  cut.sort()
  cut.dedup()
  cut
}

// What's white of a hole on the film. All else goes by its full size.
pub fn Holes.shown(self, layout: Layout, number: u32) -> Shape {
  var hole = layout.board.holes[number]
  if layout.board.pilot is some(pilot) and @kinds[number] is not :mounting {
    hole.diameter = min(hole.diameter, pilot)
  }

  Shape.of_hole(hole, layout.grid)
}

// Adds the numbers of the holes that may have a dot in the window.
pub fn Holes.find(self, window: Area, edit numbers: List<u32>) {
  @by_place.find(window, edit numbers)
}

// Adds the items of the mounting holes that may have a dot in the window.
pub inline fn Holes.find_mounting(self, layout: Layout, window: Area, edit found: List<Item>) {
  if not @has_mounting { return }
  var near = List<u32>()
  @find(window, edit near)
  for number in near {
    if @kinds[number] is :mounting { found.push(layout.board.hole_item(number)) }
  }
}

// A hole whose edge is nearer than the board's `ring` to that of a pad that holds it.
pub data ThinRing { hole: Hole, pad: Item }

// Piled pads can give far more thin rings than the board has holes, so they're passed on in rounds.
const holes_per_round = 2048

// Passes them on a few at a time, in the order of their holes and then of their pads.
pub fn Holes.each_thin_ring(self, layout: Layout, found: fn([ThinRing])) {
  for start in 0..@kinds.size by holes_per_round {
    var round = List<Hole>()
    for number in start..min(start + holes_per_round, @kinds.size) {
      if @kinds[number] is :in_thin_ring { round.push(layout.board.holes[number]) }
    }

    by_hole = parallel.map(round, hole => {
      (pads, _) = items_at(layout, hole)
      pads.filter(pad => has_thin_ring(layout, hole, pad)).map(pad => ThinRing { hole, pad })
    })

    found(by_hole.flatten())
  }
}

fn has_thin_ring(layout: Layout, hole: Hole, pad: Item) -> Bool {
  (it, grid) = (layout.board, layout.grid)
  not exact.is_inside_pad(hole, it.pads[pad], grid.fine(it.ring), grid.dpi)
}

// The pads that a hole overlaps or touches, in order, and the tracks that it may.
fn items_at(layout: Layout, hole: Hole) -> (List<Item>, List<Track>) {
  // The index goes by dots, and each shape can reach up to a dot past the center of its last one.
  var near = List<Item>()
  layout.find(Shape.of_hole(hole, layout.grid).area().grown(1), edit near)
  tracks =
    near.filter_map(item => if layout.board.drawn(item) is :track(track) { track } else { none })
  near.retain(item => layout.board.drawn(item) is :pad(pad) and exact.touches(hole, pad))
  near.sort()
  (near, tracks)
}
