// Works out the copper that fills and spokes add to a board, as its outline.
import parallel
import ./board { Item, Net }
import ./islands { Draft }
import ./grid { Area, Span, dots_in, no_area, no_span }
import ./holes { Holes }
import ./layout { Layout }
import ./parts { Break }
import ./scene { Depth, Scene, area_weight, hole_weight, obstacle_weight }
import ./shape { Shape }
import ./side { Side }
import ./source { Border, Role, Source }
import ./spokes { Fitter, Spokes }
import ./strips { Strips }
import ./zones { Zones }

// What one net adds in one strip. It shares no dot with a pad, a track or another patch.
pub data Patch { net: Net, borders: List<Border> }

// `spokeless` is the pads that are in a fill of their net, but have no room for any spoke. `breaks`
// is those of the swept nets.
pub data Pour { by_strip: List<List<Patch>>, spokeless: List<Item>, breaks: List<Break> }

// A net whose pieces only a sweep can find, since it has fills or a hole may part it. `strips` is
// those that its copper may reach.
data SweptNet { net: Net, fills: List<u32> = [], strips: Span = no_span }

// What all the nets are poured from. `fitted` has the spokes of each of the board's pads.
data Plan {
  layout: read Layout,
  zones: read Zones,
  holes: read Holes,
  strips: Strips,
  fitted: List<Spokes>,
}

pub fn Pour.new(layout: Layout, holes: Holes, strips: Strips) -> Pour {
  zones = Zones.new(layout)
  nets = swept_nets(layout, zones, holes, strips)
  plan = Plan { layout, zones, holes, strips, fitted: fit_spokes(layout, zones, holes, nets) }
  by_net = parallel.map(nets, swept => plan.pour(swept))
  var pour = Pour {
    by_strip: List.filled(strips.count(), List<Patch>()),
    spokeless: [],
    breaks: [],
  }

  for index, (outline, breaks) in take by_net {
    swept = nets[index]
    pour.breaks.append(breaks)
    for offset, borders in take outline {
      pour.by_strip[swept.strips.from + offset].push(Patch { net: swept.net, borders })
    }

    for item in layout.items_of(swept.net) {
      if layout.board.is_pad(item) and plan.fitted[item].is_spokeless { pour.spokeless.push(item) }
    }
  }

  pour
}

// The borders that a net has in each of its strips, and its breaks.
fn Plan.pour(self, swept: SweptNet) -> (List<List<Border>>, List<Break>) {
  pads = @layout.pads_of(swept.net)
  rims = pads.map(pad => @layout.rim_dot(pad))
  var from_top = List.filled_by(pads.size, index => index)
  from_top.sort_by_int(index => rims[index].y)

  var drafts = parallel.filled_by(swept.strips.size(), offset => {
    rows = @strips.rows(swept.strips.from + offset)
    from = from_top.partition_point(index => rims[index].y < rows.from)
    to = from_top.partition_point(index => rims[index].y < rows.to)
    Draft.new(@scene_of(swept, rows), from_top[from..to].map(index => rims[index]))
  })

  var by_pad = List.filled(pads.size, Size(0))
  for at, number in islands.parts_of(drafts).flatten() { by_pad[from_top[at]] = number }

  islands.keep_connected(edit drafts)
  var outline = List<List<Border>>()
  for draft in take drafts { outline.push(take draft.kept) }
  (outline, parts.breaks_among(pads, by_pad))
}

// Makes a side of a patch's outline again.
pub fn side_of(layout: Layout, it: Source) -> Side {
  if it.role is :edge | :edge_margin { return layout.edges.side(it) }
  shape_of(layout, it.number, it.role).side(it.hand)
}

inline fn shape_of(layout: Layout, item: Item, role: Role) -> Shape {
  match role {
    :copper | :hole => layout.shape(item)
    :margin => layout.shape(item, layout.margin)
    :gap => layout.shape(item, layout.gap)
    :spokes(bar) => Shape.of_area(spokes.body(layout, item, bar))
    :edge | :edge_margin => panic("an edge isn't an item")
  }
}

// In the order of their first fills, and then those that have none.
fn swept_nets(layout: Layout, zones: Zones, holes: Holes, strips: Strips) -> List<SweptNet> {
  var by_net = Map<Net, SweptNet>()
  for index, fill in layout.board.fills {
    edit swept = by_net.get_or_insert(fill.net, SweptNet { net: fill.net })
    swept.fills.push(u32(index))
    swept.strips = swept.strips.hull(strips.over(zones.fills[index].area.rows))
  }

  for net, _ in holes.cuts { _ = by_net.get_or_insert(net, SweptNet { net }) }

  // A track can connect a fill to a pad that's far outside it.
  for net, edit swept in by_net {
    var rows = no_span
    for item in layout.items_of(net) { rows = rows.hull(layout.shape(item).area().rows) }
    swept.strips = swept.strips.hull(strips.over(rows))
  }

  by_net.values()
}

fn fit_spokes(layout: Layout, zones: Zones, holes: Holes, nets: [SweptNet]) -> List<Spokes> {
  var is_swept = List.filled(layout.board.nets.size, false)
  for swept in nets { is_swept[Int(swept.net)] = true }

  var fitted = List.filled(layout.board.pads.size, Spokes {})
  fitted.parallel_chunks(512, (first, edit chunk) => {
    var fitter = Fitter.new(layout, zones, holes)
    for index, edit it in chunk {
      pad = Item(first + index)
      if is_swept[Int(layout.board.net_of(pad))] { it = fitter.fit(pad) }
    }
  })

  fitted
}

// All that decides where a net has copper in some rows.
fn Plan.scene_of(self, swept: SweptNet, rows: Span) -> Scene<Source> {
  var made = Scene<Source>.new(rows), near = List<Item>(), cleared = List<u32>()
  for fill in swept.fills {
    first = made.boundaries.size
    @zones.fills[fill].add_to(edit made, @layout.edges, area_weight)
    var window = no_area
    for it in made.boundaries[first..] {
      window = window.hull(Area { columns: it.side.columns_in(it.side.rows), rows: it.side.rows })
    }

    @zones.cleared_index.find(window, edit cleared)
    around = window.grown(dots_in(max(@layout.margin, @layout.gap)))
    @layout.find(around, edit near)
    @holes.find_mounting(@layout, around, edit near)
  }

  for number in without_repeats(cleared) {
    @zones.cleared[number].add_to(edit made, @layout.edges, obstacle_weight)
  }

  var shapes = List<(Item, Role)>()
  for item in without_repeats(near) {
    if @layout.board.is_hole(item) or @layout.board.net_of(item) != swept.net {
      shapes.push((item, :margin))
    } else if @layout.board.is_pad(item) {
      shapes.push((item, :gap))
      if @fitted[item].level is some(bar) { shapes.push((item, :spokes(bar))) }
      if @fitted[item].upright is some(bar) { shapes.push((item, :spokes(bar))) }
    }
  }

  for item in @layout.items_of(swept.net) {
    if not @layout.shape(item).area().rows.within(rows).is_empty() { shapes.push((item, :copper)) }
  }

  if @holes.cuts.get(swept.net) is some(cuts) {
    for item in cuts {
      if not @layout.shape(item).area().rows.within(rows).is_empty() { shapes.push((item, :hole)) }
    }
  }

  made.reserve(2 * shapes.size)
  for (number, role) in shapes {
    weight = weight_of(role, @layout.board.is_pad(number))
    made.add_shape(shape_of(@layout, number, role), weight, hand => Source { number, role, hand })
  }

  made
}

table weight_of(role: Role, is_pad: Bool) -> Depth {
  :copper    | true  => Depth { pads: 1 }
  :copper    | false => Depth { tracks: 1 }
  :hole      | _     => hole_weight
  :spokes(_) | _     => Depth { spokes: 1 }
  _          | _     => obstacle_weight
}

fn without_repeats(take numbers: List<u32>) -> List<u32> {
  numbers.sort_by_int(number => number)
  numbers.dedup()
  numbers
}
