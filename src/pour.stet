// Works out the copper that fills and spokes add to a board, as its outline.
import parallel
import ./board { Item, Net }
import ./islands { Draft }
import ./grid { Area, Span, dots_in, no_area, no_span }
import ./holes { Holes }
import ./layout { Layout }
import ./parts { Break }
import ./scene { Depth, Scene, area_weight, hole_weight, obstacle_weight }
import ./shape { Shape }
import ./side { Side }
import ./source { Border, Role, Source }
import ./spokes { Fitter, Spokes }
import ./strips { Strips }
import ./zones { Zones }

// What one net adds in one strip. It shares no dot with a pad, a track or another patch.
pub data Patch { net: Net, borders: List<Border> }

// `stranded` is the pads that are in a fill of their net, but have no room for any spoke. `breaks`
// is those of the nets that have fills, or that a hole may part.
pub data Pour { by_strip: List<List<Patch>>, stranded: List<Item>, breaks: List<Break> }

// A net that has fills or that a hole may part, and the strips that its copper may reach.
data Filled { net: Net, fills: List<u32> = [], strips: Span = no_span }

// What all the nets are poured from. `fitted` has the spokes of each of the board's pads.
data Plan {
  layout: read Layout,
  zones: read Zones,
  holes: read Holes,
  strips: Strips,
  fitted: List<Spokes>,
}

pub fn Pour.new(layout: Layout, holes: Holes, strips: Strips) -> Pour {
  zones = Zones.new(layout)
  nets = swept_nets(layout, zones, holes, strips)
  plan = Plan { layout, zones, holes, strips, fitted: fit_spokes(layout, zones, holes, nets) }
  by_net = parallel.map(nets, filled => plan.pour(filled))
  var pour = Pour { by_strip: List.filled(strips.count(), List<Patch>()), stranded: [], breaks: [] }
  for index, (outline, breaks) in take by_net {
    filled = nets[index]
    pour.breaks.append(breaks)
    for offset, borders in take outline {
      pour.by_strip[filled.strips.from + offset].push(Patch { net: filled.net, borders })
    }

    for item in layout.items_of(filled.net) {
      if layout.board.is_pad(item) and plan.fitted[item].is_stranded { pour.stranded.push(item) }
    }
  }

  pour
}

// The borders that a net has in each of its strips, and its breaks.
fn Plan.pour(self, filled: Filled) -> (List<List<Border>>, List<Break>) {
  pads = @layout.pads_of(filled.net)
  rims = pads.map(pad => @layout.rim_dot(pad))
  var from_top = List.filled_by(pads.size, index => index)
  from_top.sort_by_int(index => rims[index].y)

  var drafts = parallel.filled_by(filled.strips.size(), offset => {
    rows = @strips.rows(filled.strips.from + offset)
    from = from_top.partition_point(index => rims[index].y < rows.from)
    to = from_top.partition_point(index => rims[index].y < rows.to)
    Draft.new(@scene_of(filled, rows), from_top[from..to].map(index => rims[index]))
  })

  var by_pad = List.filled(pads.size, Size(0))
  for at, number in islands.parts_of(drafts).flatten() { by_pad[from_top[at]] = number }

  islands.keep_connected(edit drafts)
  var outline = List<List<Border>>()
  for draft in take drafts { outline.push(take draft.kept) }
  (outline, parts.breaks_among(pads, by_pad))
}

// Makes a side of a patch's outline again.
pub fn side_of(layout: Layout, it: Source) -> Side {
  if it.role is :edge | :edge_margin { return layout.edges.side(it) }
  shape_of(layout, it.number, it.role).side(it.hand)
}

inline fn shape_of(layout: Layout, item: Item, role: Role) -> Shape {
  match role {
    :copper | :hole => layout.shape(item)
    :margin => layout.shape(item, layout.margin)
    :gap => layout.shape(item, layout.gap)
    :spokes(bar) => Shape.of_area(spokes.body(layout, item, bar))
    :edge | :edge_margin => panic("an edge isn't an item")
  }
}

// In the order of their first fills, and then those that have none.
fn swept_nets(layout: Layout, zones: Zones, holes: Holes, strips: Strips) -> List<Filled> {
  var by_net = Map<Net, Filled>()
  for index, fill in layout.board.fills {
    edit filled = by_net.get_or_insert(fill.net, Filled { net: fill.net })
    filled.fills.push(u32(index))
    filled.strips = filled.strips.hull(strips.over(zones.fills[index].area.rows))
  }

  for net, _ in holes.cuts { _ = by_net.get_or_insert(net, Filled { net }) }

  // A track can connect a fill to a pad that's far outside it.
  for net, edit filled in by_net {
    var rows = no_span
    for item in layout.items_of(net) { rows = rows.hull(layout.shape(item).area().rows) }
    filled.strips = filled.strips.hull(strips.over(rows))
  }

  by_net.values()
}

fn fit_spokes(layout: Layout, zones: Zones, holes: Holes, nets: [Filled]) -> List<Spokes> {
  var is_filled = List.filled(layout.board.nets.size, false)
  for filled in nets { is_filled[Int(filled.net)] = true }

  var fitted = List.filled(layout.board.pads.size, Spokes {})
  fitted.parallel_chunks(512, (first, edit chunk) => {
    var fitter = Fitter.new(layout, zones, holes)
    for index, edit it in chunk {
      pad = Item(first + index)
      if is_filled[Int(layout.board.net_of(pad))] { it = fitter.fit(pad) }
    }
  })

  fitted
}

// All that decides where a net has copper in some rows.
fn Plan.scene_of(self, filled: Filled, rows: Span) -> Scene<Source> {
  var made = Scene<Source>.new(rows), near = List<Item>(), cleared = List<u32>()
  for fill in filled.fills {
    first = made.boundaries.size
    @zones.fills[fill].add_to(edit made, @layout.edges, area_weight)
    var window = no_area
    for it in made.boundaries[first..] {
      window = window.hull(Area { columns: it.side.columns_in(it.side.rows), rows: it.side.rows })
    }

    @zones.cleared_index.find(window, edit cleared)
    around = window.grown(dots_in(max(@layout.margin, @layout.gap)))
    @layout.find(around, edit near)
    @holes.find_mounting(@layout, around, edit near)
  }

  for number in without_repeats(cleared) {
    @zones.cleared[number].add_to(edit made, @layout.edges, obstacle_weight)
  }

  var shapes = List<(Item, Role)>()
  for item in without_repeats(near) {
    if @layout.board.is_hole(item) or @layout.board.net_of(item) != filled.net {
      shapes.push((item, :margin))
    } else if @layout.board.is_pad(item) {
      shapes.push((item, :gap))
      if @fitted[item].level is some(bar) { shapes.push((item, :spokes(bar))) }
      if @fitted[item].upright is some(bar) { shapes.push((item, :spokes(bar))) }
    }
  }

  for item in @layout.items_of(filled.net) {
    if not @layout.shape(item).area().rows.within(rows).is_empty() { shapes.push((item, :copper)) }
  }

  if @holes.cuts.get(filled.net) is some(cuts) {
    for item in cuts {
      if not @layout.shape(item).area().rows.within(rows).is_empty() { shapes.push((item, :hole)) }
    }
  }

  made.reserve(2 * shapes.size)
  for (number, role) in shapes {
    weight = weight_of(role, @layout.board.is_pad(number))
    made.add_shape(shape_of(@layout, number, role), weight, hand => Source { number, role, hand })
  }

  made
}

table weight_of(role: Role, is_pad: Bool) -> Depth {
  :copper    | true  => Depth { pads: 1 }
  :copper    | false => Depth { tracks: 1 }
  :hole      | _     => hole_weight
  :spokes(_) | _     => Depth { spokes: 1 }
  _          | _     => obstacle_weight
}

fn without_repeats(take numbers: List<u32>) -> List<u32> {
  numbers.sort_by_int(number => number)
  numbers.dedup()
  numbers
}
