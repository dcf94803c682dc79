// Works out the copper that fills and spokes add to a board, as its outline.
import graph { UnionFind }
import parallel
import ./board { Net }
import ./grid { Area, Span, dots_in, no_area, no_span }
import ./layout { Item, Layout }
import ./scene { Depth, Scene, area_weight, obstacle_weight }
import ./shape { Shape }
import ./side { Side }
import ./source { Border, Role, Source }
import ./spokes { Fitter, Spokes }
import ./strips { Strips }
import ./sweep { PieceRun }

// What one net adds in one strip. It shares no dot with a pad, a track or another patch.
pub data Patch { net: Net, borders: List<Border> }

// `stranded` is the pads that are in a fill of their net, but have no room for any spoke.
pub data Pour { by_strip: List<List<Patch>>, stranded: List<Item> }

// A net that has fills, and the strips that they or its pads and tracks reach.
data Filled { net: Net, fills: List<u32> = [], strips: Span = no_span }

pub fn Pour.new(layout: Layout, strips: Strips) -> Pour {
  nets = filled_nets(layout, strips)
  fitted = fit_spokes(layout, nets)
  by_net = parallel.map(nets, filled => outline_of(layout, strips, filled, fitted))
  var pour = Pour { by_strip: List.filled(strips.count(), List<Patch>()), stranded: [] }
  for index, outline in take by_net {
    filled = nets[index]
    for offset, borders in take outline {
      pour.by_strip[filled.strips.from + offset].push(Patch { net: filled.net, borders })
    }

    for item in layout.items_of(filled.net) {
      if layout.is_pad(item) and fitted[item].is_stranded { pour.stranded.push(item) }
    }
  }

  pour
}

// The borders that a net has in each of its strips.
fn outline_of(
  layout: Layout,
  strips: Strips,
  filled: Filled,
  fitted: [Spokes],
) -> List<List<Border>> {
  var drafts = parallel.filled_by(filled.strips.size(), offset => {
    Draft.new(scene_of(layout, filled, fitted, strips.rows(filled.strips.from + offset)))
  })

  keep_connected(edit drafts)
  var outline = List<List<Border>>()
  for draft in take drafts { outline.push(take draft.kept) }
  outline
}

// Makes a side of a patch's outline again.
pub fn side_of(layout: Layout, it: Source) -> Side {
  if it.role is :edge | :edge_margin { return layout.zones.side(it) }
  shape_of(layout, it.number, it.role).side(it.hand)
}

inline fn shape_of(layout: Layout, item: Item, role: Role) -> Shape {
  match role {
    :copper => layout.shape(item)
    :margin => layout.shape(item, layout.margin)
    :gap => layout.shape(item, layout.gap)
    :spokes(bar) => Shape.of_area(spokes.body(layout, item, bar))
    :edge | :edge_margin => panic("an edge isn't an item")
  }
}

// In the order of their first fills.
fn filled_nets(layout: Layout, strips: Strips) -> List<Filled> {
  var by_net = Map<Net, Filled>()
  for index, fill in layout.board.fills {
    edit filled = by_net.get_or_insert(fill.net, Filled { net: fill.net })
    filled.fills.push(u32(index))
    filled.strips = filled.strips.hull(strips.over(layout.zones.fills[index].area.rows))
  }

  // A track can connect a fill to a pad that's far outside it.
  for net, edit filled in by_net {
    var rows = no_span
    for item in layout.items_of(net) { rows = rows.hull(layout.shape(item).area().rows) }
    filled.strips = filled.strips.hull(strips.over(rows))
  }

  by_net.values()
}

// For each of the board's pads.
fn fit_spokes(layout: Layout, nets: [Filled]) -> List<Spokes> {
  var is_filled = List.filled(layout.board.nets.size, false)
  for filled in nets { is_filled[Int(filled.net)] = true }

  var fitted = List.filled(layout.board.pads.size, Spokes {})
  fitted.parallel_chunks(512, (first, edit chunk) => {
    var fitter = Fitter.new(layout)
    for index, edit it in chunk {
      pad = Item(first + index)
      if is_filled[Int(layout.net_of(pad))] { it = fitter.fit(pad) }
    }
  })

  fitted
}

// All that decides where a net has copper in some rows.
fn scene_of(layout: Layout, filled: Filled, fitted: [Spokes], rows: Span) -> Scene<Source> {
  var made = Scene<Source>.new(rows), near = List<Item>(), cleared = List<u32>()
  zones = layout.zones
  for fill in filled.fills {
    first = made.boundaries.size
    zones.add_to(edit made, zones.fills[fill], area_weight)
    var window = no_area
    for it in made.boundaries[first..] {
      window = window.hull(Area { columns: it.side.columns_in(it.side.rows), rows: it.side.rows })
    }

    zones.find_cleared(window, edit cleared)
    layout.find(window.grown(dots_in(max(layout.margin, layout.gap))), edit near)
  }

  (near, cleared) = (without_repeats(near), without_repeats(cleared))

  // This is enough unless most pads are the net's own, or the cleared areas have many corners.
  made.reserve(3 * near.size + 16 * cleared.size)
  for number in cleared {
    zones.add_to(edit made, zones.cleared[number], obstacle_weight)
  }

  for item in near {
    if layout.net_of(item) != filled.net {
      add_item(edit made, layout, item, :margin, obstacle_weight)
    } else if layout.is_pad(item) {
      add_item(edit made, layout, item, :gap, obstacle_weight)
      for bar in [fitted[item].level, fitted[item].upright] {
        if bar is some(laid) {
          add_item(edit made, layout, item, :spokes(laid), Depth { spokes: 1 })
        }
      }
    }
  }

  for item in layout.items_of(filled.net) {
    if layout.shape(item).area().rows.within(rows).is_empty() { continue }
    add_item(
      edit made,
      layout,
      item,
      :copper,
      if layout.is_pad(item) { Depth { pads: 1 } } else { Depth { tracks: 1 } },
    )
  }

  made
}

fn without_repeats(take numbers: List<u32>) -> List<u32> {
  numbers.sort_by_int(number => number)
  numbers.dedup()
  numbers
}

fn add_item(edit target: Scene<Source>, layout: Layout, item: Item, role: Role, weight: Depth) {
  target.add_shape(shape_of(layout, item, role), weight, hand => Source {
    number: item,
    role,
    hand,
  })
}

// A patch whose pieces haven't been joined to those of the strips above and below it. `in_doubt` is
// the borders of pieces that have no pad in this strip, but reach its top or bottom.
data Draft {
  kept: List<Border>,
  in_doubt: List<(Border, u32)>,
  has_pad: List<Bool>,
  first_row: List<PieceRun>,
  last_row: List<PieceRun>,
}

fn Draft.new(it: Scene<Source>) -> Draft {
  traced = sweep.pieces_of(it)
  var may_stay = copy traced.has_pad
  for run in traced.first_row { may_stay[run.piece] = true }
  for run in traced.last_row { may_stay[run.piece] = true }

  var kept = List<Border>(), in_doubt = List<(Border, u32)>()
  kept.reserve(traced.stretches.count(stretch => may_stay[stretch.piece]))
  for stretch in traced.stretches {
    border = Border.new(it.tag(stretch.boundary), stretch.rows(), it.rows.from)
    if traced.has_pad[stretch.piece] {
      kept.push(border)
    } else if may_stay[stretch.piece] {
      in_doubt.push((border, stretch.piece))
    }
  }

  Draft {
    kept,
    in_doubt,
    has_pad: take traced.has_pad,
    first_row: take traced.first_row,
    last_row: take traced.last_row,
  }
}

// Joins up one net's strips, and keeps each piece that leads to a pad.
fn keep_connected(edit drafts: [Draft]) {
  // All the pads are one set, whose root is 0 since that's its smallest number.
  var sets = UnionFind.new(), firsts: List<Int> = [1]
  for index, draft in drafts {
    first = firsts[index]
    firsts.push(first + draft.has_pad.size)
    for piece, has_pad in draft.has_pad {
      if has_pad { _ = sets.union(0, first + piece) }
    }

    if index == 0 { continue }
    var above = drafts[index - 1].last_row[..], below = draft.first_row[..]
    while above.first() is some(a) and below.first() is some(b) {
      if a.from < b.to and b.from < a.to {
        _ = sets.union(firsts[index - 1] + a.piece, first + b.piece)
      }

      if a.to < b.to { above = above[1..] } else { below = below[1..] }
    }
  }

  for index, edit draft in drafts {
    for (border, piece) in draft.in_doubt {
      if sets.find(firsts[index] + piece) == 0 { draft.kept.push(border) }
    }
  }
}
