// Finds the nets that are in several parts. Two pads are in one part if their net's dots lead from
// one to the other, each sharing a side with the next.
//
// What sticks out of the film needn't be cut off first. A shape's core is on the board, so for each
// dot that it has off the film, it also has the nearest one that's on it. No hole reaches
// those, since holes stay two dots inside the board.
import graph { UnionFind }
import parallel
import ./board { Item, Net }
import ./grid { Span, no_span }
import ./holes { Holes }
import ./layout { Layout }
import ./shape { Shape }
import ./side { Side }

// The first pad of a part, and the first pad of its net, which is in another part.
pub data Break { pad: Item, first: Item }

// `parts` has a number for each of a net's pads, which is the same for those that are joined.
pub fn breaks_among(pads: [Item], parts: [Size]) -> List<Break> {
  require pads.size <= parts.size
  claim result
    == range_list(0, pads.size)
      .filter(index => index > 0 and not parts[..index].has(parts[index]))
      .map(index => Break { pad: pads[index], first: pads[0] })

  var breaks = List<Break>(), seen = Set<Size>()
  for index, pad in pads {
    invariant every number: Size { seen.has(number) == parts[..index].has(number) }

    if seen.add(parts[index]) and index > 0 { breaks.push(Break { pad, first: pads[0] }) }
  }

  breaks
}

// The breaks in the nets that have only pads and tracks, which no hole can part. src/pour sweeps
// the others, and finds theirs.
pub fn unswept_breaks(layout: Layout, holes: Holes) -> List<Break> {
  filled = Set.of(layout.board.filled_nets())
  parallel.fold(
    layout.board.nets.size,
    256,
    List<Break>(),
    (edit found, number) => {
      pads = layout.pads_of(Net(number))
      if pads.size < 2 or filled.has(Net(number)) or holes.cuts.has(Net(number)) { return }
      found.append(breaks_among(pads, drawn_parts(layout, Net(number))))
    },
    (edit found, take more) => found.append(more),
  )
}

// The part of each of a net's pads. A pad or a track is at least two dots across, so it's in one
// piece, and it's enough to know which of them touch.
fn drawn_parts(layout: Layout, net: Net) -> List<Size> {
  items = layout.items_of(net)
  var joined = UnionFind.new(), near = List<Item>()
  for index, item in items {
    own = layout.shape(item)
    near.clear()
    layout.find(own.area().grown(1), edit near)
    for other in near {
      if other >= item or layout.board.net_of(other) != net { continue }
      earlier = items.partition_point(it => it < other)
      if joined.find(earlier) != joined.find(index) and touch(own, layout.shape(other)) {
        _ = joined.union(earlier, index)
      }
    }
  }

  List.filled_by(layout.pads_of(net).size, index => joined.find(index))
}

// Whether two shapes have a dot in common, or dots that share a side.
fn touch(a: Shape, b: Shape) -> Bool {
  not a.is_clear_of(b)
    and touch_in(Sides.new(a), Sides.new(b), a.area().rows.within(b.area().rows.grown(1)))
}

// The same, for the dots that `a` has in some of its rows.
fn touch_in(a: Sides, b: Sides, rows: Span) -> Bool {
  if rows.is_empty() { return false }

  // Most shapes that touch do so in the first row that's tried.
  y = rows.from + rows.size() / 2
  own = a.run_in(y)
  if meet(own, b.run_in(y - 1)) or meet(own, b.run_in(y + 1)) { return true }
  if not own.is_empty() and meet(own.grown(1), b.run_in(y)) { return true }

  meet(a.columns_in(rows).grown(1), b.columns_in(rows.grown(1)))
    and (touch_in(a, b, Span { ..rows, to: y }) or touch_in(a, b, Span { ..rows, from: y + 1 }))
}

inline fn meet(a: Span, b: Span) -> Bool { not a.within(b).is_empty() }

data Sides { left: Side, right: Side }

fn Sides.new(it: Shape) -> Sides { Sides { left: it.side(:left), right: it.side(:right) } }

// Its dots in a row.
fn Sides.run_in(self, y: Int) -> Span {
  if not @left.rows.from <= y < @left.rows.to { return no_span }
  Span { from: @left.column(y), to: @right.column(y) }
}

// A span that holds its dots in some rows, of which it has to reach one.
fn Sides.columns_in(self, rows: Span) -> Span {
  own_rows = rows.within(@left.rows)
  Span { from: @left.columns_in(own_rows).from, to: @right.columns_in(own_rows).to - 1 }
}
