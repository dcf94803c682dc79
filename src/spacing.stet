// Finds the pads and tracks that are nearer than the board's spacing to another net's, or to a
// mounting hole.
import parallel
import ./board { Board, Item }
import ./distance
import ./exact { Figure }
import ./grid { dots_in }
import ./holes { Holes }
import ./layout { Layout }
import ./shorts { NetPair, Short }

// `first` is the earlier item.
pub data NarrowGap { first: Item, second: Item }

// A wide spacing can give far more gaps than the board has items, so they're passed on in rounds.
const items_per_batch = 64
const batches_per_round = 32

// Passes them on a few at a time, in the order of their first items and then of their second. Two
// nets that have a short get none between them.
pub fn each_narrow_gap(layout: Layout, holes: Holes, shorts: [Short], found: fn([NarrowGap])) {
  if layout.board.spacing == 0 { return }
  var shorted = Set<NetPair>()
  for short in shorts { shorted.add(short.nets) }

  count = layout.board.copper_count()
  for start in 0..count by items_per_batch * batches_per_round {
    by_batch = parallel.filled_by(batches_per_round, batch => {
      from = start + batch * items_per_batch
      var gaps = List<NarrowGap>(), near = List<Item>()
      for first in from..min(from + items_per_batch, count) {
        find_too_near(layout, holes, shorted, Item(first), edit near)
        for second in near { gaps.push(NarrowGap { first: Item(first), second }) }
      }

      gaps
    })

    for gaps in by_batch { found(gaps) }
  }
}

// Sets `near` to the later items that are too near one, in order.
fn find_too_near(
  layout: Layout,
  holes: Holes,
  shorted: Set<NetPair>,
  item: Item,
  edit near: List<Item>,
) {
  (net, own, spacing) = (layout.board.net_of(item), figure_of(layout, item), layout.board.spacing)

  // The index goes by dots, and each shape can reach up to a dot past the center of its last one.
  around = layout.shape(item).area().grown(dots_in(layout.grid.fine(spacing)) + 1)
  near.clear()
  layout.find(around, edit near)
  holes.find_mounting(layout, around, edit near)
  near.retain(other => {
    if layout.board.is_hole(other) {
      return not exact.are_apart(own, figure_of(layout, other), spacing)
    }

    other_net = layout.board.net_of(other)
    other > item
      and other_net != net
      and not exact.are_apart(own, figure_of(layout, other), spacing)
      and not shorted.has((min(net, other_net), max(net, other_net)))
  })

  near.sort()
}

inline fn figure_of(layout: Layout, item: Item) -> Figure {
  match layout.board.drawn(item) {
    :pad(pad) => Figure.of_pad(pad)
    :track(track) => Figure.of_track(track)
    :hole(hole) => Figure.of_hole(hole)
  }
}

spec fn is_in(board: Board, item: Int, x: Int, y: Int, dpi: Int) -> Bool {
  if 0 <= item < board.pads.size { return distance.is_near_pad(x, y, board.pads[item], dpi, 0) }
  if board.holes.get(item - board.pads.size - board.tracks.size) is some(hole) {
    return distance.is_near_hole(x, y, hole, dpi, 0)
  }

  board.tracks.get(item - board.pads.size) is some(track)
    and distance.is_near_track(x, y, track, dpi, 0)
}

// If two items have places that are nearer than the spacing, they're never taken to be apart. The
// places are in the fine units of any `dpi`, however high, and the second is a step from the first.
pub proof fn no_gap_passes(
  layout: Layout,
  a: Item,
  b: Item,
  x: Int,
  y: Int,
  dx: Int,
  dy: Int,
  dpi: Int,
) {
  require dpi > 0, is_in(layout.board, a, x, y, dpi), is_in(layout.board, b, x + dx, y + dy, dpi)
  require distance.is_shorter(dx, dy, layout.board.spacing * 2 * dpi)
  claim not exact.are_apart(figure_of(layout, a), figure_of(layout, b), layout.board.spacing)

  // Each place is in its item's figure.
  item_is_held(layout, a, x, y, dpi)
  item_is_held(layout, b, x + dx, y + dy, dpi)
  exact.apart_is_enough(
    figure_of(layout, a),
    figure_of(layout, b),
    layout.board.spacing,
    x,
    y,
    dx,
    dy,
    dpi,
  )
}

proof fn item_is_held(layout: Layout, item: Item, x: Int, y: Int, dpi: Int) {
  require dpi > 0, is_in(layout.board, item, x, y, dpi)
  claim figure_of(layout, item).holds(x, y, dpi)

  match layout.board.drawn(item) {
    :pad(pad) => exact.pad_is_held(pad, x, y, dpi)
    :track(track) => exact.track_is_held(track, x, y, dpi)
    :hole(hole) => exact.hole_is_held(hole, x, y, dpi)
  }
}
