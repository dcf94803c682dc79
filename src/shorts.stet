// Finds where the pads and tracks of different nets touch. Fills keep their distance, so they
// can't.
//
// Two dots touch if they're the same, or share a side or a corner. In each case they have a corner
// in common, so this works with corners. Corner (x, y) is at the top left of dot (x, y).
import parallel
import ./board { Net, Point }
import ./grid { Area, Run, Span }
import ./layout { Item, Layout }
import ./pieces { Pieces }
import ./shape { Shape }
import ./side { Side }

// One connected place where two nets touch, and a point near its middle.
pub data Short { nets: NetPair, at: Point }

// The net that the board names first comes first.
pub type NetPair = (Net, Net)

const batch_count = 64

// They're in order from top to bottom, and then from left to right.
pub fn find(layout: Layout) -> List<Short> {
  net_count = layout.board.nets.size
  var shorts = parallel
    .filled_by(min(batch_count, net_count), batch => {
      var found = List<Short>(), near = List<Item>()
      size = net_count.ceil_div(batch_count)
      for net in batch * size..min((batch + 1) * size, net_count) {
        add_shorts(layout, Net(net), edit near, edit found)
      }

      found
    })
    .flatten()

  shorts.sort_by(short => (short.at.y, short.at.x, short.nets))
  shorts
}

// Adds the places where a net touches later ones. `near` is scratch space.
fn add_shorts(layout: Layout, net: Net, edit near: List<Item>, edit found: List<Short>) {
  var contacts = Map<Net, Contact>()
  for item in layout.items_of(net) {
    own = layout.shape(item)
    near.clear()
    layout.find(own.area().grown(1), edit near)
    for other in near {
      if layout.net_of(other) <= net or own.is_clear_of(layout.shape(other)) { continue }
      (a, b) = (Sides.new(own, layout.film), Sides.new(layout.shape(other), layout.film))
      edit contact = contacts.get_or_insert(layout.net_of(other), Contact {})
      contact.add(a, b, a.corner_rows().within(b.corner_rows()).within(layout.film.rows))

      // Shapes that are piled up share the same corners many times over.
      if contact.runs.size > 2 * contact.merged_size + 4096 { contact.merge() }
    }
  }

  for other, edit contact in contacts {
    contact.merge()
    for middle in Pieces.new(contact.runs, :sides_or_corners).middles() {
      run = contact.runs[middle]
      (x, y) = (layout.grid.length_of((run.from + run.to - 1) / 2), layout.grid.length_of(run.y))
      found.push(Short { nets: (net, other), at: Point { x, y } })
    }
  }
}

// What's on the film of a pad or a track.
data Sides { left: Side, right: Side, rows: Span, width: i32 }

fn Sides.new(it: Shape, film: Area) -> Sides {
  left = it.side(:left)
  Sides {
    left,
    right: it.side(:right),
    rows: left.rows.within(film.rows),
    width: i32(film.columns.to),
  }
}

inline fn Sides.corner_rows(self) -> Span { Span { from: @rows.from, to: @rows.to + 1 } }

// Its rows of dots that have corners in some rows.
inline fn Sides.rows_at(self, corner_rows: Span) -> Span {
  @rows.within(Span { from: corner_rows.from - 1, to: corner_rows.to })
}

// A span that holds its corners in some rows.
fn Sides.corner_columns(self, corner_rows: Span) -> Span {
  rows = @rows_at(corner_rows)
  Span { from: @left.columns_in(rows).from, to: @right.columns_in(rows).to }
}

// Rows are compared this many at a time.
const block_height = 64

// The columns `from[k]..to[k]`, for each of a block's rows and the one above.
data Block { from: [i32; block_height + 1], to: [i32; block_height + 1] }

// Its dots in the rows that have corners in some rows. A row with no dots is given the span that
// adds nothing to a hull.
inline fn Sides.block(self, corner_rows: Span) -> Block {
  var block = Block { from: [0; block_height + 1], to: [0; block_height + 1] }
  rows = @rows_at(corner_rows)
  start = rows.from - (corner_rows.from - 1)
  @left.list_columns(rows.from, @width, edit block.from[start..start + rows.size()])
  @right.list_columns(rows.from, @width, edit block.to[start..start + rows.size()])
  for k in 0..=block_height {
    is_empty = block.from[k] >= block.to[k]
    block.from[k] = if is_empty { i32.max_value() } else { block.from[k] }
    block.to[k] = if is_empty { -1 } else { block.to[k] }
  }

  block
}

// The corners that two nets share. The first `merged_size` runs are in order, and don't touch.
type Contact { runs: List<Run> = [], merged_size: Size = 0 }

// Adds the corners that two shapes share in some rows.
simd fn Contact.add(edit self, a: Sides, b: Sides, rows: Span) {
  if rows.is_empty() or a.corner_columns(rows).within(b.corner_columns(rows)).is_empty() { return }
  if rows.size() > block_height {
    middle = rows.from + (rows.size() / 2).round_up(block_height)
    @add(a, b, Span { from: rows.from, to: middle })
    @add(a, b, Span { from: middle, to: rows.to })
    return
  }

  // A shape's spans in neighboring rows overlap, so their hull adds nothing.
  (first, second) = (a.block(rows), b.block(rows))
  for k in 0..rows.size() {
    from = max(min(first.from[k], first.from[k + 1]), min(second.from[k], second.from[k + 1]))
    last = min(max(first.to[k], first.to[k + 1]), max(second.to[k], second.to[k + 1]))
    if from <= last { @runs.push(Run.new(rows.from + k, from, last + 1)) }
  }
}

// Sorts the runs, and joins those that overlap or touch.
fn Contact.merge(edit self) {
  @runs.sort_by(run => Int(run.y) * (1 << 32) + run.from)
  var size = 0
  for index in 0..@runs.size {
    run = @runs[index]
    if size > 0 and @runs[size - 1].y == run.y and run.from <= @runs[size - 1].to {
      @runs[size - 1].to = max(@runs[size - 1].to, run.to)
    } else {
      @runs[size] = run
      size += 1
    }
  }

  @runs.truncate(size)
  @merged_size = size
}
