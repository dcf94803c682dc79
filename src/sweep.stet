// Finds the outline of what a scene covers, and which parts of it are connected.
//
// It goes down the rows with the sides in a list from left to right, but only stops where a side
// starts or ends, or two neighbors cross or come close. There it repairs a *window*: a few columns
// that no other side reaches into, in that row or the one above. So its time goes by the number of
// such places, and not by the number of rows.
import graph { UnionFind }
import ./agenda { Agenda }
import ./grid { Dot, Span }
import ./neighbors { Separation }
import ./scene { Boundary, Depth, Scene, left_end, right_end }
import ./side { column_of }

pub type Rule =
  | even_odd  // What has an odd `open` count.
  | open      // What `is_open`.

inline fn Rule.covers(self, depth: Depth) -> Bool {
  if self is :even_odd { depth.open & 1 == 1 } else { depth.is_open() }
}

// The rows `from..to` of a boundary, where it's on the outline. `facing` is 1 if what's covered is
// on its right, and -1 if that's on its left. Only `pieces_of` sets `piece`.
pub data Stretch { boundary: u32, from: i32, to: i32, facing: i32, piece: u32 }

pub inline fn Stretch.rows(self) -> Span { Span { from: @from, to: @to } }

// In each row, the covered dots are those with an odd number of stretches at or before them.
pub fn outline<T>(it: Scene<T>, rule: Rule) -> List<Stretch> {
  var sweep = Sweep.new(it.boundaries, it.rows, rule)
  sweep.find_outline()
  take sweep.stretches
}

// The dots `from..to` of some copper in one row, and the piece that they belong to.
pub data PieceRun { from: i32, to: i32, piece: u32 }

// A scene's copper, in pieces that are connected through the sides of dots.
pub data Traced {
  // The outline of what's open, with the piece that each stretch bounds.
  stretches: List<Stretch>,
  has_pad: List<Bool>,  // For each piece.
  first_row: List<PieceRun>,
  last_row: List<PieceRun>,
  located: List<u32>,  // The piece of each dot that was asked about.
}

// `to_locate` has to be dots of copper, from top to bottom.
pub fn pieces_of<T>(it: Scene<T>, to_locate: [Dot]) -> Traced {
  var sweep = Sweep.new(it.boundaries, it.rows, :open)
  sweep.find_pieces(to_locate)
  var traced = Traced {
    last_row: sweep.runs_in(it.rows.to - 1),
    first_row: take sweep.first_row,
    stretches: take sweep.stretches,
    has_pad: [],
    located: take sweep.located,
  }

  // A set's root is its smallest number, so the root is renumbered before the rest.
  var numbers = List<u32>()
  for piece in 0..sweep.piece_count {
    root = sweep.pieces.find(piece)
    numbers.push(if root == piece { u32(traced.has_pad.size) } else { numbers[root] })
    if root == piece { traced.has_pad.push(false) }
  }

  for piece in sweep.with_pads { traced.has_pad[numbers[piece]] = true }
  for edit stretch in traced.stretches { stretch.piece = numbers[stretch.piece] }
  for edit run in traced.first_row { run.piece = numbers[run.piece] }
  for edit run in traced.last_row { run.piece = numbers[run.piece] }
  for edit piece in traced.located { piece = numbers[piece] }
  traced
}

// A boundary's place in the sweep.
data Node {
  // These are the boundary's own, and save looking it up.
  weight: Depth,
  is_rising: Bool,
  least_column: i32,
  most_column: i32,
  end: i32,

  previous: u32 = left_end,  // Once it has ended, this still leads toward a listed node.
  next: u32 = right_end,
  is_listed: Bool = false,
  is_pinned: Bool = false,  // See `pin`.
  due: i32 = no_row,        // The next row where it ends or meets the next node.

  // What's on its right. Only copper has a piece.
  depth: Depth = Depth {},
  is_covered: Bool = false,
  is_copper: Bool = false,
  piece: u32 = 0,

  // The stretch that it's on. `facing` is 0 if it isn't on the outline.
  facing: i32 = 0,
  facing_since: i32 = 0,
  faced_piece: u32 = 0,

  // Its columns in one row and the row above. If it only has one of those rows, both are for that.
  measured_row: i32 = no_row,
  column: i32 = 0,
  column_above: i32 = 0,
  position: F64 = 0.0,
}

const no_row: i32 = -1

inline fn Node.new(it: Boundary) -> Node {
  Node {
    weight: it.weight,
    is_rising: it.is_rising(),
    least_column: i32(it.side.columns.from),
    most_column: i32(it.side.columns.to - 1),
    end: i32(it.side.rows.to),
  }
}

inline fn Node.low(self) -> i32 { min(@column, @column_above) }

inline fn Node.high(self) -> i32 { max(@column, @column_above) }

inline fn Node.stretch(self, boundary: u32, to: i32) -> Stretch {
  Stretch { boundary, from: @facing_since, to, facing: @facing, piece: @faced_piece }
}

// Something that's due in the current row. Its window has to hold the columns `low..=high`.
data Event { low: i32, high: i32, node: u32, is_start: Bool }

// A node in the current row. Shapes that meet exactly are put in the order where they overlap,
// which leaves no outline between them.
data Placed { position: F64, is_falling: Bool, node: u32 }

// The nodes between `left` and `right` are in the columns `low..=high`, and no others are.
data Window {
  left: u32 = left_end,
  right: u32 = right_end,
  low: i32 = 0,
  high: i32 = 0,
  placed: List<Placed> = [],

  // These reach one column past each end of the window, which is outside it in both rows.
  runs_above: List<PieceRun> = [],
}

type Sweep {
  boundaries: [Boundary],
  rows: Span,
  rule: Rule,
  nodes: List<Node>,
  agenda: Agenda,
  landmarks: Landmarks,
  stretches: List<Stretch> = [],

  // Pieces are numbered as they begin, and joined into sets where they meet.
  piece_count: u32 = 0,
  pieces: UnionFind = UnionFind.new(),
  with_pads: List<u32> = [],
  first_row: List<PieceRun> = [],
  located: List<u32> = [],

  // The current row's events from left to right, and how many of them have been dealt with.
  row: i32 = 0,
  events: List<Event> = [],
  events_done: Size = 0,
}

simd fn Sweep.new(boundaries: [Boundary], rows: Span, rule: Rule) -> Sweep {
  var nodes = boundaries.map(it => Node.new(it)), agenda = Agenda.new(rows)
  nodes[left_end].is_listed = true
  nodes[right_end].is_listed = true
  for index in 2..boundaries.size { agenda.add(boundaries[index].side.rows.from, u32(index)) }
  Sweep { boundaries, rows, rule, nodes, agenda, landmarks: Landmarks.new(nodes[2..]) }
}

// Each of these has its own copy of the code, in which `finds_pieces` is a constant.
simd fn Sweep.find_outline(edit self) { @run([], finds_pieces: false) }

simd fn Sweep.find_pieces(edit self, to_locate: [Dot]) { @run(to_locate, finds_pieces: true) }

inline fn Sweep.run(edit self, to_locate: [Dot], finds_pieces: Bool) {
  var window = Window {}
  while @agenda.next_row() is some(row) {
    if finds_pieces { @locate_above(row, to_locate) }
    @start_row(i32(row))
    while @events_done < @events.size {
      @open_window(edit window, finds_pieces)
      @repair(edit window, finds_pieces)
    }

    if finds_pieces and row == @rows.from { @first_row = @runs_in(row) }
  }

  if finds_pieces { @locate_above(@rows.to, to_locate) }
  var node = @nodes[left_end].next
  while node != right_end {
    if @nodes[node].facing != 0 { @stretches.push(@nodes[node].stretch(node, i32(@rows.to))) }
    node = @nodes[node].next
  }
}

inline fn Sweep.start_row(edit self, row: i32) {
  @row = row
  @events.clear()
  @events_done = 0
  while @agenda.take_from(row) is some(node) {
    is_start = @boundaries[node].side.rows.from == row

    // The agenda still has the rows that a node was due in before its neighbor changed.
    if not is_start and @nodes[node].due != row { continue }
    @measure(node)
    edit it = @nodes[node]
    it.due = no_row
    var event = Event { low: it.low(), high: it.column_above, node, is_start }
    next = copy it.next
    if not is_start and @starts_by(next, event.low) { event.low = @nodes[next].low() }
    @events.push(event)
  }

  @events.sort_by(event => event.low)
}

inline fn Sweep.measure(edit self, node: u32) {
  edit measured = @nodes[node]
  if measured.measured_row == @row { return }
  it = @boundaries[node].side
  measured.measured_row = @row
  measured.position = it.position(min(@row, it.rows.to - 1))
  measured.column = column_of(measured.position)
  measured.column_above = if it.rows.from < @row < it.rows.to {
    it.column(@row - 1)
  } else {
    measured.column
  }
}

// Whether the node is at or before a column in this row or the one above. If so, it's measured.
inline fn Sweep.starts_by(edit self, node: u32, column: i32) -> Bool {
  if @nodes[node].least_column > column { return false }
  @measure(node)
  @nodes[node].low() <= column
}

// Whether the node is at or past a column in this row or the one above. If so, it's measured.
inline fn Sweep.reaches(edit self, node: u32, column: i32) -> Bool {
  if @nodes[node].most_column < column { return false }
  @measure(node)
  @nodes[node].high() >= column
}

// Finds the next event's window, takes the other events that are in it, and retires the nodes there
// that have ended.
inline fn Sweep.open_window(edit self, edit window: Window, finds_pieces: Bool) {
  first = @events[@events_done]
  var low = first.low, high = first.low
  var left = if first.is_start { @node_near(low) } else { @nodes[first.node].previous }
  while @reaches(left, low) {
    low = min(low, @nodes[left].low())
    left = @nodes[left].previous
  }

  window.placed.clear()
  window.runs_above.clear()
  var last = left, last_column = low - 1, right = @nodes[left].next, change = Depth {}
  loop {
    if @events.get(@events_done) is some(event) and event.low <= high {
      @events_done += 1
      high = max(high, event.high)
      if event.is_start {
        window.place(event.node, @nodes[event.node])
        change = change.plus(@nodes[event.node].weight)
      }
    } else if @starts_by(right, high) {
      if finds_pieces {
        window.add_run(@nodes[last], last_column, @nodes[right].column_above)
      }

      edit it = @nodes[right]
      high = max(high, it.high())
      if it.end > @row {
        window.place(right, it)
      } else {
        change = change.minus(it.weight)
        (it.is_listed, it.previous) = (false, left)
        if it.facing != 0 { @stretches.push(it.stretch(right, @row)) }
      }

      (last, last_column, right) = (right, it.column_above, it.next)
    } else if change.is_zero() {
      break
    } else {
      // A level edge has begun, so the window goes on to its other end.
      event = @events.get(@events_done) else panic("a scene's weights add up to nothing")
      high = if @starts_by(right, event.low) { @nodes[right].low() } else { event.low }
    }
  }

  if finds_pieces { window.add_run(@nodes[last], last_column, high + 1) }
  (window.left, window.right, window.low, window.high) = (left, right, low, high)
}

inline fn Window.place(edit self, node: u32, it: Node) {
  @placed.push(Placed { position: it.position, is_falling: not it.is_rising, node })
}

inline fn Window.add_run(edit self, after: Node, from: i32, to: i32) {
  if after.is_copper & (from < to) { @runs_above.push(PieceRun { from, to, piece: after.piece }) }
}

// A listed node that's only followed by nodes at or past the column.
inline fn Sweep.node_near(edit self, column: i32) -> u32 {
  var node = @landmarks.near(column)
  while not @nodes[node].is_listed { node = @nodes[node].previous }
  while @starts_by(@nodes[node].next, column - 1) { node = @nodes[node].next }
  node
}

// Lists the window's nodes as they are in this row.
inline fn Sweep.repair(edit self, edit window: Window, finds_pieces: Bool) {
  window.placed.sort_by(it => (it.position, it.is_falling))
  var previous = window.left
  var depth = @nodes[previous].depth
  var column = window.low - 1
  var has_tie = false
  var walk = Walk {}
  for placed in window.placed {
    next_column = @nodes[placed.node].column
    if finds_pieces {
      @connect(previous, column, next_column, window.runs_above, edit walk)
    }

    @nodes[previous].next = placed.node
    edit it = @nodes[placed.node]
    depth = depth.plus(it.weight)
    (it.previous, it.is_listed, it.is_pinned, it.depth) = (previous, true, false, depth)
    (it.is_covered, it.is_copper) = (@rule.covers(depth), depth.is_copper())
    @landmarks.put(next_column, placed.node)
    has_tie = has_tie | (next_column == column)
    (previous, column) = (placed.node, next_column)
  }

  @nodes[previous].next = window.right
  @nodes[window.right].previous = previous
  if finds_pieces {
    @connect(previous, column, window.high + 1, window.runs_above, edit walk)
    if has_tie { @pin(window.placed) }
  }

  var node = window.left
  loop {
    next = @nodes[node].next
    @schedule(node, next, finds_pieces)
    if next == window.right { return }
    @face(node, next, finds_pieces)
    node = next
  }
}

// Starts a new stretch if a node's part in the outline has changed.
inline fn Sweep.face(edit self, previous: u32, node: u32, finds_pieces: Bool) {
  (was_covered, left_piece) = (copy @nodes[previous].is_covered, copy @nodes[previous].piece)
  edit it = @nodes[node]
  facing = i32(it.is_covered) - i32(was_covered)
  piece = if facing > 0 { it.piece } else { left_piece }
  if facing == it.facing {
    if not finds_pieces or facing == 0 or piece == it.faced_piece { return }
    if @pieces.find(piece) == @pieces.find(it.faced_piece) { return }
  }

  if it.facing != 0 { @stretches.push(it.stretch(node, @row)) }
  (it.facing, it.facing_since, it.faced_piece) = (facing, @row, piece)
}

// Puts a node on the agenda for the row where it ends or meets the next one.
inline fn Sweep.schedule(edit self, node: u32, next: u32, finds_pieces: Bool) {
  (left, right) = (@nodes[node], @nodes[next])

  // Between two runs of copper, and within each, there's always a rising side next to a falling
  // one. While all such pairs stay apart, every run touches itself in the next row, and no other.
  must_be_apart =
    finds_pieces & ((left.is_rising != right.is_rising) | left.is_pinned | right.is_pinned)
  separation: Separation = if must_be_apart { :apart } else { :in_order }
  breach = if left.most_column < right.least_column {
    none
  } else if next == node + 1 and @boundaries[node].has_partner {
    neighbors.first_breach_within(@boundaries[node].side, @boundaries[next].side, separation, @row)
  } else {
    neighbors.first_breach(@boundaries[node].side, @boundaries[next].side, separation, @row)
  }

  due = i32(breach else left.end)
  if due == left.due { return }
  @nodes[node].due = due
  if due < @rows.to { @agenda.add(due, node) }
}

// Opposed upright sides in one column, as where two fills abut, count as apart since neither moves.
// But there's no dot between them, so every other side has to stay apart from them too.
inline fn Sweep.pin(edit self, placed: [Placed]) {
  var from = 0
  while from < placed.size {
    var to = from + 1, is_opposed = false
    while to < placed.size and @are_upright_together(placed[from].node, placed[to].node) {
      is_opposed = is_opposed or placed[to].is_falling != placed[from].is_falling
      to += 1
    }

    if is_opposed {
      for it in placed[from..to] { @nodes[it.node].is_pinned = true }
    }

    from = to
  }
}

inline fn Sweep.are_upright_together(self, a: u32, b: u32) -> Bool {
  @nodes[a].column == @nodes[b].column
    and @boundaries[a].side.is_upright_in(@row)
    and @boundaries[b].side.is_upright_in(@row)
}

// How far `connect` has got across a window: the first run above that's still ahead, and the piece
// of the dot that it has just passed.
data Walk { first_above: Size = 0, beside: u32? = none }

// Gives any copper in the columns after a node the piece that it touches, or else a new one.
inline fn Sweep.connect(
  edit self,
  node: u32,
  from: i32,
  to: i32,
  above: [PieceRun],
  edit walk: Walk,
) {
  edit it = @nodes[node]
  if not it.is_copper {
    if from < to { walk.beside = none }
    return
  }

  if from < to {
    while above.get(walk.first_above) is some(run) and run.from < to {
      if run.to > from {
        if walk.beside is some(piece) and piece != run.piece { _ = @pieces.union(piece, run.piece) }
        walk.beside = run.piece
      }

      if run.to > to { break }
      walk.first_above += 1
    }
  }

  it.piece = walk.beside else replace(edit @piece_count, @piece_count + 1)
  walk.beside = it.piece
  if it.depth.pads > 0 and from < to { @with_pads.push(it.piece) }
}

// The copper in a row, if no later row has been repaired.
fn Sweep.runs_in(self, row: Int) -> List<PieceRun> {
  var runs = List<PieceRun>(), node = left_end
  while node != right_end {
    it = @nodes[node]
    if it.is_copper {
      (from, to) = (@boundaries[node].side.column(row), @boundaries[it.next].side.column(row))
      if from < to { runs.push(PieceRun { from, to, piece: it.piece }) }
    }

    node = it.next
  }

  runs
}

// Finds the pieces of the dots that the sweep would otherwise leave behind by going on to a row.
inline fn Sweep.locate_above(edit self, row: Int, to_locate: [Dot]) {
  while to_locate.get(@located.size) is some(next) and next.y < row {
    @located.push(@piece_at(next))
  }
}

// A dot's piece, if no later row has been repaired.
fn Sweep.piece_at(self, it: Dot) -> u32 {
  var node = @landmarks.near(it.x)
  while not @nodes[node].is_listed or not @is_before(node, it) { node = @nodes[node].previous }
  while @is_before(@nodes[node].next, it) { node = @nodes[node].next }
  if not @nodes[node].is_copper { panic("only copper has a piece") }
  @nodes[node].piece
}

inline fn Sweep.is_before(self, node: u32, it: Dot) -> Bool {
  @boundaries[node].side.column(it.y) <= it.x
}

// For each few columns, the node that was last seen there, which is where a search of the list
// starts.
type Landmarks { first_column: Int, shift: Int, nodes: List<u32> } where 0 <= shift < 64

fn Landmarks.new(nodes: [Node]) -> Landmarks {
  var columns = grid.no_span
  for it in nodes {
    columns = columns.hull(Span { from: it.least_column, to: it.most_column + 1 })
  }

  shift = (columns.size() / (nodes.size / 2 + 1)).bit_width()
  Landmarks {
    first_column: columns.from,
    shift,
    nodes: List.filled((columns.size() >> shift) + 1, left_end),
  }
}

inline fn Landmarks.put(edit self, column: Int, node: u32) {
  @nodes[(column - @first_column) >> @shift] = node
}

inline fn Landmarks.near(self, column: Int) -> u32 {
  var index = (column - @first_column) >> @shift
  while index > 0 and @nodes[index] == left_end { index -= 1 }
  @nodes[index]
}
