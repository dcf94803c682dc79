// Finds the outline of what a scene covers, and which parts of it are connected.
//
// It goes down the rows with the sides in a list from left to right, but only stops where a side
// starts or ends, or two neighbors cross or come close. There it repairs a *window*: a few columns
// that no other side reaches into, in that row or the one above. So its time goes by the number of
// such places, and not by the number of rows.
import graph { UnionFind }
import ./agenda { Agenda }
import ./grid { Span }
import ./neighbors { Spacing }
import ./scene { Boundary, Depth, Scene, left_end, right_end }
import ./side { column_of }

pub type Rule =
  | even_odd  // What has an odd `open` count.
  | poured    // What `is_poured`.

inline fn Rule.covers(self, depth: Depth) -> Bool {
  if self is :even_odd { depth.open & 1 == 1 } else { depth.is_poured() }
}

// The rows `from..to` of a boundary, where it's on the outline. `facing` is 1 if what's covered is
// on its right, and -1 if that's on its left. Only `pieces_of` sets `piece`.
pub data Stretch { boundary: u32, from: i32, to: i32, facing: i32, piece: u32 }

pub inline fn Stretch.rows(self) -> Span { Span { from: @from, to: @to } }

// In each row, the covered dots are those with an odd number of stretches at or before them.
pub fn outline<T>(it: Scene<T>, rule: Rule) -> List<Stretch> {
  var sweep = Sweep.new(it.boundaries, it.rows, rule, finds_pieces: false)
  sweep.run()
  take sweep.stretches
}

// Some dots of copper in one row, and the piece that they belong to.
pub data PieceRun { columns: Span, piece: u32 }

// A scene's copper, in pieces that are connected through the sides of dots.
pub data Traced {
  // The outline of what's poured, with the piece that each stretch bounds.
  stretches: List<Stretch>,
  has_pad: List<Bool>,  // For each piece.
  first_row: List<PieceRun>,
  last_row: List<PieceRun>,
}

pub fn pieces_of<T>(it: Scene<T>) -> Traced {
  var sweep = Sweep.new(it.boundaries, it.rows, :poured, finds_pieces: true)
  sweep.run()
  var traced = Traced {
    last_row: sweep.runs_in(it.rows.to - 1),
    first_row: take sweep.first_row,
    stretches: take sweep.stretches,
    has_pad: [],
  }

  // A set's root is its smallest number, so the root is renumbered before the rest.
  var numbers = List<u32>()
  for piece in 0..sweep.piece_count {
    root = sweep.pieces.find(piece)
    numbers.push(if root == piece { u32(traced.has_pad.size) } else { numbers[root] })
    if root == piece { traced.has_pad.push(false) }
  }

  for piece in sweep.with_pads { traced.has_pad[numbers[piece]] = true }
  for edit stretch in traced.stretches { stretch.piece = numbers[stretch.piece] }
  for edit run in traced.first_row { run.piece = numbers[run.piece] }
  for edit run in traced.last_row { run.piece = numbers[run.piece] }
  traced
}

// A boundary's place in the sweep.
data Node {
  previous: u32 = left_end,  // Once it has ended, this still leads toward a listed node.
  next: u32 = right_end,
  is_listed: Bool = false,
  due: i32 = no_row,        // The next row where it ends or meets the next node.
  depth: Depth = Depth {},  // On its right.
  facing: i32 = 0,          // As in a Stretch, or 0 if it isn't on the outline.
  facing_since: i32 = 0,
  faced_piece: u32 = 0,
  piece: u32 = 0,           // On its right, if that's copper.
  is_pinned: Bool = false,  // See `pin`.

  // Its columns in one row and the row above. If it only has one of those rows, both are for that.
  measured_row: i32 = no_row,
  column: i32 = 0,
  column_above: i32 = 0,
  position: F64 = 0.0,
}

const no_row: i32 = -1

inline fn Node.low(self) -> Int { min(@column, @column_above) }

inline fn Node.high(self) -> Int { max(@column, @column_above) }

// Something that's due in the current row. Its window has to hold the columns `low..=high`.
data Event { low: Int, high: Int, node: u32, is_start: Bool }

type Sweep {
  boundaries: [Boundary],
  rows: Span,
  rule: Rule,
  nodes: List<Node>,
  agenda: Agenda,
  landmarks: Landmarks,
  stretches: List<Stretch> = [],

  // Pieces are numbered as they begin, and joined into sets where they meet.
  finds_pieces: Bool,
  piece_count: Size = 0,
  pieces: UnionFind = UnionFind.new(),
  with_pads: List<u32> = [],
  first_row: List<PieceRun> = [],

  // The current row's events from left to right, and how many of them have been dealt with.
  row: Int = 0,
  events: List<Event> = [],
  events_done: Size = 0,
}

fn Sweep.new(boundaries: [Boundary], rows: Span, rule: Rule, finds_pieces: Bool) -> Sweep {
  var nodes = List.filled(boundaries.size, Node {}), agenda = Agenda.new(rows)
  nodes[left_end].is_listed = true
  nodes[right_end].is_listed = true
  for index in 2..boundaries.size { agenda.add(boundaries[index].side.rows.from, u32(index)) }
  Sweep {
    boundaries,
    rows,
    rule,
    finds_pieces,
    nodes,
    agenda,
    landmarks: Landmarks.new(boundaries[2..]),
  }
}

simd fn Sweep.run(edit self) {
  var due = List<u32>(), window = Window {}
  while @agenda.take_row(edit due) is some(row) {
    @start_row(row, due)
    while @events_done < @events.size {
      @open_window(edit window)
      @repair(edit window)
    }

    if @finds_pieces and row == @rows.from { @first_row = @runs_in(row) }
  }

  var node = @nodes[left_end].next
  while node != right_end {
    @end_stretch(node, @rows.to)
    node = @nodes[node].next
  }
}

inline fn Sweep.start_row(edit self, row: Int, due: [u32]) {
  @row = row
  @events.clear()
  @events_done = 0
  for node in due {
    is_start = @boundaries[node].side.rows.from == row

    // The agenda still has the rows that a node was due in before its neighbor changed.
    if not is_start and @nodes[node].due != row { continue }
    @nodes[node].due = no_row
    @measure(node)
    var low = @nodes[node].low()
    if not is_start and @starts_by(@nodes[node].next, low) { low = @nodes[@nodes[node].next].low() }
    @events.push(Event { low, high: @nodes[node].column_above, node, is_start })
  }

  @events.sort_by(event => event.low)
}

inline fn Sweep.measure(edit self, node: u32) {
  edit measured = @nodes[node]
  if measured.measured_row == @row { return }
  it = @boundaries[node].side
  measured.measured_row = i32(@row)
  measured.position = it.position(min(@row, it.rows.to - 1))
  measured.column = i32(column_of(measured.position))
  measured.column_above = i32(it.column(max(@row - 1, it.rows.from)))
}

// Whether the node is at or before a column in this row or the one above. If so, it's measured.
inline fn Sweep.starts_by(edit self, node: u32, column: Int) -> Bool {
  if @boundaries[node].side.columns.from > column { return false }
  @measure(node)
  @nodes[node].low() <= column
}

// Whether the node is at or past a column in this row or the one above. If so, it's measured.
inline fn Sweep.reaches(edit self, node: u32, column: Int) -> Bool {
  if @boundaries[node].side.columns.to <= column { return false }
  @measure(node)
  @nodes[node].high() >= column
}

// The nodes between `left` and `right` are in the columns `low..=high`, and no others are.
data Window {
  left: u32 = left_end,
  right: u32 = right_end,
  low: Int = 0,
  high: Int = 0,
  above: List<u32> = [],  // Its nodes in the row above.
  here: List<u32> = [],   // Its nodes in this row.
  runs_above: List<PieceRun> = [],
}

// Finds the next event's window, and takes the other events that are in it.
inline fn Sweep.open_window(edit self, edit window: Window) {
  first = @events[@events_done]
  var low = first.low, high = first.low
  var left = if first.is_start { @node_near(low) } else { @nodes[first.node].previous }
  while @reaches(left, low) {
    low = min(low, @nodes[left].low())
    left = @nodes[left].previous
  }

  window.above.clear()
  window.here.clear()
  var right = @nodes[left].next, change = Depth {}
  loop {
    if @events.get(@events_done) is some(event) and event.low <= high {
      @events_done += 1
      high = max(high, event.high)
      if event.is_start {
        window.here.push(event.node)
        change = change.plus(@boundaries[event.node].weight)
      }
    } else if @starts_by(right, high) {
      high = max(high, @nodes[right].high())
      window.above.push(right)
      if @boundaries[right].side.rows.to > @row {
        window.here.push(right)
      } else {
        change = change.plus(@boundaries[right].weight.times(-1))
      }

      right = @nodes[right].next
    } else if change == (Depth {}) {
      (window.left, window.right, window.low, window.high) = (left, right, low, high)
      return
    } else {
      // A level edge has begun, so the window goes on to its other end.
      event = @events.get(@events_done) else panic("a scene's weights add up to nothing")
      high = if @starts_by(right, event.low) { @nodes[right].low() } else { event.low }
    }
  }
}

// A listed node that's only followed by nodes at or past the column.
inline fn Sweep.node_near(edit self, column: Int) -> u32 {
  var node = @landmarks.near(column)
  while not @nodes[node].is_listed { node = @nodes[node].previous }
  while @starts_by(@nodes[node].next, column - 1) { node = @nodes[node].next }
  node
}

// Lists the window's nodes as they are in this row.
inline fn Sweep.repair(edit self, edit window: Window) {
  if @finds_pieces { @note_runs_above(edit window) }
  for node in window.above {
    if @boundaries[node].side.rows.to > @row { continue }
    @end_stretch(node, @row)
    @nodes[node].is_listed = false
    @nodes[node].previous = window.left
  }

  // Shapes that meet exactly are taken to overlap, which leaves no outline between them.
  window.here.sort_by(node => (@nodes[node].position, not @boundaries[node].is_rising()))
  var previous = window.left
  for node in window.here {
    @link(previous, node)
    @nodes[node].is_listed = true
    @nodes[node].depth = @nodes[previous].depth.plus(@boundaries[node].weight)
    @landmarks.put(@nodes[node].column, node)
    previous = node
  }

  @link(previous, window.right)
  if @finds_pieces {
    @connect(window)
    @pin(window.here)
  }

  @schedule(window.left)
  for node in window.here {
    @face(node)
    @schedule(node)
  }
}

inline fn Sweep.link(edit self, left: u32, right: u32) {
  @nodes[left].next = right
  @nodes[right].previous = left
}

// Starts a new stretch if the node's part in the outline has changed.
inline fn Sweep.face(edit self, node: u32) {
  (previous, it) = (@nodes[node].previous, @nodes[node])
  facing = i32(@rule.covers(it.depth)) - i32(@rule.covers(@nodes[previous].depth))
  piece = if facing > 0 { it.piece } else { @nodes[previous].piece }
  is_same = facing == it.facing
    and (facing == 0
      or piece == it.faced_piece
      or @pieces.find(piece) == @pieces.find(it.faced_piece))
  if is_same { return }

  @end_stretch(node, @row)
  edit faced = @nodes[node]
  (faced.facing, faced.facing_since, faced.faced_piece) = (facing, i32(@row), piece)
}

inline fn Sweep.end_stretch(edit self, node: u32, row: Int) {
  it = @nodes[node]
  if it.facing == 0 { return }
  @stretches.push(Stretch {
    boundary: node,
    from: it.facing_since,
    to: i32(row),
    facing: it.facing,
    piece: it.faced_piece,
  })
}

// Puts the node on the agenda for the row where it ends or meets the next one.
inline fn Sweep.schedule(edit self, node: u32) {
  next = @nodes[node].next
  (left, right) = (@boundaries[node], @boundaries[next])
  spacing = @spacing(node, next)
  breach = if left.has_partner and next == node + 1 {
    neighbors.first_breach_within(left.side, right.side, spacing, @row)
  } else {
    neighbors.first_breach(left.side, right.side, spacing, @row)
  }

  due = breach else left.side.rows.to
  if due == @nodes[node].due { return }
  @nodes[node].due = i32(due)
  if due < @rows.to { @agenda.add(due, node) }
}

// Between two runs of copper, and within each, there's always a rising side next to a falling one.
// While all such pairs stay apart, every run touches itself in the next row, and touches no other.
inline fn Sweep.spacing(self, left: u32, right: u32) -> Spacing {
  is_opposed = @boundaries[left].is_rising() != @boundaries[right].is_rising()
  must_be_apart = @finds_pieces & (is_opposed | @nodes[left].is_pinned | @nodes[right].is_pinned)
  if must_be_apart { :apart } else { :in_order }
}

// Opposed upright sides in one column, as where two fills abut, count as apart since neither moves.
// But there's no dot between them, so every other side has to stay apart from them too.
inline fn Sweep.pin(edit self, nodes: [u32]) {
  var from = 0
  while from < nodes.size {
    (first, is_rising) = (nodes[from], @boundaries[nodes[from]].is_rising())
    var to = from + 1, is_opposed = false
    while to < nodes.size and @are_upright_together(first, nodes[to]) {
      is_opposed = is_opposed or @boundaries[nodes[to]].is_rising() != is_rising
      to += 1
    }

    for node in nodes[from..to] { @nodes[node].is_pinned = is_opposed }
    from = to
  }
}

inline fn Sweep.are_upright_together(self, a: u32, b: u32) -> Bool {
  @nodes[a].column == @nodes[b].column
    and @boundaries[a].side.is_upright_in(@row)
    and @boundaries[b].side.is_upright_in(@row)
}

// The runs reach one column past each end of the window. That column is outside it in both rows.
inline fn Sweep.note_runs_above(self, edit window: Window) {
  window.runs_above.clear()
  var node = window.left, from = window.low - 1
  for index in 0..=window.above.size {
    to = if index < window.above.size {
      Int(@nodes[window.above[index]].column_above)
    } else {
      window.high + 1
    }

    if @nodes[node].depth.is_copper() and from < to {
      window.runs_above.push(PieceRun { columns: Span { from, to }, piece: @nodes[node].piece })
    }

    (node, from) = (@nodes[node].next, to)
  }
}

// Gives the copper after each of the window's nodes the piece that it touches, or else a new one.
inline fn Sweep.connect(edit self, window: Window) {
  var node = window.left, from = window.low - 1, beside: u32? = none, first_above = 0
  runs = window.runs_above
  for index in 0..=window.here.size {
    to = if index < window.here.size {
      Int(@nodes[window.here[index]].column)
    } else {
      window.high + 1
    }

    if @nodes[node].depth.is_copper() {
      while first_above < runs.size and runs[first_above].columns.to <= from { first_above += 1 }
      for run in runs[first_above..] {
        if run.columns.from >= to or from == to { break }
        if beside is some(piece) and piece != run.piece { _ = @pieces.union(piece, run.piece) }
        beside = run.piece
      }

      piece = beside else @new_piece()
      @nodes[node].piece = piece
      beside = piece
      if @nodes[node].depth.pads > 0 and from < to { @with_pads.push(piece) }
    } else if from < to {
      beside = none
    }

    (node, from) = (@nodes[node].next, to)
  }
}

inline fn Sweep.new_piece(edit self) -> u32 {
  @piece_count += 1
  u32(@piece_count - 1)
}

// The copper in a row, if no later row has been repaired.
fn Sweep.runs_in(self, row: Int) -> List<PieceRun> {
  var runs = List<PieceRun>(), node = left_end
  while node != right_end {
    it = @nodes[node]
    if it.depth.is_copper() {
      columns = Span {
        from: @boundaries[node].side.column(row),
        to: @boundaries[it.next].side.column(row),
      }

      if not columns.is_empty() { runs.push(PieceRun { columns, piece: it.piece }) }
    }

    node = it.next
  }

  runs
}

// For each few columns, the node that was last seen there, which is where a search of the list
// starts.
type Landmarks { first_column: Int, shift: Int, nodes: List<u32> } where 0 <= shift < 64

fn Landmarks.new(boundaries: [Boundary]) -> Landmarks {
  var columns = grid.no_span
  for it in boundaries { columns = columns.hull(it.side.columns) }
  shift = (columns.size() / (boundaries.size / 2 + 1)).bit_width()
  Landmarks {
    first_column: columns.from,
    shift,
    nodes: List.filled((columns.size() >> shift) + 1, left_end),
  }
}

inline fn Landmarks.put(edit self, column: Int, node: u32) {
  @nodes[(column - @first_column) >> @shift] = node
}

inline fn Landmarks.near(self, column: Int) -> u32 {
  var index = (column - @first_column) >> @shift
  while index > 0 and @nodes[index] == left_end { index -= 1 }
  @nodes[index]
}
