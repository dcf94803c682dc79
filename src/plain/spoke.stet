// The narrow bridges between a pad and its fill, which keep the fill from drawing off a soldering
// iron's heat.
import ../board { Pad, Relief }
import ./figure { Figure }
import ../grid { Area, Grid, Span, dot, no_span }
import ./region { Region }

// `body` runs from the pad's center to `tip`, which is the first line of dots past the gap.
data Spoke { body: Area, tip: Area }

// The spokes that a pad gets. Each is whole or is left out, so that none is thinner than was asked
// for, and none is a stub. `gaps` is the net's pads, grown by the relief's gap.
pub fn fitting(pad: Pad, relief: Relief, grid: Grid, room: Region, gaps: Region) -> List<Area> {
  figure = Figure.of_pad(pad, grid)
  candidates(pad, relief, grid).filter_map(spoke => {
    if spoke.lands(room, gaps) and spoke.has_room(figure, room) { spoke.body } else { none }
  })
}

fn candidates(pad: Pad, relief: Relief, grid: Grid) -> List<Spoke> {
  (x, y) = (grid.fine(pad.center.x), grid.fine(pad.center.y))
  half_thickness = grid.fine(min(relief.spoke, min(pad.width, pad.height))) / 2
  rows = Span.between(y - half_thickness, y + half_thickness)
  columns = Span.between(x - half_thickness, x + half_thickness)

  var spokes = List<Spoke>()
  for (body, tip) in both_ways(x, grid.fine(pad.width) / 2 + grid.fine(relief.gap)) {
    spokes.push(Spoke { body: Area { columns: body, rows }, tip: Area { columns: tip, rows } })
  }

  for (body, tip) in both_ways(y, grid.fine(pad.height) / 2 + grid.fine(relief.gap)) {
    spokes.push(Spoke { body: Area { columns, rows: body }, tip: Area { columns, rows: tip } })
  }

  spokes
}

// The body and the tip of the two spokes along one axis, where the gap ends `reach` from the
// center.
fn both_ways(center: Int, reach: Int) -> [(Span, Span); 2] {
  before = Span.between(center - reach - dot, center - reach - 1)
  after = Span.between(center + reach + 1, center + reach + dot)
  [
    (Span.between(center - reach - dot, center), before),
    (Span.between(center, center + reach + dot), after),
  ]
}

// Whether the whole tip is on the fill.
fn Spoke.lands(self, room: Region, gaps: Region) -> Bool {
  for y in @tip.rows.from..@tip.rows.to {
    if not room.covers(y, @tip.columns) or gaps.meets(y, @tip.columns) { return false }
  }

  true
}

// Whether all that sticks out of the pad is where the fill may go.
fn Spoke.has_room(self, pad: Figure, room: Region) -> Bool {
  var has_room = true
  pad.each_span(@body.rows, (y, on_pad) => {
    (left, right) = outside(@body.columns, on_pad)
    has_room = has_room and room.covers(y, left) and room.covers(y, right)
  })

  has_room
}

// The parts of a span that are before `other` and after it.
fn outside(span: Span, other: Span) -> (Span, Span) {
  if other.is_empty() { return (span, no_span) }
  (Span { ..span, to: min(span.to, other.from) }, Span { ..span, from: max(span.from, other.to) })
}
