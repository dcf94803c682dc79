// Finds the outline of many discs of one size, however crowded they are.
//
// A sweep would stop wherever two of their sides cross, and thousands of discs in a row cross
// millions of times. This looks only at the *gaps* that they may leave. It takes from a gap what's
// covered in all of its rows, and the discs that can't matter to what's left. Then it halves the
// rows, until a gap is just the space between two sides. Everything is in fine units, and is exact.
import ./board { Point }
import ./grid { Grid, Span, center_of, dot, no_span }
import ./shape { Hand, Shape }
import ./side { far_column }
import ./strokes { Pen }

// A position in a Tracing's `centers`.
type Disc = u32

// In each of some rows, the disc `before` covers the place just before `from`, and the disc `after`
// covers the place `to`. There's no such disc at either end of the rows.
data Gap { from: Int, to: Int, before: Disc?, after: Disc? }

// `pending` has the last rows in which each disc's two sides were found on the outline. The pen
// only gets them once they stop growing, so that an arc is drawn as one stroke.
type Tracing { centers: [Point], grid: Grid, radius: Size, pending: List<[Span; 2]> }

// Adds the outline of the dots in some rows that are within `radius` of any of the centers.
pub fn trace(edit pen: Pen, rows: Span, centers: [Point], grid: Grid, radius: Size) {
  var tracing = Tracing { centers, grid, radius, pending: List.filled(centers.size, [no_span; 2]) }
  everywhere = Gap { from: -far_column * dot, to: far_column * dot, before: none, after: none }
  tracing.trace(edit pen, rows, everywhere, List.filled_by(centers.size, index => Disc(index)))
  for disc in 0..Disc(centers.size) {
    for hand in Hand.all { tracing.flush(edit pen, disc, hand) }
  }
}

// Whatever is covered of the gap in these rows is covered by one of `discs`.
fn Tracing.trace(edit self, edit pen: Pen, rows: Span, whole: Gap, discs: [Disc]) {
  gaps = @gaps_in(rows, whole, discs)
  var needed = List.filled(gaps.size, List<Disc>())
  for disc in discs {
    reached = @widest(disc, rows)
    var index = gaps.partition_point(gap => gap.to <= reached.from)
    while gaps.get(index) is some(gap) and gap.from < reached.to {
      shared = reached.within(Span { from: gap.from, to: gap.to })
      if not shared.is_empty() and not @is_hidden(disc, gap, shared, rows) {
        needed[index].push(disc)
      }

      index += 1
    }
  }

  for index, gap in gaps {
    if @is_settled(gap, needed[index], rows) {
      if gap.before is some(disc) { @add(edit pen, disc, :right, rows) }
      if gap.after is some(disc) { @add(edit pen, disc, :left, rows) }
    } else {
      // No disc reaches into a gap of one row, so that's always settled.
      middle = rows.from + rows.size() / 2
      @trace(edit pen, Span { from: rows.from, to: middle }, gap, needed[index])
      @trace(edit pen, Span { from: middle, to: rows.to }, gap, needed[index])
    }
  }
}

// What's left of a gap, from left to right, without the places that a disc covers in all the rows.
fn Tracing.gaps_in(self, rows: Span, whole: Gap, discs: [Disc]) -> List<Gap> {
  var covers = discs.map(disc => (@narrowest(disc, rows), disc))
  covers.retain(
    ((cover, _)) => not cover.within(Span { from: whole.from, to: whole.to }).is_empty()
  )
  covers.sort_by_int(((cover, _)) => cover.from)

  var gaps = List<Gap>(), rest = whole
  for (cover, disc) in covers {
    if rest.from < cover.from { gaps.push(Gap { ..rest, to: cover.from, after: disc }) }
    if rest.from < cover.to { (rest.from, rest.before) = (cover.to, disc) }
  }

  if rest.from < rest.to { gaps.push(rest) }
  gaps
}

// Whether all of a rectangle is at least as near to the center of a disc at the gap's end. Such
// places are all on one side of a line, so it's enough to ask about the corners.
fn Tracing.is_hidden(self, disc: Disc, gap: Gap, across: Span, rows: Span) -> Bool {
  if gap.is_ended_by(disc) { return false }
  [gap.before, gap.after].any(end => {
    other = end else return false
    [across.from, across.to - 1].all(x => {
      [center_of(rows.from), center_of(rows.to - 1)].all(y => {
        is_as_near(x, y, @centers[other], as_to: @centers[disc], grid: @grid)
      })
    })
  })
}

// Over 20 meters at any dpi, so it's far beyond any film and its discs.
const max_place = 1 << 40

// The square of a distance across a large film doesn't fit an Int. So this asks whether the place
// is past halfway from one point to the other, whose direction stays in micrometers.
inline fn is_as_near(x: Int, y: Int, to: Point, as_to: Point, grid: Grid) -> Bool {
  require -max_place <= x <= max_place, -max_place <= y <= max_place
  claim never panics
  claim result == (squared_distance(x, y, to, grid) <= squared_distance(x, y, as_to, grid))

  (dx, dy) = (Int(as_to.x - to.x), Int(as_to.y - to.y))
  twice_x = 2 * x - grid.fine(to.x) - grid.fine(as_to.x)
  twice_y = 2 * y - grid.fine(to.y) - grid.fine(as_to.y)
  twice_x * dx + twice_y * dy <= 0
}

spec fn squared_distance(x: Int, y: Int, to: Point, grid: Grid) -> Int {
  (x - grid.fine(to.x)) * (x - grid.fine(to.x)) + (y - grid.fine(to.y)) * (y - grid.fine(to.y))
}

inline fn Gap.is_ended_by(self, disc: Disc) -> Bool { @before == disc or @after == disc }

// Whether only the discs at the gap's ends reach into it, and they don't overlap there.
fn Tracing.is_settled(self, gap: Gap, discs: [Disc], rows: Span) -> Bool {
  if not discs.all(disc => gap.is_ended_by(disc)) { return false }
  (some(before), some(after)) = (gap.before, gap.after) else return true
  @widest(before, rows).to <= @widest(after, rows).from
}

inline fn Tracing.center(self, disc: Disc) -> (Int, Int) {
  (@grid.fine(@centers[disc].x), @grid.fine(@centers[disc].y))
}

// The places that a disc covers in every one of the rows.
inline fn Tracing.narrowest(self, disc: Disc, rows: Span) -> Span {
  (x, y) = @center(disc)
  @chord(x, rise: max(y - center_of(rows.from), center_of(rows.to - 1) - y))
}

// It covers no other places in any of them.
inline fn Tracing.widest(self, disc: Disc, rows: Span) -> Span {
  (x, y) = @center(disc)
  @chord(x, rise: max(max(center_of(rows.from) - y, y - center_of(rows.to - 1)), 0))
}

inline fn Tracing.chord(self, x: Int, rise: Int) -> Span {
  if rise > @radius { return no_span }
  reach = (@radius * @radius - rise * rise).isqrt()
  Span { from: x - reach, to: x + reach + 1 }
}

fn Tracing.add(edit self, edit pen: Pen, disc: Disc, hand: Hand, rows: Span) {
  if @pending[disc][Int(hand)].to != rows.from { @flush(edit pen, disc, hand) }
  edit last = @pending[disc][Int(hand)]
  last = last.hull(rows)
}

fn Tracing.flush(edit self, edit pen: Pen, disc: Disc, hand: Hand) {
  rows = replace(edit @pending[disc][Int(hand)], no_span)
  if rows.is_empty() { return }
  pen.add(Shape.of_line(@centers[disc], @centers[disc], @grid, @radius).side(hand), rows)
}
