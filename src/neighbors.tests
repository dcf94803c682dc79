import random
import ./board { Length, Net, Pad, PadShape, Point, Track }
import ./grid { Grid, Span }
import ./shape { Hand, Shape }

// The shapes come from few enough places and sizes that they often touch or share an end. Some are
// far from the origin, where floats are coarsest.
type Dice { rng: random.Rng, grid: Grid, origin: Int, step: Int, choices: Int }

fn Dice.new(seed: u64) -> Dice {
  var rng = random.new(seed)
  (dpi, step, choices) =
    [(254, 50, 12), (2540, 100, 6), (9600, 1, 300), (25_400, 1, 8)][rng.below(4)]
  Dice { grid: Grid { dpi }, origin: 990_000 * rng.below(2), step, choices, rng }
}

fn Dice.length(edit self, least: Int) -> Length { Length(least + @step * @rng.below(@choices)) }

fn Dice.point(edit self) -> Point { Point { x: @length(@origin), y: @length(@origin) } }

fn Dice.shape(edit self) -> Shape {
  (net, width) = (Net(0), @length(@grid.thinnest()))
  if @rng.below(2) == 0 {
    return Shape.of_track(Track { net, width, from: @point(), to: @point() }, @grid)
  }

  shape = PadShape.all[@rng.below(2)]
  pad = Pad { net, shape, width, height: @length(@grid.thinnest()), center: @point() }
  Shape.of_pad(pad, @grid, margin: @rng.below(2) * 71_843)
}

fn Dice.side(edit self) -> Side {
  if @rng.below(6) == 0 { return shape.polygon_side(@point(), @point(), @grid) }
  @shape().side(Hand.all[@rng.below(2)])
}

// Goes down the rows that both sides have, from each breach to the next.
fn expect_every_breach(left: Side, right: Side, separation: Separation, first: fn(Int) -> Int?) {
  rows = left.rows.within(right.rows)
  var expected: Int? = none
  for row in rows.from..rows.to {
    is_breach = row > rows.from and not holds(left, right, separation, row)
    expect is_breach == (expected == row)
    if is_breach or row == rows.from { expected = first(row) }
  }
}

test "no breach between two sides is passed over" (seed: u64) {
  var dice = Dice.new(seed)
  for _ in 0..30 {
    (a, b) = (dice.side(), dice.side())
    for separation in Separation.all {
      expect_every_breach(a, b, separation, row => first_breach(a, b, separation, row))
      expect_every_breach(b, a, separation, row => first_breach(b, a, separation, row))
    }
  }
}

test "no breach between a shape's own sides is passed over" (seed: u64) {
  var dice = Dice.new(seed)
  for _ in 0..30 {
    chosen = dice.shape()
    (left, right) = (chosen.side(:left), chosen.side(:right))
    for separation in Separation.all {
      expect_every_breach(
        left,
        right,
        separation,
        row => first_breach_within(left, right, separation, row),
      )
    }
  }
}

test "a nearly level track's sides can change places in its last row" {
  track = Track {
    net: Net(0),
    width: 31,
    from: Point { x: 163, y: 133 },
    to: Point { x: 133, y: 134 },
  }

  chosen = Shape.of_track(track, Grid { dpi: 9600 })
  (left, right, last) = (chosen.side(:left), chosen.side(:right), chosen.area().rows.to - 1)
  expect left.position(last) > right.position(last) and left.column(last) == right.column(last)
  expect first_breach_within(left, right, :in_order, left.rows.from) == last
}

// Two shapes of up to a meter that differ by a few micrometers, so that their sides stay within a
// few dots of each other for thousands of rows, and cross at the shallowest angles.
fn near_twins(edit rng: random.Rng) -> List<Side> {
  grid = Grid { dpi: [1200, 25_399, 25_400][rng.below(3)] }
  numbers = List.filled_by(5, _ => 50 + rng.below([3000, 999_900][rng.below(2)]))
  hand = Hand.all[rng.below(2)]
  List.filled_by(2, _ => {
    [x, y, to_x, to_y, width] =
      numbers.map(number => Length(number + rng.below(3))) else panic("five")
    track = Track { net: Net(0), width, from: Point { x, y }, to: Point { x: to_x, y: to_y } }
    Shape.of_track(track, grid, margin: [0, 1, 5, 71_843][rng.below(4)]).side(hand)
  })
}

// There are too many rows to try, so this tries the last few that are passed over, and some others.
test "no breach between sides that nearly coincide is passed over" (seed: u64) {
  var rng = random.new(seed)
  [left, right] = near_twins(edit rng) else panic("two")
  both = left.rows.within(right.rows)
  for separation in Separation.all {
    for _ in 0..8 {
      from = both.from + rng.below(both.size())
      rows = Span { from, to: min(from + 20_000, both.to) }
      breach = first_breach(Side { ..left, rows }, Side { ..right, rows }, separation, from)
      if breach is some(row) { expect not holds(left, right, separation, row) }
      end = breach else rows.to
      for row in max(end - 30, from + 1)..end { expect holds(left, right, separation, row) }
      for row in from + 1..end by (end - from) / 50 + 1 {
        expect holds(left, right, separation, row)
      }
    }
  }
}

// An arc's position can be a fine unit from its circle, so a place that near the limit is at it.
test "a circle's limit allows for the arc's rounding" {
  (circle, distance) =
    (Circle { x: 0.0, y: 0.0, radius: each(10.0, 1e6) }, each(Separation.all).distance)
  for outward in [-1.0, 1.0] {
    limit = circle.radius + outward * distance
    expect circle.limit(limit + outward * dots_per_fine, 0.0, distance) is none
    expect circle.limit(limit + outward * 0.01, 0.0, distance) == limit
  }
}
