// Pads, tracks, holes and the edges of polygons, and the sides that they have on the film. A shape
// covers a dot if the dot's center is in it or on its edge. Everything is in fine units, and is
// exact.
part proofs/shape

import ./board { Hole, Pad, Point, Track }
import ./distance { is_near_hole, is_near_line, is_near_pad, is_near_track, is_within, outside }
import ./grid { Area, Grid, Span, center_of, dot, first_from }
import ./roots { root_near, root_of, square }
import ./side { Arc, Line, Side, lies_in, whole_floats_are_exact }
import ./proofs/slant { Slant }

// `sign` points away from the shape. Adding `offset` to a place on a side gives the side's
// position, so that a dot whose center is exactly there belongs to the shape.
pub table Hand | sign: Int | offset: Int {
  left         | -1        | dot / 2 - 1
  right        | 1         | dot / 2
}

// All that's within `radius` of its core. If `dx` is 0, the core is the upright rectangle that has
// these two corners, and may be as small as a line or a point. Otherwise it's the line between
// them, whose direction stays in micrometers so that a product with a fine length fits an Int.
pub type Shape {
  top_x: Int,
  top: Int,
  bottom_x: Int,
  bottom: Int,
  radius: Int,
  dx: Int = 0,
  dy: Int = 0,
}

// `margin` grows the shape by that many fine units in every direction.
pub inline fn Shape.of_pad(pad: Pad, grid: Grid, margin: Size = 0) -> Shape {
  (x, y) = (grid.fine(pad.center.x), grid.fine(pad.center.y))
  (half_width, half_height) = (grid.fine(pad.width) / 2, grid.fine(pad.height) / 2)
  radius = match pad.shape {
    :rect => 0
    :oval => min(half_width, half_height)
  }

  Shape {
    top_x: x - half_width + radius,
    top: y - half_height + radius,
    bottom_x: x + half_width - radius,
    bottom: y + half_height - radius,
    radius: radius + margin,
  }
}

pub inline fn Shape.of_track(track: Track, grid: Grid, margin: Size = 0) -> Shape {
  Shape.of_line(track.from, track.to, grid, grid.fine(track.width) / 2 + margin)
}

pub inline fn Shape.of_hole(hole: Hole, grid: Grid, margin: Size = 0) -> Shape {
  Shape.of_line(hole.center, hole.center, grid, grid.fine(hole.diameter) / 2 + margin)
}

// All that's within `radius` of the line between two points.
pub inline fn Shape.of_line(from: Point, to: Point, grid: Grid, radius: Size) -> Shape {
  (upper, lower) = if (from.y, from.x) < (to.y, to.x) { (from, to) } else { (to, from) }
  Shape {
    top_x: grid.fine(upper.x),
    top: grid.fine(upper.y),
    bottom_x: grid.fine(lower.x),
    bottom: grid.fine(lower.y),
    radius,
    dx: if upper.y == lower.y { 0 } else { lower.x - upper.x },
    dy: lower.y - upper.y,
  }
}

// Just these dots.
pub fn Shape.of_area(area: Area) -> Shape {
  Shape {
    top_x: center_of(area.columns.from),
    top: center_of(area.rows.from),
    bottom_x: center_of(area.columns.to - 1),
    bottom: center_of(area.rows.to - 1),
    radius: 0,
  }
}

// A rectangle that holds every dot of the shape.
pub inline fn Shape.area(self) -> Area {
  Area {
    columns: Span.between(min(@top_x, @bottom_x) - @radius, max(@top_x, @bottom_x) + @radius),
    rows: Span.between(@top - @radius, @bottom + @radius),
  }
}

pub inline fn Shape.has_dot(self, x: Int, y: Int) -> Bool {
  @area().meets(Area { columns: Span { from: x, to: x + 1 }, rows: Span { from: y, to: y + 1 } })
    and @side(:left).column(y) <= x < @side(:right).column(y)
}

// A quick test of whether two shapes are more than two dots apart. It only notices if one is
// slanted, and the other is all on one side of it.
pub inline fn Shape.is_clear_of(self, other: Shape) -> Bool { @passes(other) or other.passes(self) }

inline fn Shape.passes(self, other: Shape) -> Bool {
  if @dx == 0 { return false }

  // These are the corners of the other core that are furthest across the line, each way.
  (top_x, bottom_x) = if other.dx == 0 and @dx > 0 {
    (other.bottom_x, other.top_x)
  } else {
    (other.top_x, other.bottom_x)
  }

  a = F64((top_x - @top_x) * @dy - (other.top - @top) * @dx)
  b = F64((bottom_x - @top_x) * @dy - (other.bottom - @top) * @dx)
  reach = F64(@radius + other.radius + 3 * dot)
  a * b > 0.0 and min(a * a, b * b) > reach * reach * F64(@dx * @dx + @dy * @dy)
}

pub fn Shape.side(self, hand: Hand) -> Side {
  if @dx != 0 { return @slanted_side(hand) }

  x = if hand is :left { @top_x } else { @bottom_x }
  edge = x + hand.sign * @radius
  rows = @area().rows

  // A round end is one arc, even if a row passes through its center.
  straight = if @top == @bottom and @radius > 0 {
    Span { from: rows.to, to: rows.to }
  } else {
    Span.between(@top, @bottom)
  }

  Side {
    rows,
    columns: columns_between(min(x, edge), max(x, edge), hand),
    straight,
    head: @arc(x, @top, hand),
    line: Line.upright(edge + hand.offset),
    tail: @arc(x, @bottom, hand),
  }
}

fn Shape.slanted_side(self, hand: Hand) -> Side {
  squared_length = @dx * @dx + @dy * @dy
  across = across_of(@radius, squared_length)

  // The straight part ends this far above or below the center of each end.
  drop = drop_of(@radius * @dx.abs(), squared_length)

  straight = if hand.sign * @dx < 0 {
    Span.between(@top + drop + 1, @bottom + drop)
  } else {
    Span.between(@top - drop, @bottom - drop - 1)
  }

  (left, right) = (min(@top_x, @bottom_x), max(@top_x, @bottom_x))
  reach = hand.sign * @radius
  Side {
    rows: @area().rows,
    columns: columns_between(left + min(reach, 0), right + max(reach, 0), hand),
    straight,
    head: @arc(@top_x, @top, hand),
    line: @line(hand, across),
    tail: @arc(@bottom_x, @bottom, hand),
  }
}

inline fn across_of(radius: Int, squared_length: Int) -> Int {
  root_near(F64(radius) * F64(squared_length).sqrt(), () => square(radius) * squared_length)
}

inline fn drop_of(radius_times_dx: Int, squared_length: Int) -> Int {
  root_near(
    F64(radius_times_dx) / F64(squared_length).sqrt(),
    () => square(radius_times_dx) / squared_length,
  )
}

inline fn Shape.arc(self, x: Int, y: Int, hand: Hand) -> Arc {
  Arc { x: F64(x + hand.offset) + 0.5, y: F64(y - dot / 2), radius: F64(hand.sign * @radius) }
}

// The line beside a slanted core. `across` is its distance from the core, times the core's length.
inline fn Shape.line(self, hand: Hand, across: Int) -> Line {
  start =
    (dot / 2 - @top) * @dx + (@top_x + dot / 2) * @dy + hand.sign * across - Int(hand is :left)
  Line { start: F64(start.floor_div(dot)) + 0.5, step: F64(@dx), scale: 1.0 / F64(@dy) }
}

inline fn columns_between(left: Int, right: Int, hand: Hand) -> Span {
  Span { from: (left + hand.offset).floor_div(dot), to: (right + hand.offset).floor_div(dot) + 1 }
}

// An edge of a polygon, which has no rows if it's level. A center that's exactly on the outline is
// inside on the left and at the top, so that polygons which share an edge leave no seam.
pub fn polygon_side(from: Point, to: Point, grid: Grid) -> Side {
  core = Shape.of_line(from, to, grid, radius: 0)
  Side.of_line(
    if core.dx == 0 { Line.upright(core.top_x + Hand.left.offset) } else { core.line(:left, 0) },
    rows: Span { from: first_from(core.top), to: first_from(core.bottom) },
    columns: columns_between(min(core.top_x, core.bottom_x), max(core.top_x, core.bottom_x), :left),
  )
}
