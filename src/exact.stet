// Pads, tracks and holes as they were drawn, with no dots, and how near they are to each other.
// Lengths are in half micrometers, so that the middle and the sides of each are at whole numbers.
part proofs/exact, proofs/rims

import ./board { Board, Hole, Length, Pad, Point, Track }
import ./distance {
  is_near_core, is_near_hole, is_near_pad, is_near_track, is_shorter, is_within, outside,
}
import ./grid { Dpi }
import ./roots { square }

data Vector { x: Int, y: Int }

// All that's within `radius` of its core. The core is what an upright rectangle passes over as its
// center goes from `middle - run` to `middle + run`. So a pad has no run, and a track's rectangle
// is a point.
pub type Figure {
  middle: Vector,
  run: Vector,
  half_width: Length,
  half_height: Length,
  radius: Length,
}

pub fn Figure.of_pad(pad: Pad) -> Figure {
  radius = if pad.shape is :oval { min(pad.width, pad.height) } else { 0 }
  Figure {
    middle: Vector { x: 2 * pad.center.x, y: 2 * pad.center.y },
    run: Vector { x: 0, y: 0 },
    half_width: pad.width - radius,
    half_height: pad.height - radius,
    radius,
  }
}

pub fn Figure.of_track(track: Track) -> Figure {
  (from, to) = (track.from, track.to)
  Figure {
    middle: Vector { x: from.x + to.x, y: from.y + to.y },
    run: Vector { x: to.x - from.x, y: to.y - from.y },
    half_width: 0,
    half_height: 0,
    radius: track.width,
  }
}

pub fn Figure.of_hole(hole: Hole) -> Figure {
  Figure {
    middle: Vector { x: 2 * hole.center.x, y: 2 * hole.center.y },
    run: Vector { x: 0, y: 0 },
    half_width: 0,
    half_height: 0,
    radius: hole.diameter,
  }
}

// Whether their edges are at least the spacing apart, which has to be more than 0.
//
// If they are, it shows in the direction from one's nearest point to the other's. That's either
// across a track, or the shortest way between the rectangles at an end of each run.
pub fn are_apart(a: Figure, b: Figure, spacing: Length) -> Bool {
  claim if result {
    any u: Int {
      any v: Int { has_lane(a, b, spacing, u, v) }
    }
  }

  for it in [a, b] {
    if are_apart_along(a, b, spacing, Vector { x: it.run.y, y: -it.run.x }) { return true }
  }

  for (a_end, b_end) in [(1, 1), (1, -1), (-1, 1), (-1, -1)] {
    if are_apart_along(a, b, spacing, between_ends(a, a_end, b, b_end)) { return true }
  }

  false
}

// An end is 1 or -1.
inline fn between_ends(a: Figure, a_end: Int, b: Figure, b_end: Int) -> Vector {
  x = b.middle.x + b_end * b.run.x - a.middle.x - a_end * a.run.x
  y = b.middle.y + b_end * b.run.y - a.middle.y - a_end * a.run.y
  (width, height) = (a.half_width + b.half_width, a.half_height + b.half_height)
  Vector { x: x - x.clamp(-width, width), y: y - y.clamp(-height, height) }
}

// Whether a straight lane that's as wide as the spacing fits between them, across a direction.
inline fn are_apart_along(a: Figure, b: Figure, spacing: Length, direction: Vector) -> Bool {
  claim result == has_lane(a, b, spacing, direction.x, direction.y)

  between_middles = dot_product(b.middle, direction) - dot_product(a.middle, direction)
  between_cores = between_middles.abs() - a.reach(direction) - b.reach(direction)
  needed = a.radius + b.radius + 2 * spacing
  between_cores > 0 and square(between_cores) >= square(needed) * dot_product(direction, direction)
}

// How far its core goes from its middle in a direction, times the direction's length.
inline fn Figure.reach(self, direction: Vector) -> Int {
  claim result == @reach_along(direction.x, direction.y)

  @half_width * direction.x.abs()
    + @half_height * direction.y.abs()
    + dot_product(@run, direction).abs()
}

inline fn dot_product(a: Vector, b: Vector) -> Int { a.x * b.x + a.y * b.y }

// Whether the hole overlaps the pad or touches it.
pub fn touches(hole: Hole, pad: Pad) -> Bool {
  it = Figure.of_pad(pad)
  past = it.past_rectangle(hole.center)
  square(max(past.x, 0)) + square(max(past.y, 0)) <= square(it.radius + hole.diameter)
}

// Whether the hole is at least `width` inside the pad's edge. That's in fine units, of which half a
// micrometer has `dpi`, since two dots needn't be a whole number of micrometers.
pub fn is_inside_pad(hole: Hole, pad: Pad, width: Size, dpi: Dpi) -> Bool {
  it = Figure.of_pad(pad)
  past = it.past_rectangle(hole.center)

  // How far past the core the hole's center may be. In a rectangular pad, it's less than 0.
  room = Int(it.radius - hole.diameter) * dpi - width
  if room < 0 { return max(past.x, past.y) * dpi <= room }
  square(max(past.x, 0) * dpi) + square(max(past.y, 0) * dpi) <= square(room)
}

// The same for the board's edge.
pub fn is_inside_board(hole: Hole, it: Board, width: Size, dpi: Dpi) -> Bool {
  (x, y) = (hole.center.x, hole.center.y)
  to_edge = min(min(x, it.width - x), min(y, it.height - y))
  Int(2 * to_edge - hole.diameter) * dpi >= width
}

// How far a point is past the nearer side of a pad's core, along each axis.
inline fn Figure.past_rectangle(self, point: Point) -> Vector {
  Vector {
    x: (2 * point.x - @middle.x).abs() - @half_width,
    y: (2 * point.y - @middle.y).abs() - @half_height,
  }
}
