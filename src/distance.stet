// What it means for a place to be near a pad, a track or a hole, in exact numbers. This is
// README.md's definition, for claims to use, and none of it is built. Places are in fine units.
part proofs/distance

import ./board { Hole, Pad, Point, Track }
import ./roots { root_of }

// How far a number is outside `low..=high`.
pub spec fn outside(n: Int, low: Int, high: Int) -> Int {
  if n < low { low - n } else if n > high { n - high } else { 0 }
}

// Whether a step is no longer than `reach`. The step is given times the square root of `scale`.
pub spec fn is_within(a: Int, b: Int, reach: Int, scale: Int) -> Bool {
  a * a + b * b <= reach * reach * scale
}

pub spec fn is_shorter(a: Int, b: Int, length: Int) -> Bool { a * a + b * b < length * length }

// Whether a place is within `reach` of the line from (0, 0) to `count` times (dx, dy).
pub spec fn is_near_core(x: Int, y: Int, dx: Int, dy: Int, count: Int, reach: Int) -> Bool {
  scale = dx * dx + dy * dy
  if scale == 0 { return is_within(x, y, reach, 1) }
  is_within(outside(x * dx + y * dy, 0, count * scale), x * dy - y * dx, reach, scale)
}

pub spec fn is_near_line(x: Int, y: Int, from: Point, to: Point, dpi: Int, reach: Int) -> Bool {
  is_near_core(
    x - from.x * 2 * dpi,
    y - from.y * 2 * dpi,
    to.x - from.x,
    to.y - from.y,
    2 * dpi,
    reach,
  )
}

pub spec fn is_near_track(x: Int, y: Int, track: Track, dpi: Int, reach: Int) -> Bool {
  is_near_line(x, y, track.from, track.to, dpi, track.width * dpi + reach)
}

// An oval is all that's within half its narrower side of a line.
pub spec fn is_near_pad(x: Int, y: Int, pad: Pad, dpi: Int, reach: Int) -> Bool {
  radius = if pad.shape is :oval { min(pad.width, pad.height) * dpi } else { 0 }
  (half_width, half_height) = (pad.width * dpi - radius, pad.height * dpi - radius)
  is_within(
    outside(x - pad.center.x * 2 * dpi, -half_width, half_width),
    outside(y - pad.center.y * 2 * dpi, -half_height, half_height),
    radius + reach,
    1,
  )
}

pub spec fn is_near_hole(x: Int, y: Int, hole: Hole, dpi: Int, reach: Int) -> Bool {
  is_within(
    x - hole.center.x * 2 * dpi,
    y - hole.center.y * 2 * dpi,
    hole.diameter * dpi + reach,
    1,
  )
}
