// What it means for a place to be near a pad or a track, in exact numbers. This is README.md's
// definition, for claims to use, and none of it is built. Places are in fine units.
import ./board { Pad, Point, Track }
import ./roots { root_of }

// How far a number is outside `low..=high`.
pub spec fn outside(n: Int, low: Int, high: Int) -> Int {
  if n < low { low - n } else if n > high { n - high } else { 0 }
}

// Whether a step is no longer than `reach`. The step is given times the square root of `scale`.
pub spec fn is_within(a: Int, b: Int, reach: Int, scale: Int) -> Bool {
  a * a + b * b <= reach * reach * scale
}

// Whether a place is within `reach` of the line from (0, 0) to `count` times (dx, dy).
pub spec fn is_near_core(x: Int, y: Int, dx: Int, dy: Int, count: Int, reach: Int) -> Bool {
  scale = dx * dx + dy * dy
  if scale == 0 { return is_within(x, y, reach, 1) }
  is_within(outside(x * dx + y * dy, 0, count * scale), x * dy - y * dx, reach, scale)
}

pub spec fn is_near_line(x: Int, y: Int, from: Point, to: Point, dpi: Int, reach: Int) -> Bool {
  is_near_core(
    x - from.x * 2 * dpi,
    y - from.y * 2 * dpi,
    to.x - from.x,
    to.y - from.y,
    2 * dpi,
    reach,
  )
}

pub spec fn is_near_track(x: Int, y: Int, track: Track, dpi: Int, reach: Int) -> Bool {
  is_near_line(x, y, track.from, track.to, dpi, track.width * dpi + reach)
}

// An oval is all that's within half its narrower side of a line.
pub spec fn is_near_pad(x: Int, y: Int, pad: Pad, dpi: Int, reach: Int) -> Bool {
  radius = if pad.shape is :oval { min(pad.width, pad.height) * dpi } else { 0 }
  (half_width, half_height) = (pad.width * dpi - radius, pad.height * dpi - radius)
  is_within(
    outside(x - pad.center.x * 2 * dpi, -half_width, half_width),
    outside(y - pad.center.y * 2 * dpi, -half_height, half_height),
    radius + reach,
    1,
  )
}

// A circle's half chord at some height is the last whole x that it has there.
pub proof fn chord_has(radius: Int, y: Int, x: Int) {
  require y.abs() <= radius <= 1 << 38
  claim (x <= root_of(radius * radius - y * y)) == (x <= 0 or x * x + y * y <= radius * radius)

  prove 0 <= y * y <= radius * radius <= 1 << 76

  roots.root_compares(root_of(radius * radius - y * y), radius * radius - y * y, x)
}

pub proof fn line_is_reversible(x: Int, y: Int, from: Point, to: Point, dpi: Int, reach: Int) {
  require dpi > 0
  claim is_near_line(x, y, from, to, dpi, reach) == is_near_line(x, y, to, from, dpi, reach)

  spec (dx, dy) = (to.x - from.x, to.y - from.y)
  prove x - to.x * 2 * dpi == x - from.x * 2 * dpi - 2 * dpi * dx
  prove y - to.y * 2 * dpi == y - from.y * 2 * dpi - 2 * dpi * dy
  core_is_reversible(x - from.x * 2 * dpi, y - from.y * 2 * dpi, dx, dy, 2 * dpi, reach)
}

proof fn core_is_reversible(x: Int, y: Int, dx: Int, dy: Int, count: Int, reach: Int) {
  require count > 0
  claim is_near_core(x, y, dx, dy, count, reach)
    == is_near_core(x - count * dx, y - count * dy, -dx, -dy, count, reach)

  spec length = count * (dx * dx + dy * dy)
  prove length >= 0
  prove (x - count * dx) * -dx + (y - count * dy) * -dy == length - (x * dx + y * dy)
  prove (x - count * dx) * -dy - (y - count * dy) * -dx == -(x * dy - y * dx)
  prove outside(length - (x * dx + y * dy), 0, length) == outside(x * dx + y * dy, 0, length)
}

// A level or upright line is a flat rectangle.
pub proof fn core_is_box(x: Int, y: Int, dx: Int, dy: Int, count: Int, reach: Int) {
  require count > 0, dx == 0 and dy >= 0 or dy == 0 and dx >= 0
  claim is_near_core(x, y, dx, dy, count, reach)
    == is_within(outside(x, 0, count * dx), outside(y, 0, count * dy), reach, 1)

  if dx > 0 {
    is_scaled(x, y, dx, count, reach)
  } else if dy > 0 {
    is_scaled(y, -x, dy, count, reach)
  }
}

proof fn is_scaled(along: Int, across: Int, step: Int, count: Int, reach: Int) {
  require count > 0, step > 0
  claim is_within(
    outside(along * step, 0, count * (step * step)),
    across * step,
    reach,
    step * step,
  ) == is_within(outside(along, 0, count * step), across, reach, 1)

  spec past = outside(along, 0, count * step)
  prove outside(along * step, 0, count * (step * step)) == past * step
  prove (past * step) * (past * step) + (across * step) * (across * step)
    == (past * past + across * across) * (step * step)
}
