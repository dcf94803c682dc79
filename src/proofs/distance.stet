// Lemmas about distances.
part of distance

// A circle's half chord at some height is the last whole x that it has there.
pub proof fn chord_has(radius: Int, y: Int, x: Int) {
  require y.abs() <= radius <= 1 << 38
  claim (x <= root_of(radius * radius - y * y)) == (x <= 0 or x * x + y * y <= radius * radius)
}

pub proof fn line_is_reversible(x: Int, y: Int, from: Point, to: Point, dpi: Int, reach: Int) {
  require dpi > 0
  claim is_near_line(x, y, from, to, dpi, reach) == is_near_line(x, y, to, from, dpi, reach)

  spec (dx, dy) = (to.x - from.x, to.y - from.y)
  core_is_reversible(x - from.x * 2 * dpi, y - from.y * 2 * dpi, dx, dy, 2 * dpi, reach)
}

proof fn core_is_reversible(x: Int, y: Int, dx: Int, dy: Int, count: Int, reach: Int) {
  require count > 0
  claim is_near_core(x, y, dx, dy, count, reach)
    == is_near_core(x - count * dx, y - count * dy, -dx, -dy, count, reach)
}

// A level or upright line is a flat rectangle.
pub proof fn core_is_box(x: Int, y: Int, dx: Int, dy: Int, count: Int, reach: Int) {
  require count > 0, dx == 0 and dy >= 0 or dy == 0 and dx >= 0
  claim is_near_core(x, y, dx, dy, count, reach)
    == is_within(outside(x, 0, count * dx), outside(y, 0, count * dy), reach, 1)

  if dx > 0 {
    is_scaled(x, y, dx, count, reach)
  } else if dy > 0 {
    is_scaled(y, -x, dy, count, reach)
  }
}

proof fn is_scaled(along: Int, across: Int, step: Int, count: Int, reach: Int) {
  require count > 0, step > 0
  claim is_within(
    outside(along * step, 0, count * (step * step)),
    across * step,
    reach,
    step * step,
  ) == is_within(outside(along, 0, count * step), across, reach, 1)

  spec past = outside(along, 0, count * step)
  prove outside(along * step, 0, count * (step * step)) == past * step
}

// A short step from a pad doesn't go far from it.
pub proof fn step_from_pad(x: Int, y: Int, dx: Int, dy: Int, pad: Pad, dpi: Int, step: Int) {
  require dpi > 0, step >= 0, is_near_pad(x, y, pad, dpi, 0), is_within(dx, dy, step, 1)
  claim is_near_pad(x + dx, y + dy, pad, dpi, step)

  spec radius = if pad.shape is :oval { min(pad.width, pad.height) * dpi } else { 0 }
  spec (half_width, half_height) = (pad.width * dpi - radius, pad.height * dpi - radius)
  spec (right, down) = (x - pad.center.x * 2 * dpi, y - pad.center.y * 2 * dpi)
  triangle(
    outside(right, -half_width, half_width),
    outside(down, -half_height, half_height),
    radius,
    dx,
    dy,
    step,
    outside(right + dx, -half_width, half_width),
    outside(down + dy, -half_height, half_height),
    1,
  )
}

pub proof fn step_from_track(x: Int, y: Int, dx: Int, dy: Int, track: Track, dpi: Int, step: Int) {
  require dpi > 0, step >= 0, is_near_track(x, y, track, dpi, 0), is_within(dx, dy, step, 1)
  claim is_near_track(x + dx, y + dy, track, dpi, step)

  spec (right, down) = (x - track.from.x * 2 * dpi, y - track.from.y * 2 * dpi)
  spec (run, fall) = (track.to.x - track.from.x, track.to.y - track.from.y)
  step_from_core(right, down, dx, dy, run, fall, 2 * dpi, track.width * dpi, step)
}

pub proof fn step_from_hole(
  x: Int,
  y: Int,
  dx: Int,
  dy: Int,
  hole: Hole,
  dpi: Int,
  reach: Int,
  step: Int,
) {
  require dpi > 0, reach >= 0, step >= 0
  require is_near_hole(x, y, hole, dpi, reach), is_within(dx, dy, step, 1)
  claim is_near_hole(x + dx, y + dy, hole, dpi, reach + step)

  spec (right, down) = (x - hole.center.x * 2 * dpi, y - hole.center.y * 2 * dpi)
  triangle(right, down, hole.diameter * dpi + reach, dx, dy, step, right + dx, down + dy, 1)
}

proof fn step_from_core(
  x: Int,
  y: Int,
  dx: Int,
  dy: Int,
  run: Int,
  fall: Int,
  count: Int,
  radius: Int,
  step: Int,
) {
  require count > 0, radius >= 0, step >= 0
  require is_near_core(x, y, run, fall, count, radius), is_within(dx, dy, step, 1)
  claim is_near_core(x + dx, y + dy, run, fall, count, radius + step)

  spec scale = run * run + fall * fall
  if scale == 0 {
    triangle(x, y, radius, dx, dy, step, x + dx, y + dy, 1)
  } else {
    spec (along, across) = (x * run + y * fall, x * fall - y * run)
    spec (on, over) = (dx * run + dy * fall, dx * fall - dy * run)
    triangle(
      outside(along, 0, count * scale),
      across,
      radius,
      on,
      over,
      step,
      outside(along + on, 0, count * scale),
      across + over,
      scale,
    )
  }
}

// The triangle inequality, with the square roots squared away.
pub proof fn triangle(
  a: Int,
  b: Int,
  first: Int,
  c: Int,
  d: Int,
  second: Int,
  x: Int,
  y: Int,
  scale: Int,
) {
  require first >= 0,
    second >= 0,
    scale > 0,
    is_within(a, b, first, scale),
    is_within(c, d, second, scale)
  require x.abs() <= a.abs() + c.abs(), y.abs() <= b.abs() + d.abs()
  claim is_within(x, y, first + second, scale)

  spec (p, q, r, s) = (a.abs(), b.abs(), c.abs(), d.abs())
  product_is_short(p, q, first, r, s, second, scale)
  prove x * x <= (p + r) * (p + r) and y * y <= (q + s) * (q + s)
}

proof fn product_is_short(a: Int, b: Int, first: Int, c: Int, d: Int, second: Int, scale: Int) {
  require first >= 0,
    second >= 0,
    scale > 0,
    is_within(a, b, first, scale),
    is_within(c, d, second, scale)
  claim a * c + b * d <= first * second * scale

  is_below_mean(
    a * c + b * d,
    a * a + b * b,
    c * c + d * d,
    first * first * scale,
    second * second * scale,
    first * second * scale,
  )
}

pub proof fn is_below_mean(n: Int, a: Int, b: Int, most_a: Int, most_b: Int, mean: Int) {
  require 0 <= a <= most_a,
    0 <= b <= most_b,
    n * n <= a * b,
    mean >= 0,
    most_a * most_b == mean * mean
  claim n <= mean
}
