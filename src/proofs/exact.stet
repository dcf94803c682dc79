// Why a lane between two figures keeps all their places the spacing apart. Places are in fine
// units. Since `dpi` can be any number above 0, that covers every fraction of a micrometer.
part of exact

// Whether `n` is at most `times` the square root of `squared`.
spec fn is_at_most(n: Int, times: Int, squared: Int) -> Bool {
  n <= 0 or n * n <= times * times * squared
}

// These two are in a direction (u, v), and are times its length.
spec fn Figure.middle_along(self, u: Int, v: Int) -> Int { @middle.x * u + @middle.y * v }

spec fn Figure.reach_along(self, u: Int, v: Int) -> Int {
  @half_width * u.abs() + @half_height * v.abs() + (@run.x * u + @run.y * v).abs()
}

spec fn has_lane(a: Figure, b: Figure, spacing: Int, u: Int, v: Int) -> Bool {
  opaque
  between_cores =
    (b.middle_along(u, v) - a.middle_along(u, v)).abs() - a.reach_along(u, v) - b.reach_along(u, v)
  needed = a.radius + b.radius + 2 * spacing
  between_cores > 0 and between_cores * between_cores >= needed * needed * (u * u + v * v)
}

// How far a place is past a figure's core in a direction, times the direction's length.
spec fn Figure.past_core(self, x: Int, y: Int, dpi: Int, u: Int, v: Int) -> Int {
  (x * u + y * v - dpi * @middle_along(u, v)).abs() - dpi * @reach_along(u, v)
}

spec fn Figure.bounds(self, x: Int, y: Int, dpi: Int, u: Int, v: Int) -> Bool {
  opaque
  is_at_most(@past_core(x, y, dpi, u, v), @radius * dpi, u * u + v * v)
}

// Whether a place is within the figure's radius of its core, in every direction.
pub spec fn Figure.holds(self, x: Int, y: Int, dpi: Int) -> Bool {
  every u: Int {
    every v: Int { @bounds(x, y, dpi, u, v) }
  }
}

pub proof fn pad_is_held(pad: Pad, x: Int, y: Int, dpi: Int) {
  require dpi > 0, is_near_pad(x, y, pad, dpi, 0)
  claim Figure.of_pad(pad).holds(x, y, dpi)

  prove every u: Int {
    every v: Int { Figure.of_pad(pad).bounds(x, y, dpi, u, v) }
  } by {
    pad_is_bounded(pad, x, y, dpi, u, v)
  }
}

pub proof fn track_is_held(track: Track, x: Int, y: Int, dpi: Int) {
  require dpi > 0, is_near_track(x, y, track, dpi, 0)
  claim Figure.of_track(track).holds(x, y, dpi)

  prove every u: Int {
    every v: Int { Figure.of_track(track).bounds(x, y, dpi, u, v) }
  } by {
    track_is_bounded(track, x, y, dpi, u, v)
  }
}

pub proof fn hole_is_held(hole: Hole, x: Int, y: Int, dpi: Int) {
  require dpi > 0, is_near_hole(x, y, hole, dpi, 0)
  claim Figure.of_hole(hole).holds(x, y, dpi)

  spec it = Figure.of_hole(hole)
  prove every u: Int {
    every v: Int { it.bounds(x, y, dpi, u, v) }
  } by {
    box_is_bounded(x - it.middle.x * dpi, y - it.middle.y * dpi, 0, 0, it.radius * dpi, u, v)
  }
}

// No place in one figure is nearer than the spacing to a place in another that it's apart from. The
// second place is a step of (dx, dy) from the first.
pub proof fn apart_is_enough(
  a: Figure,
  b: Figure,
  spacing: Length,
  x: Int,
  y: Int,
  dx: Int,
  dy: Int,
  dpi: Int,
) {
  require dpi > 0, a.holds(x, y, dpi), b.holds(x + dx, y + dy, dpi)
  claim if are_apart(a, b, spacing) { not is_shorter(dx, dy, spacing * 2 * dpi) }

  prove every u: Int {
    every v: Int {
      if has_lane(a, b, spacing, u, v) { not is_shorter(dx, dy, spacing * 2 * dpi) }
    }
  } by {
    lane_is_enough(a, b, spacing, x, y, dx, dy, dpi, u, v)
  }
}

proof fn pad_is_bounded(pad: Pad, x: Int, y: Int, dpi: Int, u: Int, v: Int) {
  require dpi > 0, is_near_pad(x, y, pad, dpi, 0)
  claim Figure.of_pad(pad).bounds(x, y, dpi, u, v)

  spec it = Figure.of_pad(pad)
  box_is_bounded(
    x - it.middle.x * dpi,
    y - it.middle.y * dpi,
    it.half_width * dpi,
    it.half_height * dpi,
    it.radius * dpi,
    u,
    v,
  )
}

proof fn box_is_bounded(x: Int, y: Int, width: Int, height: Int, radius: Int, u: Int, v: Int) {
  require width >= 0, height >= 0
  require is_within(outside(x, -width, width), outside(y, -height, height), radius, 1)
  claim is_at_most(
    (x * u + y * v).abs() - width * u.abs() - height * v.abs(),
    radius,
    u * u + v * v,
  )

  spec (right, down) = (outside(x, -width, width), outside(y, -height, height))
  spec excess = (x * u + y * v).abs() - width * u.abs() - height * v.abs()
  scaled_step_is_bounded(excess, right, down, radius, u.abs(), v.abs(), u * u + v * v, 1)
}

proof fn track_is_bounded(track: Track, x: Int, y: Int, dpi: Int, u: Int, v: Int) {
  require dpi > 0, is_near_track(x, y, track, dpi, 0)
  claim Figure.of_track(track).bounds(x, y, dpi, u, v)

  spec (run, fall) = (track.to.x - track.from.x, track.to.y - track.from.y)
  line_is_bounded(
    x - track.from.x * 2 * dpi,
    y - track.from.y * 2 * dpi,
    run,
    fall,
    dpi,
    track.width * dpi,
    u,
    v,
  )
}

proof fn line_is_bounded(
  x: Int,
  y: Int,
  run: Int,
  fall: Int,
  half: Int,
  radius: Int,
  u: Int,
  v: Int,
) {
  require half > 0, is_near_core(x, y, run, fall, 2 * half, radius)
  claim is_at_most(
    (x * u + y * v - half * (run * u + fall * v)).abs() - half * (run * u + fall * v).abs(),
    radius,
    u * u + v * v,
  )

  spec scale = run * run + fall * fall
  if scale == 0 {
    box_is_bounded(x, y, 0, 0, radius, u, v)
  } else {
    // Turned to lie along the line, its core is a flat rectangle. That makes all lengths √scale
    // times as long.
    spec (along, across) = (x * run + y * fall - half * scale, x * fall - y * run)
    spec (on, over) = (u * run + v * fall, u * fall - v * run)
    spec past = outside(along, -half * scale, half * scale)
    spec excess = (x * u + y * v - half * on).abs() - half * on.abs()

    // Turning changes no product or length, apart from that scale.
    prove along * on + across * over == (x * u + y * v - half * on) * scale
    prove on * on + over * over == (u * u + v * v) * scale

    prove (along * on).abs() <= (half * scale + past) * on.abs()
    prove (across * over).abs() == across.abs() * over.abs()
    prove excess * scale <= past * on.abs() + across.abs() * over.abs()
    prove on.abs() * on.abs() == on * on and over.abs() * over.abs() == over * over
    scaled_step_is_bounded(
      excess,
      past,
      across.abs(),
      radius,
      on.abs(),
      over.abs(),
      u * u + v * v,
      scale,
    )
  }
}

// The Cauchy-Schwarz inequality.
proof fn step_is_bounded(x: Int, y: Int, squared: Int, u: Int, v: Int) {
  require x * x + y * y <= squared
  claim (x * u + y * v) * (x * u + y * v) <= squared * (u * u + v * v)

  prove (x * v - y * u) * (x * v - y * u) >= 0
}

// The same for two steps that are given times the square root of `scale`.
proof fn scaled_step_is_bounded(
  n: Int,
  x: Int,
  y: Int,
  times: Int,
  u: Int,
  v: Int,
  squared: Int,
  scale: Int,
) {
  require scale > 0, is_within(x, y, times, scale), u * u + v * v == squared * scale
  require n * scale <= x * u + y * v
  claim is_at_most(n, times, squared)

  step_is_bounded(x, y, times * times * scale, u, v)
  scale_cancels(n, x * u + y * v, times * times * squared, scale)
}

proof fn scale_cancels(n: Int, scaled: Int, most: Int, scale: Int) {
  require scale > 0, n * scale <= scaled, scaled * scaled <= most * scale * scale
  claim n <= 0 or n * n <= most
}

proof fn lane_is_enough(
  a: Figure,
  b: Figure,
  spacing: Int,
  x: Int,
  y: Int,
  dx: Int,
  dy: Int,
  dpi: Int,
  u: Int,
  v: Int,
) {
  require dpi > 0, spacing >= 0, a.bounds(x, y, dpi, u, v), b.bounds(x + dx, y + dy, dpi, u, v)
  claim if has_lane(a, b, spacing, u, v) { not is_shorter(dx, dy, spacing * 2 * dpi) }

  if has_lane(a, b, spacing, u, v) and is_shorter(dx, dy, spacing * 2 * dpi) {
    spec (squared, step) = (u * u + v * v, (dx * u + dy * v).abs())
    spec (past_a, past_b) = (a.past_core(x, y, dpi, u, v), b.past_core(x + dx, y + dy, dpi, u, v))
    spec between_cores = (b.middle_along(u, v) - a.middle_along(u, v)).abs()
      - a.reach_along(u, v)
      - b.reach_along(u, v)
    prove squared > 0
    step_is_bounded(dx, dy, dx * dx + dy * dy, u, v)
    prove step * step < (spacing * 2 * dpi) * (spacing * 2 * dpi) * squared
    prove between_cores * dpi <= past_a + past_b + step
    bounds_add(past_a, a.radius * dpi, past_b, b.radius * dpi, squared)
    bounds_add(past_a + past_b, (a.radius + b.radius) * dpi, step, spacing * 2 * dpi, squared)
    bound_scales(
      between_cores,
      a.radius + b.radius + 2 * spacing,
      squared,
      dpi,
      past_a + past_b + step,
    )
  }
}

proof fn bound_scales(n: Int, times: Int, squared: Int, dpi: Int, more: Int) {
  require dpi > 0, n > 0, n * n >= times * times * squared, more >= n * dpi
  claim more > 0 and more * more >= (times * dpi) * (times * dpi) * squared
}

// If the second is below its bound, then so is the sum.
proof fn bounds_add(m: Int, first: Int, n: Int, second: Int, squared: Int) {
  require first >= 0, second >= 0, squared >= 0
  require is_at_most(m, first, squared), is_at_most(n, second, squared)
  claim is_at_most(m + n, first + second, squared)
  claim if m + n > 0 and n >= 0 and n * n < second * second * squared {
    (m + n) * (m + n) < (first + second) * (first + second) * squared
  }

  if m > 0 and n > 0 {
    distance.is_below_mean(
      m * n,
      m * m,
      n * n,
      first * first * squared,
      second * second * squared,
      first * second * squared,
    )
  }
}
