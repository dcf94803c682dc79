// What the tests of a hole against a pad or the board mean for the places in them. Places are in
// fine units, or in parts of one, so that they cover every fraction of a micrometer.
part of exact

// A hole that has any place in common with a pad is never taken for a mounting hole.
pub proof fn no_touch_is_missed(hole: Hole, pad: Pad, x: Int, y: Int, dpi: Int) {
  require dpi > 0, is_near_pad(x, y, pad, dpi, 0), is_near_hole(x, y, hole, dpi, 0)
  claim touches(hole, pad)

  spec (center_x, center_y) = (hole.center.x * 2 * dpi, hole.center.y * 2 * dpi)
  distance.step_from_pad(x, y, center_x - x, center_y - y, pad, dpi, hole.diameter * dpi)
  spec it = Figure.of_pad(pad)
  spec past = it.past_rectangle(hole.center)
  center_is_past(hole, pad, dpi)
  prove outside(center_x - it.middle.x * dpi, -it.half_width * dpi, it.half_width * dpi)
    == max(past.x, 0) * dpi
  prove outside(center_y - it.middle.y * dpi, -it.half_height * dpi, it.half_height * dpi)
    == max(past.y, 0) * dpi
  prove is_within(max(past.x, 0) * dpi, max(past.y, 0) * dpi, (it.radius + hole.diameter) * dpi, 1)
}

// If a hole is judged to be inside a pad, the pad has all that's within `width` of the hole.
pub proof fn ring_is_whole(
  hole: Hole,
  pad: Pad,
  width: Size,
  dpi: Dpi,
  x: Int,
  y: Int,
  parts: Int,
) {
  require parts > 0, is_near_hole(x, y, hole, dpi * parts, width * parts)
  claim if is_inside_pad(hole, pad, width, dpi) { is_near_pad(x, y, pad, dpi * parts, 0) }

  spec it = Figure.of_pad(pad)
  spec past = it.past_rectangle(hole.center)
  spec (fine, room) = (dpi * parts, (it.radius - hole.diameter) * dpi - width)
  spec (right, down) = (hole.center.x * 2 * fine, hole.center.y * 2 * fine)
  spec (half_width, half_height) = (it.half_width * fine, it.half_height * fine)
  spec reach = hole.diameter * fine + width * parts
  spec past_x = outside(x - it.middle.x * fine, -half_width, half_width)
  spec past_y = outside(y - it.middle.y * fine, -half_height, half_height)
  prove is_near_pad(x, y, pad, fine, 0) == is_within(past_x, past_y, it.radius * fine, 1)
  center_is_past(hole, pad, fine)
  if is_inside_pad(hole, pad, width, dpi) {
    if room < 0 {
      prove past.x * fine <= room * parts and past.y * fine <= room * parts
      step_is_shortened(x - right, y - down, reach, -room * parts, past_x, past_y)
    } else {
      distance.triangle(
        max(past.x, 0) * fine,
        max(past.y, 0) * fine,
        room * parts,
        x - right,
        y - down,
        reach,
        past_x,
        past_y,
        1,
      )
    }
  }
}

// The same for the board.
pub proof fn border_is_whole(
  hole: Hole,
  it: Board,
  width: Size,
  dpi: Dpi,
  x: Int,
  y: Int,
  parts: Int,
) {
  require parts > 0, is_near_hole(x, y, hole, dpi * parts, width * parts)
  claim if is_inside_board(hole, it, width, dpi) {
    0 <= x <= it.width * 2 * dpi * parts and 0 <= y <= it.height * 2 * dpi * parts
  }

  spec (fine, reach) = (dpi * parts, hole.diameter * dpi * parts + width * parts)
  axes_are_within(x - hole.center.x * 2 * fine, y - hole.center.y * 2 * fine, reach)
  if is_inside_board(hole, it, width, dpi) {
    prove hole.center.x * 2 * fine >= reach and (it.width - hole.center.x) * 2 * fine >= reach
    prove hole.center.y * 2 * fine >= reach and (it.height - hole.center.y) * 2 * fine >= reach
  }
}

proof fn center_is_past(hole: Hole, pad: Pad, dpi: Int) {
  require dpi > 0

  spec it = Figure.of_pad(pad)
  spec past = it.past_rectangle(hole.center)
  claim (hole.center.x * 2 * dpi - it.middle.x * dpi).abs() - it.half_width * dpi == past.x * dpi
  claim (hole.center.y * 2 * dpi - it.middle.y * dpi).abs() - it.half_height * dpi == past.y * dpi
}

// Taking `depth` off a step along each axis takes at least that off its length.
proof fn step_is_shortened(x: Int, y: Int, reach: Int, depth: Int, a: Int, b: Int) {
  require 0 <= depth, 0 <= reach, is_within(x, y, reach, 1)
  require 0 <= a <= max(x.abs() - depth, 0), 0 <= b <= max(y.abs() - depth, 0)
  claim is_within(a, b, reach - depth, 1)

  axes_are_within(x, y, reach)
  if a > 0 and b > 0 {
    prove (a + depth) * (a + depth) <= x * x and (b + depth) * (b + depth) <= y * y
  }
}

proof fn axes_are_within(x: Int, y: Int, reach: Int) {
  require 0 <= reach, is_within(x, y, reach, 1)
  claim x.abs() <= reach and y.abs() <= reach
}
