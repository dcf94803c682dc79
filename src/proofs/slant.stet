// Why a slanted track's sides are an arc, a line and another arc. It's all exact, and none of it is
// built.
import ../distance { is_near_core, is_within, outside }
import ../roots { root_of }

// All that's within `radius` of the line from (0, 0) to `count` times (dx, dy).
pub spec data Slant { dx: Int, dy: Int, count: Int, radius: Int }

pub spec fn Slant.is_valid(self) -> Bool {
  @dx != 0
    and -1_000_000 <= @dx <= 1_000_000
    and 0 < @dy <= 1_000_000
    and 0 < @count <= 50_800
    and 0 <= @radius <= 1 << 37
}

pub spec fn Slant.has(self, x: Int, y: Int) -> Bool {
  is_near_core(x, y, @dx, @dy, @count, @radius)
}

pub spec fn Slant.reaches(self, y: Int) -> Bool { -@radius <= y <= @count * @dy + @radius }

// Its left side is the right side of this, and so is its lower end, upside down.
pub spec fn Slant.mirrored(self) -> Slant { Slant { ..self, dx: -@dx } }

pub spec fn Slant.scale(self) -> Int { @dx * @dx + @dy * @dy }

// The straight part of a side ends this far above or below the center of each end.
pub spec fn Slant.drop(self) -> Int {
  if @scale() > 0 { root_of(@radius * @dx * (@radius * @dx) / @scale()) } else { 0 }
}

pub spec fn Slant.straight_from(self) -> Int {
  if @dx < 0 { @drop() + 1 } else { -@drop() }
}

// The last whole x that it has at some height.
pub spec fn Slant.right_edge(self, y: Int) -> Int {
  opaque
  below = y - @count * @dy
  if y < @straight_from() or @dy <= 0 { return root_of(@radius * @radius - y * y) }
  if below >= @straight_from() {
    return @count * @dx + root_of(@radius * @radius - below * below)
  }

  (y * @dx + root_of(@radius * @radius * @scale())).floor_div(@dy)
}

pub proof fn Slant.is_between_edges(self, x: Int, y: Int) {
  require @is_valid()
  claim @has(x, y) == (@reaches(y) and -@mirrored().right_edge(y) <= x <= @right_edge(y))

  spec (far_x, far_y) = (x - @count * @dx, @count * @dy - y)
  @has_only_near_rows(x, y)
  if @reaches(y) {
    @edge_is_last(x, y)
    @mirrored().edge_is_last(-x, y)
    if @has(x, y) {
      @has_nothing_past_side(x, y)
      @mirrored().has_nothing_past_side(-x, y)
    } else if @is_before_side(x, y) and @mirrored().is_before_side(-x, y) {
      @sides_hold_nothing_else(x, y)
    }
  }
}

// These are distances along and across the line, times the square root of `scale`.
spec fn Slant.along(self, x: Int, y: Int) -> Int { x * @dx + y * @dy }

spec fn Slant.across(self, x: Int, y: Int) -> Int { x * @dy - y * @dx }

spec fn Slant.is_in_band(self, x: Int, y: Int) -> Bool {
  opaque
  @across(x, y) * @across(x, y) <= @radius * @radius * @scale()
}

spec fn Slant.is_in_disc(self, x: Int, y: Int) -> Bool {
  opaque
  x * x + y * y <= @radius * @radius
}

// Whether the right side follows the upper end's circle at this height.
spec fn Slant.is_in_head(self, y: Int) -> Bool {
  opaque
  is_near_center = y * y * @scale() <= @radius * @radius * @dx * @dx
  if @dx < 0 { y <= 0 or is_near_center } else { y < 0 and not is_near_center }
}

spec fn Slant.is_before_side(self, x: Int, y: Int) -> Bool {
  (far_x, far_y) = (x - @count * @dx, @count * @dy - y)
  if @is_in_head(y) { return x <= 0 or @is_in_disc(x, y) }
  if @mirrored().is_in_head(far_y) { return far_x <= 0 or @mirrored().is_in_disc(far_x, far_y) }
  @across(x, y) <= 0 or @is_in_band(x, y)
}

// How a place looks from the lower end, and in the mirror.
proof fn Slant.is_symmetric(self, x: Int, y: Int) {
  claim @mirrored().along(x - @count * @dx, @count * @dy - y) == @count * @scale() - @along(x, y)
  claim @mirrored().across(x - @count * @dx, @count * @dy - y) == @across(x, y)
  claim @mirrored().is_in_band(x - @count * @dx, @count * @dy - y) == @is_in_band(x, y)
  claim @mirrored().along(-x, y) == @along(x, y) and @mirrored().across(-x, y) == -@across(x, y)
  claim @mirrored().is_in_band(-x, y) == @is_in_band(x, y)
  claim @mirrored().is_in_disc(-x, y) == @is_in_disc(x, y)
}

proof fn Slant.turn(self, x: Int, y: Int) {
  require @is_valid()
  claim @scale() > 0
    and @is_in_disc(x, y) == is_within(@along(x, y), @across(x, y), @radius, @scale())
  claim if @is_in_disc(x, y) { @is_in_band(x, y) }
}

proof fn Slant.has_parts(self, x: Int, y: Int) {
  require @is_valid()
  claim @has(x, y)
    == if @along(x, y) < 0 {
      @is_in_disc(x, y)
    } else if @along(x, y) > @count * @scale() {
      @mirrored().is_in_disc(x - @count * @dx, @count * @dy - y)
    } else {
      @is_in_band(x, y)
    }

  claim if @has(x, y) { @is_in_band(x, y) }

  @turn(x, y)
  @mirrored().turn(x - @count * @dx, @count * @dy - y)
}

proof fn Slant.has_only_near_rows(self, x: Int, y: Int) {
  require @is_valid()
  claim if @has(x, y) { @reaches(y) }

  @has_parts(x, y)
  if @has(x, y) {
    @has_nothing_above(x, y)
    @mirrored().has_nothing_above(x - @count * @dx, @count * @dy - y)
  }
}

proof fn Slant.has_nothing_above(self, x: Int, y: Int) {
  require @is_valid(), @is_in_band(x, y), @along(x, y) >= 0 or @is_in_disc(x, y)
  claim y >= -@radius

  if y < -@radius and @along(x, y) >= 0 {
    prove y * @scale() == @along(x, y) * @dy - @across(x, y) * @dx
    slide(-y, @across(x, y).abs(), @dx.abs(), @scale(), @radius)
  }
}

proof fn near_axis(x: Int, y: Int, dx: Int, dy: Int, radius: Int) {
  require x >= 0, y >= 0, dx > 0, dy > 0, x * dx <= y * dy
  require y * y * (dx * dx + dy * dy) <= radius * radius * dx * dx
  claim x * x + y * y <= radius * radius
}

proof fn slide(y: Int, across: Int, dx: Int, scale: Int, radius: Int) {
  require y >= 0, scale > 0, dx > 0, y * scale <= across * dx
  require across * across <= radius * radius * scale
  claim y * y * scale <= radius * radius * dx * dx

  prove (y * scale) * (y * scale) <= (across * dx) * (across * dx)
  prove (across * across) * (dx * dx) <= (radius * radius * scale) * (dx * dx)
}

// Beside the head, the band only has what the disc has.
proof fn Slant.head_has_band(self, x: Int, y: Int) {
  require @is_valid(), @is_in_head(y), x > 0, @along(x, y) >= 0, @is_in_band(x, y)
  claim @is_in_disc(x, y)

  if @dx < 0 {
    near_axis(x, y, -@dx, @dy, @radius)
  } else {
    prove y * @scale() == @along(x, y) * @dy - @across(x, y) * @dx
    slide(-y, @across(x, y), @dx, @scale(), @radius)
  }
}

// And below the head, so does the part of the band that's behind the end.
proof fn Slant.disc_has_band(self, x: Int, y: Int) {
  require @is_valid(), not @is_in_head(y), x >= 0, @along(x, y) < 0, @is_in_band(x, y)
  claim @is_in_disc(x, y)

  if @dx > 0 { near_axis(x, -y, @dx, @dy, @radius) }
}

proof fn Slant.has_nothing_past_side(self, x: Int, y: Int) {
  require @is_valid(), @has(x, y)
  claim @is_before_side(x, y)

  spec (far_x, far_y) = (x - @count * @dx, @count * @dy - y)
  @has_parts(x, y)
  if @mirrored().is_in_head(far_y) and far_x > 0 and @mirrored().along(far_x, far_y) >= 0 {
    @mirrored().head_has_band(far_x, far_y)
  }
}

// What's beside an end's center, and no further right, isn't past the band.
proof fn Slant.center_is_before_band(self, x: Int, y: Int) {
  require @is_valid(), x <= 0, -@radius <= y <= @radius
  claim @across(x, y) <= 0 or @is_in_band(x, y)
  claim if x == 0 { @is_in_disc(x, y) }

  if @across(x, y) > 0 {
    prove @across(x, y) <= @radius * @dx.abs()
    prove @across(x, y) * @across(x, y) <= (@radius * @dx.abs()) * (@radius * @dx.abs())
  }
}

proof fn Slant.side_is_before_band(self, x: Int, y: Int) {
  require @is_valid(), @reaches(y), @is_before_side(x, y)
  claim @across(x, y) <= 0 or @is_in_band(x, y)

  spec (far_x, far_y) = (x - @count * @dx, @count * @dy - y)
  @turn(x, y)
  @mirrored().turn(far_x, far_y)
  @head_is_above(y)
  @mirrored().head_is_above(far_y)
  if @is_in_head(y) and x <= 0 { @center_is_before_band(x, y) }
  if @mirrored().is_in_head(far_y) and far_x <= 0 {
    @mirrored().center_is_before_band(far_x, far_y)
  }
}

// What's behind the upper end and right of its center is in its disc.
proof fn Slant.corner_is_round(self, x: Int, y: Int) {
  require @is_valid(), y >= -@radius, x >= 0, @along(x, y) < 0, @is_in_band(x, y)
  require if @is_in_head(y) { x <= 0 or @is_in_disc(x, y) }
  claim @is_in_disc(x, y)

  if not @is_in_head(y) { @disc_has_band(x, y) } else if x == 0 { @center_is_before_band(x, y) }
}

proof fn Slant.sides_hold_nothing_else(self, x: Int, y: Int) {
  require @is_valid(), @reaches(y), @is_before_side(x, y), @mirrored().is_before_side(-x, y)
  claim @has(x, y)

  spec (far_x, far_y) = (x - @count * @dx, @count * @dy - y)
  @has_parts(x, y)
  @is_symmetric(x, y)
  @mirrored().side_is_before_band(-x, y)
  prove @is_in_band(x, y)
  if @along(x, y) < 0 {
    if x >= 0 { @corner_is_round(x, y) } else { @mirrored().corner_is_round(-x, y) }
  } else if @along(x, y) > @count * @scale() {
    @ends_are_apart(y)
    @mirrored().ends_are_apart(y)
    if far_x >= 0 {
      @mirrored().corner_is_round(far_x, far_y)
    } else {
      @corner_is_round(-far_x, far_y)
    }
  }
}

pub proof fn Slant.drop_is_small(self) {
  require @is_valid()
  claim 0 < @scale() < 1 << 41 and 0 <= @radius * @radius * @scale() < 1 << 120
  claim 0 <= @radius * @dx * (@radius * @dx) / @scale() < 1 << 120
  claim 0 <= @drop() <= @radius and @mirrored().drop() == @drop()

  spec top = @radius * @dx * (@radius * @dx)
  prove 0 <= top <= @radius * @radius * @scale()
}

proof fn Slant.head_is_above(self, y: Int) {
  require @is_valid()
  claim @is_in_head(y) == (y < @straight_from())
  claim if @is_in_head(y) { y <= @radius }

  spec top = @radius * @dx * (@radius * @dx)
  @drop_is_small()
  at_most_quotient(y * y, top, @scale())
}

proof fn Slant.ends_are_apart(self, y: Int) {
  require @is_valid()
  claim @mirrored().is_in_head(@count * @dy - y) == (y - @count * @dy >= @straight_from())
  claim not (@is_in_head(y) and @mirrored().is_in_head(@count * @dy - y))

  @mirrored().head_is_above(@count * @dy - y)
}

pub proof fn at_most_quotient(n: Int, top: Int, bottom: Int) {
  require bottom > 0
  claim (n <= top.floor_div(bottom)) == (n * bottom <= top)
  claim if top >= 0 { top / bottom == top.floor_div(bottom) }
}

proof fn Slant.edge_is_last(self, x: Int, y: Int) {
  require @is_valid(), @reaches(y)
  claim (x <= @right_edge(y)) == @is_before_side(x, y)

  spec below = y - @count * @dy
  @head_is_above(y)
  @mirrored().head_is_above(-below)
  if y < @straight_from() {
    distance.chord_has(@radius, y, x)
  } else if below >= @straight_from() {
    distance.chord_has(@radius, below, x - @count * @dx)
  } else {
    spec half_band = root_of(@radius * @radius * @scale())
    at_most_quotient(x, y * @dx + half_band, @dy)
    roots.root_compares(half_band, @radius * @radius * @scale(), @across(x, y))
  }
}

// Even a line that's nearly level has no edge far from its ends.
pub proof fn Slant.edge_is_near(self, y: Int) {
  require @is_valid(), @reaches(y), @straight_from() <= y < @count * @dy + @straight_from()
  claim min(0, @count * @dx) <= @right_edge(y) <= max(0, @count * @dx) + 2 * @radius

  spec (first, past) = (min(0, @count * @dx), max(0, @count * @dx) + 2 * @radius + 1)
  spec far_y = @count * @dy - y
  @head_is_above(y)
  @ends_are_apart(y)
  @edge_is_last(first, y)
  @edge_is_last(past, y)
  @is_symmetric(first, y)
  @is_symmetric(past, y)
  if @dx > 0 {
    if y <= 0 { @center_is_before_band(0, y) } else { prove @across(0, y) <= 0 }
    @mirrored().far_is_past_band(far_y)
  } else {
    if far_y <= 0 {
      @mirrored().center_is_before_band(0, far_y)
    } else {
      prove @mirrored().across(0, far_y) <= 0
    }

    @far_is_past_band(y)
  }
}

proof fn Slant.far_is_past_band(self, y: Int) {
  require @is_valid(), @dx < 0, not @is_in_head(y)
  claim @across(2 * @radius + 1, y) > 0 and not @is_in_band(2 * @radius + 1, y)

  spec (dx, across) = (-@dx, @across(2 * @radius + 1, y))
  prove y > 0 and (@radius * dx) * (@radius * dx) < (y * (dx + @dy)) * (y * (dx + @dy))
  prove @radius * dx < y * (dx + @dy)
  prove across > @radius * (dx + @dy)
  prove across * across > (@radius * (dx + @dy)) * (@radius * (dx + @dy))
}
