// The dots between a shape's sides are just those whose centers are in it.
part of shape

// This is more than the largest clearance and a dot's diagonal, at the finest resolution.
pub const max_margin = 60_000_000_000

// Whether a dot is between the shape's sides, as the rest of the program reads them.
pub spec fn Shape.covers(self, column: Int, row: Int) -> Bool {
  opaque
  is_between(@side(:left), @side(:right), column, row)
}

pub spec fn is_between(left: Side, right: Side, column: Int, row: Int) -> Bool {
  left.rows.from <= row < left.rows.to
    and right.rows == left.rows
    and left.column(row) <= column < right.column(row)
}

pub spec fn center(index: Int) -> Int { index * dot + dot / 2 }

pub proof fn pad_is_exact(pad: Pad, grid: Grid, margin: Size, column: Int, row: Int) {
  require whole_floats_are_exact(), margin <= max_margin
  claim Shape.of_pad(pad, grid, margin).covers(column, row)
    == is_near_pad(center(column), center(row), pad, grid.dpi, margin)

  Shape.of_pad(pad, grid, margin).upright_is_exact(column, row)
}

pub proof fn track_is_exact(track: Track, grid: Grid, margin: Size, column: Int, row: Int) {
  require whole_floats_are_exact(), margin <= max_margin
  claim Shape.of_track(track, grid, margin).covers(column, row)
    == is_near_track(center(column), center(row), track, grid.dpi, margin)

  is_fine(grid, track.width)
  line_is_exact(track.from, track.to, grid, track.width * grid.dpi + margin, column, row)
}

pub proof fn hole_is_exact(hole: Hole, grid: Grid, margin: Size, column: Int, row: Int) {
  require whole_floats_are_exact(), margin <= max_margin
  claim Shape.of_hole(hole, grid, margin).covers(column, row)
    == is_near_hole(center(column), center(row), hole, grid.dpi, margin)

  line_is_exact(hole.center, hole.center, grid, hole.diameter * grid.dpi + margin, column, row)
}

pub proof fn line_is_exact(
  from: Point,
  to: Point,
  grid: Grid,
  radius: Size,
  column: Int,
  row: Int,
) {
  require whole_floats_are_exact(), radius <= far
  claim Shape.of_line(from, to, grid, radius).covers(column, row)
    == is_near_line(center(column), center(row), from, to, grid.dpi, radius)

  spec it = Shape.of_line(from, to, grid, radius)
  spec (upper, lower) = if (from.y, from.x) < (to.y, to.x) { (from, to) } else { (to, from) }
  spec (x, y, count) = (center(column), center(row), 2 * grid.dpi)
  is_fine(grid, from.x)
  is_fine(grid, from.y)
  is_fine(grid, to.x)
  is_fine(grid, to.y)
  distance.line_is_reversible(x, y, from, to, grid.dpi, radius)
  prove it.bottom_x - it.top_x == count * (lower.x - upper.x)
  prove it.bottom - it.top == count * (lower.y - upper.y)
  prove is_near_line(x, y, from, to, grid.dpi, radius) == distance.is_near_core(
    x - it.top_x,
    y - it.top,
    lower.x - upper.x,
    lower.y - upper.y,
    count,
    radius,
  )
  if it.dx == 0 {
    it.upright_is_exact(column, row)
    distance.core_is_box(
      x - it.top_x,
      y - it.top,
      lower.x - upper.x,
      lower.y - upper.y,
      count,
      radius,
    )
  } else {
    it.slanted_is_exact(count, column, row)
  }
}

// A polygon's edge has the rows from its top to just above its bottom. In each, its column is the
// first whose center is on the edge or to the right of it.
pub proof fn polygon_side_is_exact(upper: Point, lower: Point, grid: Grid, column: Int, row: Int) {
  require upper.y < lower.y
  claim identical(polygon_side(lower, upper, grid), polygon_side(upper, lower, grid))
  claim (polygon_side(upper, lower, grid).rows.from
      <= row
      < polygon_side(upper, lower, grid).rows.to)
    == (upper.y * 2 * grid.dpi <= center(row) < lower.y * 2 * grid.dpi)
  claim if upper.y * 2 * grid.dpi <= center(row) < lower.y * 2 * grid.dpi {
    (polygon_side(upper, lower, grid).column(row) <= column)
      == ((center(column) - upper.x * 2 * grid.dpi) * (lower.y - upper.y)
        >= (center(row) - upper.y * 2 * grid.dpi) * (lower.x - upper.x))
  }

  spec it = Shape.of_line(upper, lower, grid, 0)
  spec y = center(row) - it.top
  if it.top <= center(row) < it.bottom {
    spec edge = (y * -it.dx).floor_div(it.dy)
    slant.at_most_quotient(it.top_x - center(column), y * -it.dx, it.dy)
    edge_is_between_ends(y, -it.dx, it.dy, 2 * grid.dpi)
    if it.dx == 0 {
      side.upright_is_exact(it.top_x + Hand.left.offset, row)
    } else {
      it.line_is_exact(:left, 0, row, edge)
    }

    side.column_is_read(
      polygon_side(upper, lower, grid).position(row),
      column_at(it.top_x - edge, :left),
    )
  }
}

proof fn edge_is_between_ends(y: Int, dx: Int, dy: Int, count: Int) {
  require -1_000_000 <= dx <= 1_000_000, 0 < dy, 0 < count <= 50_800, 0 <= y < count * dy
  claim (y * dx).floor_div(dy).abs() <= far
}

proof fn is_fine(grid: Grid, length: board.Length) {
  claim grid.fine(length) == length * 2 * grid.dpi and grid.fine(length) / 2 == length * grid.dpi
  claim 0 <= length * grid.dpi <= 25_400_000_000
}

// No coordinate or radius is larger.
const far = 100_000_000_000

spec fn Shape.is_in_range(self) -> Bool {
  -far <= @top_x <= far
    and -far <= @bottom_x <= far
    and -far <= @top <= @bottom <= far
    and 0 <= @radius <= far
    and -1_000_000 <= @dx <= 1_000_000
    and 0 <= @dy <= 1_000_000
    and (@dx == 0 or @dy > 0)
}

// Whether it has a row, by the place of that row's center.
spec fn Shape.reaches(self, row: Int) -> Bool { @top - @radius <= center(row) <= @bottom + @radius }

spec fn column_at(edge: Int, hand: Hand) -> Int { (edge + hand.offset).floor_div(dot) }

proof fn Shape.upright_is_exact(self, column: Int, row: Int) {
  require whole_floats_are_exact(), @is_in_range(), @dx == 0, @top_x <= @bottom_x
  claim @covers(column, row) == is_within(
    outside(center(column), @top_x, @bottom_x),
    outside(center(row), @top, @bottom),
    @radius,
    1,
  )

  spec rise = outside(center(row), @top, @bottom)
  spec reach = root_of(@radius * @radius - rise * rise)
  @has_rows(:right, row)
  if @reaches(row) {
    @upright_side_is_exact(:left, row)
    @upright_side_is_exact(:right, row)
    side.column_is_read(@side(:left).position(row), column_at(@top_x - reach, :left))
    side.column_is_read(@side(:right).position(row), column_at(@bottom_x + reach, :right))
    distance.chord_has(@radius, rise, outside(center(column), @top_x, @bottom_x))
  } else {
    prove rise * rise > @radius * @radius
  }
}

proof fn Shape.has_rows(self, hand: Hand, row: Int) {
  require @is_in_range()
  claim @side(hand).rows == @area().rows
  claim (@area().rows.from <= row < @area().rows.to) == @reaches(row)

  @products_fit(hand)
}

// So working out a side can't overflow.
proof fn Shape.products_fit(self, hand: Hand) {
  require @is_in_range()
  claim hand.sign * @radius == (if hand is :left { -@radius } else { @radius })
  claim hand.sign * @dx == (if hand is :left { -@dx } else { @dx })
  claim 0 <= @dx * @dx <= 1_000_000_000_000 and 0 <= @dy * @dy <= 1_000_000_000_000
  claim 0 <= @radius * @dx.abs() <= far * 1_000_000
  claim ((dot / 2 - @top) * @dx).abs() <= (far + dot) * 1_000_000
  claim ((@top_x + dot / 2) * @dy).abs() <= (far + dot) * 1_000_000
  claim if @dx != 0 {
    0 <= across_of(@radius, @dx * @dx + @dy * @dy) <= 1_500_000 * far
      and (hand.sign * across_of(@radius, @dx * @dx + @dy * @dy)).abs() <= 1_500_000 * far
      and 0 <= drop_of(@radius * @dx.abs(), @dx * @dx + @dy * @dy) <= 1 << 60
  }

  if @dx != 0 {
    across_is_small(@radius, @dx * @dx + @dy * @dy)
    drop_is_exact(@radius * @dx.abs(), @dx * @dx + @dy * @dy)
  }
}

proof fn Shape.arc_is_exact(self, x: Int, y: Int, hand: Hand, row: Int) {
  require whole_floats_are_exact(), @is_in_range(), -far <= x <= far, -far <= y <= far
  require (center(row) - y).abs() <= @radius
  claim lies_in(
    side.Curve.arc(@arc(x, y, hand)).position(row),
    column_at(
      x + hand.sign * root_of(@radius * @radius - (center(row) - y) * (center(row) - y)),
      hand,
    ),
  )

  @arc(x, y, hand).is_exact(x + hand.offset, y - dot / 2, hand.sign * @radius, row)
}

proof fn Shape.upright_side_is_exact(self, hand: Hand, row: Int) {
  require whole_floats_are_exact(), @is_in_range(), @dx == 0, @reaches(row)
  claim lies_in(
    @side(hand).position(row),
    column_at(
      (if hand is :left { @top_x } else { @bottom_x })
        + hand.sign * root_of(
          @radius * @radius
            - outside(center(row), @top, @bottom) * outside(center(row), @top, @bottom)
        ),
      hand,
    ),
  )

  spec x = if hand is :left { @top_x } else { @bottom_x }
  if center(row) < @top or @top == @bottom and @radius > 0 {
    @arc_is_exact(x, @top, hand, row)
  } else if center(row) > @bottom {
    @arc_is_exact(x, @bottom, hand, row)
  } else {
    prove @radius * @radius <= far * far
    roots.root_is_unique(@radius, @radius * @radius)
    side.upright_is_exact(x + hand.sign * @radius + hand.offset, row)
  }
}

// The slant whose right side is this shape's side, once it's put back the right way round.
spec fn Shape.slant(self, count: Int, hand: Hand) -> Slant {
  Slant { dx: if hand is :left { -@dx } else { @dx }, dy: @dy, count, radius: @radius }
}

spec fn Shape.is_slanted(self, count: Int) -> Bool {
  @is_in_range()
    and @slant(count, :right).is_valid()
    and @bottom_x - @top_x == count * @dx
    and @bottom - @top == count * @dy
}

proof fn Shape.slanted_is_exact(self, count: Int, column: Int, row: Int) {
  require whole_floats_are_exact(), @is_slanted(count)
  claim @covers(column, row)
    == @slant(count, :right).has(center(column) - @top_x, center(row) - @top)

  spec y = center(row) - @top
  @has_rows(:left, row)
  @has_rows(:right, row)
  @slant(count, :right).is_between_edges(center(column) - @top_x, y)
  if @reaches(row) {
    @slanted_side_is_exact(count, :left, row)
    @slanted_side_is_exact(count, :right, row)
    side.column_is_read(
      @side(:left).position(row),
      column_at(@top_x - @slant(count, :left).right_edge(y), :left),
    )
    side.column_is_read(
      @side(:right).position(row),
      column_at(@top_x + @slant(count, :right).right_edge(y), :right),
    )
  }
}

proof fn Shape.slanted_side_is_exact(self, count: Int, hand: Hand, row: Int) {
  require whole_floats_are_exact(), @is_slanted(count), @reaches(row)
  claim lies_in(
    @side(hand).position(row),
    column_at(@top_x + hand.sign * @slant(count, hand).right_edge(center(row) - @top), hand),
  )

  spec (it, y) = (@slant(count, hand), center(row) - @top)
  spec across = root_of(@radius * @radius * it.scale())
  it.drop_is_small()
  @has_curves(count, hand, row)
  if y < it.straight_from() {
    @arc_is_exact(@top_x, @top, hand, row)
  } else if y - count * @dy >= it.straight_from() {
    @arc_is_exact(@bottom_x, @bottom, hand, row)
    prove @top_x + hand.sign * it.right_edge(y)
      == @bottom_x
        + hand.sign * root_of(@radius * @radius - (center(row) - @bottom) * (center(row) - @bottom))
  } else {
    it.edge_is_near(y)
    across_is_small(@radius, it.scale())
    @line_is_exact(hand, across, row, it.right_edge(y))
  }
}

// Which curve a slanted side follows in a row.
proof fn Shape.has_curves(self, count: Int, hand: Hand, row: Int) {
  require @is_slanted(count), @reaches(row)
  claim identical(
    @side(hand).curve_at(row).0,
    if center(row) - @top < @slant(count, hand).straight_from() {
      side.Curve.arc(@arc(@top_x, @top, hand))
    } else if center(row) - @bottom >= @slant(count, hand).straight_from() {
      side.Curve.arc(@arc(@bottom_x, @bottom, hand))
    } else {
      side.Curve.line(@line(hand, root_of(@radius * @radius * @slant(count, hand).scale())))
    },
  )

  spec it = @slant(count, hand)
  it.drop_is_small()
  @products_fit(hand)
  prove it.scale() == @dx * @dx + @dy * @dy
  across_is_small(@radius, it.scale())
  across_is_exact(@radius, it.scale())
  prove 0 <= @radius * @dx.abs() <= far * 1_000_000
  drop_is_exact(@radius * @dx.abs(), it.scale())
  prove @radius * @dx.abs() * (@radius * @dx.abs()) == @radius * it.dx * (@radius * it.dx)
  prove drop_of(@radius * @dx.abs(), it.scale()) == it.drop()
  prove (hand.sign * @dx < 0) == (it.dx < 0)
}

proof fn across_is_small(radius: Int, scale: Int) {
  require 0 <= radius <= far, 1 <= scale < 1 << 41
  claim 0 <= radius * radius * scale < 1 << 120
    and root_of(radius * radius * scale) <= 1_500_000 * far
}

proof fn across_is_exact(radius: Int, scale: Int) {
  require 0 <= radius <= far, 1 <= scale < 1 << 41
  claim across_of(radius, scale) == root_of(radius * radius * scale)

  spec (found, estimate) = (across_of(radius, scale), F64(radius) * F64(scale).sqrt())
  if roots.settles(estimate, found) { roots.times_root(radius, scale, found) }
}

proof fn drop_is_exact(n: Int, scale: Int) {
  require 0 <= n <= 1 << 58, 1 <= scale < 1 << 41
  claim drop_of(n, scale) == root_of(n * n / scale) and root_of(n * n / scale) <= 1 << 60

  spec (found, estimate) = (drop_of(n, scale), F64(n) / F64(scale).sqrt())
  prove estimate >= 0.0
  if roots.settles(estimate, found) { roots.over_root(n, scale, found) }
}

// `edge` is how far out the line is from the upper end, in the direction that its hand points.
proof fn Shape.line_is_exact(self, hand: Hand, across: Int, row: Int, edge: Int) {
  require @is_in_range(), @reaches(row), -1_000_000 <= @dx <= 1_000_000, 0 < @dy <= 1_000_000
  require 0 <= across <= 1_500_000 * far, (@top_x + hand.sign * edge).abs() <= 3 * far
  require edge == ((center(row) - @top) * (hand.sign * @dx) + across).floor_div(@dy)
  claim lies_in(@line(hand, across).position(F64(row)), column_at(@top_x + hand.sign * edge, hand))

  spec start =
    (dot / 2 - @top) * @dx + (@top_x + dot / 2) * @dy + hand.sign * across - Int(hand is :left)
  spec (column, y) = (column_at(@top_x + hand.sign * edge, hand), center(row) - @top)
  spec whole = @top_x + hand.sign * edge + hand.offset
  prove ((dot / 2 - @top) * @dx).abs() <= (far + dot) * 1_000_000
  prove whole * @dy <= start + @dx * row * dot < (whole + 1) * @dy
  prove column * dot <= whole and whole + 1 <= (column + 1) * dot
  @line(hand, across).is_exact(start.floor_div(dot), @dx, @dy, row, column)
}
