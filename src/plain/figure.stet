// Shapes on the board, and the dots that each covers in a row. A shape covers a dot if the dot's
// center is in it or on its edge. Everything is in fine units, and is exact.
import ../board { Hole, Pad, Point, Track }
import ../grid { Area, Grid, Span, center_of, dot, no_span }
import ../roots { square, square_root }
import ./polygon { Polygon }

pub type Figure = rounded(Rounded) | slanted(Slanted) | polygon(Polygon)

// `margin` grows the shape by that many fine units in every direction.
pub fn Figure.of_pad(pad: Pad, grid: Grid, margin: Size = 0) -> Figure {
  (x, y) = (grid.fine(pad.center.x), grid.fine(pad.center.y))
  (half_width, half_height) = (grid.fine(pad.width) / 2, grid.fine(pad.height) / 2)
  radius = match pad.shape {
    :rect => 0
    :oval => min(half_width, half_height)
  }

  :rounded(Rounded {
    left: x - half_width + radius,
    top: y - half_height + radius,
    right: x + half_width - radius,
    bottom: y + half_height - radius,
    radius: radius + margin,
  })
}

pub fn Figure.of_track(track: Track, grid: Grid, margin: Size = 0) -> Figure {
  Figure.of_line(track.from, track.to, grid, grid.fine(track.width) / 2 + margin)
}

pub fn Figure.of_hole(hole: Hole, grid: Grid, margin: Size = 0) -> Figure {
  (x, y) = (grid.fine(hole.center.x), grid.fine(hole.center.y))
  :rounded(Rounded.disc(x, y, grid.fine(hole.diameter) / 2 + margin))
}

// All that's within `radius` of the line between two points.
pub fn Figure.of_line(from: Point, to: Point, grid: Grid, radius: Size) -> Figure {
  if from.x != to.x and from.y != to.y {
    (upper, lower) = if from.y < to.y { (from, to) } else { (to, from) }
    return :slanted(Slanted.new(upper, lower, grid, radius))
  }

  :rounded(Rounded {
    left: grid.fine(min(from.x, to.x)),
    top: grid.fine(min(from.y, to.y)),
    right: grid.fine(max(from.x, to.x)),
    bottom: grid.fine(max(from.y, to.y)),
    radius,
  })
}

// Just these dots.
pub fn Figure.of_area(area: Area) -> Figure {
  :rounded(Rounded {
    left: center_of(area.columns.from),
    top: center_of(area.rows.from),
    right: center_of(area.columns.to - 1),
    bottom: center_of(area.rows.to - 1),
    radius: 0,
  })
}

// A rectangle that holds every dot of the figure.
pub fn Figure.area(self) -> Area {
  match self {
    :rounded(rounded) => rounded.area()
    :slanted(slanted) => slanted.area()
    :polygon(outline) => outline.area
  }
}

// Passes on each of `rows` with the columns that the figure covers there, which may be none.
// Only a polygon can have several spans in a row.
pub inline fn Figure.each_span(self, rows: Span, found: fn(Int, Span)) {
  match self {
    :rounded(rounded) => for y in rows.from..rows.to { found(y, rounded.span(y)) }
    :slanted(slanted) => for y in rows.from..rows.to { found(y, slanted.span(y)) }
    :polygon(outline) => outline.each_span(rows, found)
  }
}

// All that's within `radius` of an upright rectangle, which may be as small as a line or a point.
// That covers every pad, and every track that's level or upright.
pub data Rounded { left: Int, top: Int, right: Int, bottom: Int, radius: Size }
  where left <= right and top <= bottom

fn Rounded.disc(x: Int, y: Int, radius: Size) -> Rounded {
  Rounded { left: x, top: y, right: x, bottom: y, radius }
}

fn Rounded.area(self) -> Area {
  Area {
    columns: Span.between(@left - @radius, @right + @radius),
    rows: Span.between(@top - @radius, @bottom + @radius),
  }
}

spec fn distance_outside(position: Int, low: Int, high: Int) -> Int {
  if position < low { low - position } else if position > high { position - high } else { 0 }
}

spec fn Rounded.has_dot(self, column: Int, row: Int) -> Bool {
  dx = distance_outside(column * dot + dot / 2, @left, @right)
  dy = distance_outside(row * dot + dot / 2, @top, @bottom)
  dx * dx + dy * dy <= @radius * @radius
}

inline fn Rounded.span(self, row: Int) -> Span {
  claim every column: Int { (result.from <= column < result.to) == @has_dot(column, row) }

  y = center_of(row)
  rise = max(max(@top - y, y - @bottom), 0)
  if rise > @radius { return no_span }

  reach = if rise == 0 { @radius } else { square_root(square(@radius) - square(rise)) }
  Span.between(@left - reach, @right + reach)
}

// A disc that's swept along a line that's neither level nor upright.
//
// Its direction stays in micrometers, so that a product with a fine length fits an Int. Such
// products are distances along or across the line, times the line's length.
pub type Slanted {
  upper: Rounded,
  lower: Rounded,
  dx: Int,
  dy: Int,
  max_along: Int,
  max_across: Int,
} where dx != 0 and dy > 0

fn Slanted.new(from: Point, to: Point, grid: Grid, radius: Size) -> Slanted {
  upper = Rounded.disc(grid.fine(from.x), grid.fine(from.y), radius)
  lower = Rounded.disc(grid.fine(to.x), grid.fine(to.y), radius)
  (dx, dy) = (to.x - from.x, to.y - from.y)
  Slanted {
    upper,
    lower,
    dx,
    dy,
    max_along: (lower.left - upper.left) * dx + (lower.top - upper.top) * dy,
    max_across: square_root(square(radius) * (square(dx) + square(dy))),
  }
}

fn Slanted.area(self) -> Area {
  (left, right) = (min(@upper.left, @lower.left), max(@upper.left, @lower.left))
  Rounded { left, top: @upper.top, right, bottom: @lower.top, radius: @upper.radius }.area()
}

inline fn Slanted.span(self, row: Int) -> Span {
  y = center_of(row)
  down = y - @upper.top
  between_sides = @columns_where(@dy, down * @dx - @max_across, down * @dx + @max_across)
  if @upper.top + @upper.radius < y < @lower.top - @lower.radius { return between_sides }

  between_ends = if @dx > 0 {
    @columns_where(@dx, -down * @dy, @max_along - down * @dy)
  } else {
    @columns_where(-@dx, down * @dy - @max_along, down * @dy)
  }

  // The shape is convex, so its three parts leave no gap between them.
  between_sides.within(between_ends).hull(@upper.span(row)).hull(@lower.span(row))
}

// The columns whose distance to the right of the upper end, times `factor`, is in `low..=high`.
inline fn Slanted.columns_where(self, factor: Int, low: Int, high: Int) -> Span {
  require factor > 0

  Span.between(@upper.left + low.ceil_div(factor), @upper.left + high.floor_div(factor))
}
