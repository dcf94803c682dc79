import ./board { Net, max_length }
import ./grid { Dpi }
import ./plain/figure { Figure }
import ./plain/polygon { Polygon }

// The rows where a side changes from one curve to the next, and others from top to bottom.
fn rows_to_try(sides: [Side]) -> List<Int> {
  rows = sides[0].rows
  var chosen: List<Int> = [rows.to - 1]
  for row in rows.from..rows.to by rows.size() / 50 + 1 { chosen.push(row) }
  for it in sides {
    chosen.extend([it.straight.from - 1, it.straight.from, it.straight.to - 1, it.straight.to])
  }

  chosen.filter(row => rows.from <= row < rows.to)
}

fn expect_span(sides: [Side], row: Int, expected: Span) {
  found = Span { from: sides[0].column(row), to: sides[1].column(row) }
  expect found == expected or found.from == found.to and expected.is_empty()
  for it in sides {
    above = it.columns_in(Span { from: it.rows.from, to: row + 1 })
    below = it.columns_in(Span { from: row, to: it.rows.to })
    for columns in [it.columns, it.columns_in(it.rows), above, below] {
      expect columns.from <= it.column(row) < columns.to
    }
  }
}

fn expect_same_dots(shape: Shape, figure: Figure) {
  expect shape.area() == figure.area()
  sides = [shape.side(:left), shape.side(:right)]
  for row in rows_to_try(sides) {
    figure.each_span(Span { from: row, to: row + 1 }, (_, span) => expect_span(sides, row, span))
  }
}

fn check_track(track: Track, dpi: Dpi, margin: Size) {
  grid = Grid { dpi }
  expect_same_dots(Shape.of_track(track, grid, margin), Figure.of_track(track, grid, margin))
}

test "a pad has the plain version's dots" (pad: Pad, dpi: Dpi, margin: u32) {
  grid = Grid { dpi }
  expect_same_dots(Shape.of_pad(pad, grid, margin), Figure.of_pad(pad, grid, margin))
}

test "a track has the plain version's dots" (track: Track, dpi: Dpi, margin: u32) {
  check_track(track, dpi, margin)
}

// At 254 dpi a dot is 100 micrometers, so these edges pass through many dots' centers.
test "a center that's exactly on a track's edge is covered" {
  from = Point { x: 1050, y: 1050 }
  for x in 650..=1450 by 100 {
    for y in 650..=1450 by 100 {
      for width in [200, 400, 1000] {
        check_track(
          Track { net: Net(0), width: i32(width), from, to: Point { x: i32(x), y: i32(y) } },
          254,
          0,
        )
      }
    }
  }
}

test "the largest track and margin fit the arithmetic" {
  from = Point { x: each(0, max_length), y: 0 }
  to = Point { x: each(1, max_length - 1), y: each(1, max_length) }
  check_track(Track { net: Net(0), width: max_length, from, to }, 25_400, 51_000_000_000)
}

test "a polygon's edge has the plain version's columns" (from: Point, to: Point, dpi: Dpi) {
  grid = Grid { dpi }
  corners = [from, to, Point { ..to, x: 0 }, Point { ..from, x: 0 }]
  sides = [polygon_side(corners[2], corners[3], grid), polygon_side(from, to, grid)]
  outline = Polygon.new(corners, grid)
  expect sides[1].rows.size() == outline.area.rows.size()
  for row in rows_to_try(sides) {
    outline.each_span(Span { from: row, to: row + 1 }, (_, span) => expect_span(sides, row, span))
  }
}
