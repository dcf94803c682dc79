import ../board { Length, Net, PadShape, max_length }
import ../grid { Dpi }
import ../model

// Compares the figure with the model around the ends of its span, in rows from top to bottom.
fn expect_same_dots(figure: Figure, is_inside: fn(model.Place) -> Bool) {
  area = figure.area()
  step = area.rows.size() / 50 + 1
  var rows: List<Int> = [area.rows.to - 1, area.rows.to]
  for row in area.rows.from - 1..area.rows.to by step { rows.push(row) }

  for row in rows {
    figure.each_span(Span { from: row, to: row + 1 }, (y, span) => {
      for edge in [span.from, span.to, area.columns.from, area.columns.to] {
        for x in edge - 2..edge + 2 {
          is_covered = span.from <= x < span.to
          expect is_covered == is_inside(model.dot_center(x, y))
          if is_covered {
            expect area.columns.from <= x < area.columns.to and area.rows.from <= y < area.rows.to
          }
        }
      }
    })
  }
}

fn check_track(track: Track, dpi: Dpi, margin: Size) {
  distance = model.scaled(track.width, dpi) / 2 + margin
  expect_same_dots(
    Figure.of_track(track, Grid { dpi }, margin),
    place => model.is_near_line(place, track.from, track.to, dpi, distance),
  )
}

test "a pad covers the dots whose centers are in it" (pad: Pad, dpi: Dpi, margin: u32) {
  expect_same_dots(
    Figure.of_pad(pad, Grid { dpi }, margin),
    place => model.is_near_pad(place, pad, dpi, margin),
  )
}

test "a track covers the dots whose centers are in it" (track: Track, dpi: Dpi, margin: u32) {
  check_track(track, dpi, margin)
}

// At 254 dpi a dot is 100 micrometers, so these edges pass through many dots' centers.
test "a center that's exactly on a track's edge is covered" {
  from = Point { x: 1050, y: 1050 }
  for x in 650..=1450 by 100 {
    for y in 650..=1450 by 100 {
      for width in [200, 400, 1000] {
        check_track(
          Track { net: Net(0), width: i32(width), from, to: Point { x: i32(x), y: i32(y) } },
          254,
          0,
        )
      }
    }
  }
}

test "the largest track and margin fit the arithmetic" {
  from = Point { x: each(0, max_length), y: 0 }
  to = Point { x: each(1, max_length - 1), y: each(1, max_length) }
  check_track(Track { net: Net(0), width: max_length, from, to }, 25_400, 51_000_000_000)
}
