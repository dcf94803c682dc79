// Rings around the places where nets touch, for a copy of the film that's only looked at.
import ./discs
import ./film { Film }
import ./grid { center_of, dot }
import ./plotter { Plot }
import ./strokes { Pen }

// In micrometers. A smaller ring gets lost among the outlines of pads.
const ring_radius = 2000
const ring_width = 300

// A ring is black, on a wider white one, so that it shows on copper too. Its edges are this many
// widths outside the radius.
pub table Ring | inner: Int | outer: Int {
  white        | -1         | 2
  black        | 0          | 1
}

// The dots of all the rings of one color. Each dot goes by the nearest short, so these are the dots
// within the outer edge of some ring, and the inner edge of none.
pub fn plot(it: Film, strip: Int, ring: Ring) -> Plot {
  claim result.rows == it.strips.rows(strip)

  // On a coarse film the ring grows, so that it stays whole.
  width = max(it.grid.fine(ring_width), 2 * dot)
  radius = max(it.grid.fine(ring_radius), 3 * width)
  rows = it.strips.rows(strip)

  // The shorts are listed from top to bottom.
  reach = radius + ring.outer * width
  first =
    it.shorts.partition_point(short => it.grid.fine(short.at.y) + reach < center_of(rows.from))
  end = it.shorts.partition_point(short => it.grid.fine(short.at.y) - reach < center_of(rows.to))
  centers = it.shorts[first..end].map(short => short.at)

  var pen = Pen.new(rows)
  for widths in [ring.outer, ring.inner] {
    discs.trace(edit pen, rows, centers, it.grid, radius + widths * width)
  }

  Plot.new(rows, pen.finish())
}

// Fills `marked` with a band of the film that has the rings drawn on it.
pub fn draw(band: [u8], white: [u8], black: [u8], edit marked: List<u8>) {
  require white.size == band.size, black.size == band.size

  marked.grow_to(band.size, 0)
  marked.truncate(band.size)
  marked.parallel_chunks(band.size.ceil_div(4), (first, edit part) => {
    for at, edit byte in part {
      byte = (band[first + at] & ~white[first + at]) | black[first + at]
    }
  })
}
