// Rings around the places where nets touch, for a copy of the film that's only looked at.
import ./canvas { Canvas }
import ./figure { Figure }
import ./film { Film }
import ../grid { dot }
import ./layer { Layer }

// In micrometers. A smaller ring gets lost among the outlines of pads.
const ring_radius = 2000
const ring_width = 300

// A ring is black, on a wider white one, so that it shows on copper too.
pub type Marks { white: Layer, black: Layer }

pub fn Marks.new(film: Film) -> Marks {
  // On a coarse film the ring grows, so that it stays whole.
  width = max(film.grid.fine(ring_width), 2 * dot)
  radius = max(film.grid.fine(ring_radius), 3 * width)
  var white = Layer.new(film.area), black = Layer.new(film.area)
  for short in film.shorts {
    white.add(Figure.of_ring(short.at, film.grid, radius - width, radius + 2 * width))
    black.add(Figure.of_ring(short.at, film.grid, radius, radius + width))
  }

  Marks { white, black }
}

pub fn Marks.draw_on(self, edit canvas: Canvas) {
  window = canvas.area
  @white.each_in(window, item => canvas.stamp(item.figure, :white))
  @black.each_in(window, item => canvas.stamp(item.figure, :black))
}
