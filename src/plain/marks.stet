// Rings around the places where nets touch, for a copy of the film that's only looked at.
import ./canvas { Canvas }
import ./figure { Figure }
import ./film { Film }
import ../grid { dot }
import ./layer { Layer }
import ./packed { Ink }

// In micrometers. A smaller ring gets lost among the outlines of pads.
const ring_radius = 2000
const ring_width = 300

// A disc around each short, at each edge of the rings of one color.
type Rings { ink: Ink, outer: Layer, inner: Layer }

// A ring is black, on a wider white one, so that it shows on copper too.
pub type Marks { in_order: List<Rings> }

pub fn Marks.new(film: Film) -> Marks {
  // On a coarse film the ring grows, so that it stays whole.
  width = max(film.grid.fine(ring_width), 2 * dot)
  radius = max(film.grid.fine(ring_radius), 3 * width)
  Marks {
    in_order: [
      Rings {
        ink: :white,
        outer: discs(film, radius + 2 * width),
        inner: discs(film, radius - width),
      },
      Rings { ink: :black, outer: discs(film, radius + width), inner: discs(film, radius) },
    ],
  }
}

fn discs(film: Film, radius: Size) -> Layer {
  var layer = Layer.new(film.area)
  for short in film.shorts {
    layer.add(Figure.of_line(short.at, short.at, film.grid, radius))
  }

  layer
}

pub fn Marks.draw_on(self, edit canvas: Canvas) {
  window = canvas.area
  for rings in @in_order {
    var stencil = Canvas.new(window)
    rings.outer.each_in(window, item => stencil.stamp(item.figure, :black))
    rings.inner.each_in(window, item => stencil.stamp(item.figure, :white))
    canvas.paint(stencil.runs(), rings.ink)
  }
}
