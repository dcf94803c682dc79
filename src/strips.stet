// The film is cut into strips of whole bands, which can be worked on at the same time.
import ./grid { Span }
import ./plotter { band_height }
import ./source { max_strip_height }

// With more strips, more shapes are cut in two. With fewer, each takes more memory.
const shapes_per_strip = 1300
const min_count = 8
const min_height = 64

pub type Strips { film_rows: Span, height: Int } where height > 0

pub fn Strips.new(film_rows: Span, shape_count: Size) -> Strips {
  height = film_rows.size().ceil_div(max(shape_count / shapes_per_strip, min_count))
  Strips { film_rows, height: height.clamp(min_height, max_strip_height).round_up(band_height) }
}

pub fn Strips.count(self) -> Size { @film_rows.size().ceil_div(@height) }

pub fn Strips.rows(self, strip: Int) -> Span {
  @film_rows.within(Span { from: strip * @height, to: (strip + 1) * @height })
}

// The strips that have any of these rows.
pub fn Strips.over(self, rows: Span) -> Span {
  on_film = rows.within(@film_rows)
  if on_film.is_empty() { return grid.no_span }
  Span { from: on_film.from / @height, to: on_film.to.ceil_div(@height) }
}

// So the strips, one after another, have each of the film's rows once.
pub proof fn Strips.leave_no_gap(self, strip: Int) {
  require @film_rows.from == 0, 0 <= strip < @count()
  claim @rows(strip).from < @rows(strip).to
  claim @rows(strip).from == if strip == 0 { 0 } else { @rows(strip - 1).to }
  claim if strip == @count() - 1 { @rows(strip).to == @film_rows.to }
}
