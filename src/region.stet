// A set of dots, kept as runs. Its memory goes by the length of its edges, and not by its area.
import parallel
import ./grid { Area, Run, Span, band_height }

// Each band's runs are sorted by row and then by column, and no two in a row touch.
pub type Region { first_band: Int, bands: List<List<Run>> }

// Draws each band's part of `extent`, on all cores.
pub inline fn Region.draw(extent: Area, runs_in: pure fn(Area) -> List<Run>) -> Region {
  bands = extent.bands()
  Region {
    first_band: bands.from,
    bands: parallel.filled_by(bands.size(), i => runs_in(extent.band(bands.from + i))),
  }
}

// The runs of the band that has this row.
pub fn Region.band_at(self, y: Int) -> [Run] {
  index = y.floor_div(band_height) - @first_band
  if 0 <= index < @bands.size { @bands[index] } else { [] }
}

// Whether it has all of these dots.
pub fn Region.covers(self, y: Int, span: Span) -> Bool {
  span.is_empty()
    or @run_from(y, span.from) is some(run) and run.from <= span.from and span.to <= run.to
}

// Whether it has any of these dots.
pub fn Region.meets(self, y: Int, span: Span) -> Bool {
  @run_from(y, span.from) is some(run) and not run.span().within(span).is_empty()
}

// The first run of a row that has a dot at `x` or to its right.
fn Region.run_from(self, y: Int, x: Int) -> Run? {
  runs = @band_at(y)
  run = try runs.get(runs.partition_point(run => run.y < y or run.y == y and run.to <= x))
  if run.y == y { run } else { none }
}
