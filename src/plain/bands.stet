// The plain version works on a band of rows at a time. These aren't the plotter's bands.
import ../grid { Area, Span, no_span }

pub const height = 64

// The part of an area that's in one band of the film.
pub fn part_of(area: Area, band: Int) -> Area {
  Area { ..area, rows: area.rows.within(Span { from: band * height, to: (band + 1) * height }) }
}

// The bands that an area reaches into.
pub fn over(area: Area) -> Span {
  if area.is_empty() { return no_span }
  Span { from: area.rows.from / height, to: area.rows.to.ceil_div(height) }
}
