// A set of dots, kept as runs. Its memory goes by the length of its edges, and not by its area.
import parallel
import ./grid { Area, Run, band_height }

// Each band's runs are sorted by row and then by column, and no two in a row touch.
pub type Region { first_band: Int, bands: List<List<Run>> }

// Draws each band's part of `extent`, on all cores.
pub inline fn Region.draw(extent: Area, runs_in: pure fn(Area) -> List<Run>) -> Region {
  bands = extent.bands()
  Region {
    first_band: bands.from,
    bands: parallel.filled_by(bands.size(), i => runs_in(extent.band(bands.from + i))),
  }
}

// The runs of the band that has this row.
pub fn Region.band_at(self, y: Int) -> [Run] {
  index = y / band_height - @first_band
  if 0 <= index < @bands.size { @bands[index] } else { [] }
}
