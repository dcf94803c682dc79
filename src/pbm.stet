// Writes a film as a binary PBM file. Only a few bands of it are in memory at a time.
import parallel
import ./film { Film }

const bands_at_once = 16

pub fn write<E>(film: Film, is_mirrored: Bool, add: fn([u8]) fails E) {
  add("P4\n# {film.grid.dpi} dpi\n{film.area.columns.size()} {film.area.rows.size()}\n")
  band_count = film.area.bands().size()
  for first in 0..band_count by bands_at_once {
    count = min(bands_at_once, band_count - first)
    bands = parallel.filled_by(count, i => {
      // Reflecting the finished dots, and not the shapes, makes the mirror exact.
      canvas = film.draw(first + i)
      if is_mirrored { canvas.mirrored().bytes() } else { canvas.bytes() }
    })

    for bytes in bands { add(bytes) }
  }
}
