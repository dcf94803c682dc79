// Writes a film as a binary PBM file. Only a few bands of it are in memory at a time.
import parallel
import ./film { Film }
import ./marks { Marks }

const bands_at_once = 16

pub fn write<E>(film: Film, marks: Marks?, is_mirrored: Bool, add: fn([u8]) fails E) {
  add("P4\n# {film.grid.dpi} dpi\n{film.area.columns.size()} {film.area.rows.size()}\n")
  band_count = film.area.bands().size()
  for first in 0..band_count by bands_at_once {
    count = min(bands_at_once, band_count - first)
    bands = parallel.filled_by(count, i => {
      var canvas = film.draw(first + i)
      if marks is some(rings) { rings.draw_on(edit canvas) }

      // Reflecting the finished dots, and not the shapes, makes the mirror exact.
      if is_mirrored { canvas.mirrored().bytes() } else { canvas.bytes() }
    })

    for bytes in bands { add(bytes) }
  }
}
