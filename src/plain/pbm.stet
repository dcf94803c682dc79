// Makes a film into a binary PBM file.
import parallel
import ./bands
import ./film { Film }
import ./marks { Marks }

pub fn file_of(film: Film, marks: Marks?, is_mirrored: Bool) -> List<u8> {
  header = "P4\n# {film.grid.dpi} dpi\n{film.area.columns.size()} {film.area.rows.size()}\n"
  by_band = parallel.filled_by(bands.over(film.area).size(), band => {
    var canvas = film.draw(band)
    if marks is some(rings) { rings.draw_on(edit canvas) }

    // Reflecting the finished dots, and not the shapes, makes the mirror exact.
    if is_mirrored { canvas.mirrored().bytes() } else { canvas.bytes() }
  })

  header.into_bytes() + by_band.flatten()
}
