// Writes a film as a binary PBM file. Only one band of it is in memory at a time.
import parallel
import ./film { Film }
import ./marks
import ./plotter { Plotter }

// The outlines of this many strips are worked out together, on all cores.
const strips_at_once = 8

pub fn write<E>(it: Film, is_mirrored: Bool, add: fn([u8]) fails E) {
  add(header(it))
  var copper = Plotter.new(it.area.columns.size(), is_mirrored)
  for first in 0..it.strips.count() by strips_at_once {
    count = min(strips_at_once, it.strips.count() - first)
    for plot in parallel.filled_by(count, index => it.plot(first + index)) {
      plot.each_band(band => {
        copper.draw(plot, band)
        add(copper.band())
      })
    }
  }
}

// The same, with a ring around each short.
pub fn write_marked<E>(it: Film, is_mirrored: Bool, add: fn([u8]) fails E) {
  add(header(it))
  var plotters = List.filled(3, Plotter.new(it.area.columns.size(), is_mirrored))
  var marked = List<u8>()
  for strip in 0..it.strips.count() {
    plots = parallel.filled_by(3, layer => {
      if layer == 0 { it.plot(strip) } else { marks.plot(it, strip, marks.Ring.all[layer - 1]) }
    })

    plots[0].each_band(band => {
      for layer, edit each_plotter in plotters { each_plotter.draw(plots[layer], band) }
      marks.draw(
        plotters[0].band(),
        white: plotters[1].band(),
        black: plotters[2].band(),
        marked: edit marked,
      )
      add(marked)
    })
  }
}

fn header(it: Film) -> Text {
  "P4\n# {it.grid.dpi} dpi\n{it.area.columns.size()} {it.area.rows.size()}\n"
}
