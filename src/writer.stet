// Writes a film as a binary PBM or a TIFF file. Only one band of it is in memory at a time.
import cores
import parallel
import tasks
import ./film { Film }
import ./marks
import ./grid { Dots, Dpi, Span, max_dots }
import ./plotter { Plot, Plotter, band_height }
import ./tiff

// The two differ only in their headers.
pub type Format = pbm | tiff

pub fn Format.for_name(name: Str) -> Format {
  lowercase = name.lower_ascii()
  if lowercase.ends_with(".tif") or lowercase.ends_with(".tiff") { :tiff } else { :pbm }
}

// The marks are a copy of the film with a ring around each short.
pub type Subject = film | marks

// Which picture of a film is written, and how.
pub data Style { subject: Subject = :film, format: Format = :pbm, is_mirrored: Bool = false }

// Working out a picture can take minutes. If that's cancelable, a cancel drops the work, and this
// fails at once.
pub fn write<E>(it: Film, style: Style, add: fn([u8]) fails E, is_cancelable: Bool = false) {
  add(header(it, style.format))
  match style.subject {
    :film => add_film(it, style.is_mirrored, add, is_cancelable)
    :marks => add_marks(it, style.is_mirrored, add, is_cancelable)
  }
}

fn add_film<E>(it: Film, is_mirrored: Bool, add: fn([u8]) fails E, is_cancelable: Bool) {
  width = it.area.columns.size()
  var copper = Plotter.new(width, is_mirrored)
  each_strip(
    it.strips.count(),
    is_cancelable,
    strip => it.plot(strip),
    plot => add_strip(edit copper, plot, width, is_mirrored, add),
  )
}

fn add_strip<E>(
  edit copper: Plotter,
  plot: Plot,
  width: Size,
  is_mirrored: Bool,
  add: fn([u8]) fails E,
) {
  proved require copper.is_for(width, is_mirrored)
  claim copper.is_for(width, is_mirrored)

  for top in plot.rows.from..plot.rows.to by band_height {
    // Each band is made from the one above it, so they have to be drawn in order.
    invariant copper.is_ready(plot, top)

    copper.draw(plot, plot.band_at(top))
    add_rows(copper.band(), plot, plot.band_at(top), width, is_mirrored, add)
  }
}

// `add_film` passes every band through here. A plot is made without knowing whether the film is
// mirrored, so `plotter.mirror_is_exact` applies to every band that's written.
inline fn add_rows<E>(
  bytes: [u8],
  plot: Plot,
  rows: Span,
  width: Size,
  is_mirrored: Bool,
  add: fn([u8]) fails E,
) {
  proved require plotter.has_rows(bytes, plot, rows, width, is_mirrored)

  add(bytes)
}

fn add_marks<E>(it: Film, is_mirrored: Bool, add: fn([u8]) fails E, is_cancelable: Bool) {
  blank = Plotter.new(it.area.columns.size(), is_mirrored)
  var copper = copy blank, white = copy blank, black = copy blank, marked = List<u8>()
  each_strip(
    it.strips.count(),
    is_cancelable,
    strip => marked_plots(it, strip),
    plots => {
      rows = plots.film.rows
      for top in rows.from..rows.to by band_height {
        band = plots.film.band_at(top)
        copper.draw(plots.film, band)
        white.draw(plots.white, band)
        black.draw(plots.black, band)
        marks.draw(copper.band(), white: white.band(), black: black.band(), marked: edit marked)
        add(marked)
      }
    },
  )
}

type MarkedPlots { film: Plot, white: Plot, black: Plot }
  claim @white.rows == @film.rows and @black.rows == @film.rows

fn marked_plots(it: Film, strip: Int) -> MarkedPlots {
  MarkedPlots {
    film: it.plot(strip),
    white: marks.plot(it, strip, :white),
    black: marks.plot(it, strip, :black),
  }
}

// The outlines of this many strips are worked out together, on all cores.
const strips_at_once = 8

// Works out the outlines of each strip, and passes them on in turn.
inline fn each_strip<T: Copy + Owned, E>(
  strip_count: Size,
  is_cancelable: Bool,
  work_out: pure fn(Int) -> T,
  draw: fn(T) fails E,
) {
  if is_cancelable {
    return each_strip_until_canceled(strip_count, work_out, draw)
  }

  for first in 0..strip_count by strips_at_once {
    count = min(strips_at_once, strip_count - first)
    for outlines in parallel.filled_by(count, index => work_out(first + index)) { draw(outlines) }
  }
}

// The same on other threads, whose work a cancel drops. It takes time to hand work to them, so the
// strips before are drawn meanwhile.
inline fn each_strip_until_canceled<T: Copy + Owned, E>(
  strip_count: Size,
  work_out: pure fn(Int) -> T,
  draw: fn(T) fails E,
) {
  var ready = List<Frozen<T>>()
  for first in 0..strip_count by strips_at_once {
    (_, next) = tasks.all(
      () => for outlines in ready { draw(outlines) },
      () => tasks.map_index(min(strips_at_once, strip_count - first), index => {
        cores.compute(() => Frozen.of(work_out(first + index))) else fail NoAnswer {}
      }),
    )
    ready = next
  }

  for outlines in ready { draw(outlines) }
}

fn header(it: Film, format: Format) -> List<u8> {
  (width, height) = (it.area.columns.size(), it.area.rows.size())
  match format {
    :pbm => pbm_header(width, height, it.grid.dpi)
    :tiff => tiff.header(width, height, it.grid.dpi)
  }
}

fn pbm_header(width: Dots, height: Dots, dpi: Dpi) -> List<u8> {
  "P4\n# {dpi} dpi\n{width} {height}\n".into_bytes()
}

const max_pbm_header_bytes = pbm_header(max_dots, max_dots, 25_400).size
pub const max_header_bytes = max(max_pbm_header_bytes, tiff.max_header_bytes)

// Whether a file begins with the whole header of a film, of any format, size and dpi. It's enough
// to pass the first `max_header_bytes`.
pub fn is_film(file: [u8]) -> Bool { has_pbm_header(file) or tiff.has_header(file) }

fn has_pbm_header(file: [u8]) -> Bool {
  numbers = file.first_items(max_pbm_header_bytes).words().filter_map(word => word.to_int())
  [dpi, width, height, ..] = numbers else return false
  (Dots.of(width), Dots.of(height), Dpi.of(dpi)) is (some(across), some(down), some(per_inch))
    and file.starts_with(pbm_header(across, down, per_inch))
}

expect ["a.tif", "b/a.TIFF", "a.pbm.tIf", ".Tiff"].all(name => Format.for_name(name) == :tiff)

expect ["tif", "motif", "a.ti", "a.tifff", "a.tif ", "a.tif.pbm", "a.tif/b"].all(
  name => Format.for_name(name) == :pbm
)
