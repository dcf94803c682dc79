// A rectangle in one band of the film, as packed rows. Whatever falls outside it is cut off.
import ./figure { Figure }
import ../grid { Area, Run, Span }
import ./packed { Ink }

pub type Canvas { pub readonly area: Area, row_words: Size, words: List<u64> }

// It starts white.
pub fn Canvas.new(area: Area) -> Canvas {
  row_words = packed.words_for(area.columns.size())
  Canvas { area, row_words, words: List.filled(row_words * area.rows.size(), u64(0)) }
}

inline fn Canvas.row(self, y: Int) -> edit [u64] {
  start = (y - @area.rows.from) * @row_words
  @words[start..start + @row_words]
}

inline fn Canvas.paint_span(edit self, y: Int, span: Span, ink: Ink) {
  visible = span.within(@area.columns)
  if visible.is_empty() { return }
  left = @area.columns.from
  packed.paint(edit @row(y), visible.from - left, visible.to - left, ink)
}

pub fn Canvas.stamp(edit self, figure: Figure, ink: Ink) {
  figure.each_span(figure.area().rows.within(@area.rows), (y, span) => @paint_span(y, span, ink))
}

pub fn Canvas.paint(edit self, runs: [Run], ink: Ink) {
  for run in runs {
    if @area.rows.from <= run.y < @area.rows.to {
      @paint_span(run.y, Span { from: run.from, to: run.to }, ink)
    }
  }
}

// The black dots, by row and then by column.
pub fn Canvas.runs(self) -> List<Run> {
  var runs = List<Run>()
  left = @area.columns.from
  for y in @area.rows.from..@area.rows.to {
    packed.each_run(@row(y), (from, to) => runs.push(Run.new(y, left + from, left + to)))
  }

  runs
}

// The same picture, with left and right swapped.
pub fn Canvas.mirrored(self) -> Canvas {
  var mirror = Canvas.new(@area)
  for y in @area.rows.from..@area.rows.to {
    packed.reflect(@row(y), @area.columns.size(), edit mirror.row(y))
  }

  mirror
}

// The rows as a PBM file has them, each padded with white to a whole byte.
pub fn Canvas.bytes(self) -> List<u8> {
  row_bytes = @area.columns.size().ceil_div(8)
  var bytes = List.filled(row_bytes * @area.rows.size(), u8(0))
  for index in 0..@area.rows.size() {
    start = index * row_bytes
    packed.write_bytes(@row(@area.rows.from + index), edit bytes[start..start + row_bytes])
  }

  bytes
}
