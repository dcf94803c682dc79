// These are the tests of src/discs too, which finds the outline of the rings.
import random
import ./artwork
import ./board { Board, Length, max_length }
import ./film { film_with_shorts }
import ./grid { Grid, Span }
import ./model
import ./plotter { Plotter }
import ./samples { Sample, as_text }
import ./writer { Style }

fn marks_of(it: Film, is_mirrored: Bool) -> List<u8> {
  samples.file_of(it, Style { subject: :marks, is_mirrored })
}

// The film has the same dots at a lower dpi, where the rings are smaller and then stop shrinking.
test "the marks are the model's, wherever the shorts are" (seed: u64, is_mirrored: Bool) {
  (usual, coarser) = (samples.generated(seed), [1, 1, 2, 5, 40][seed % 5])
  sample = Sample {
    board: samples.scaled(usual.board, coarser, over: 1),
    dpi: usual.dpi / coarser,
  }.without_faults()

  points = sample.crowded_points(seed)
  var expected = sample.picture()
  for y, edit row in expected {
    for x, edit is_black in row {
      is_black = model.is_marked_black(x, y, is_black, points, sample.dpi)
    }

    if is_mirrored { row.reverse() }
  }

  marked = samples.decode(marks_of(film_with_shorts(sample, points), is_mirrored))
  expect as_text(marked) == as_text(expected)
}

test "sample rows of rings that are thousands of dots across are the model's" (seed: u64) {
  var rng = random.new(seed)
  dpi = [2400, 9600, 12_700, 25_399, 25_400][rng.below(5)]
  sample = Sample { board: artwork.parse("board 9 7", 1), dpi }
  points = sample.crowded_points(seed)
  film = film_with_shorts(sample, points)
  (file, width) = (marks_of(film, is_mirrored: false), film.area.columns.size())
  for _ in 0..20 {
    y = rng.below(film.area.rows.size())
    row = file[file.size - (film.area.rows.size() - y) * width.ceil_div(8)..]
    expect_model_marks(row, y, film, is_copper: false, is_mirrored: false, step: 100)
  }
}

// A whole picture can have a trillion dots. So this finds the rings of every strip, but only draws
// a few rows, on copper that's everywhere or nowhere.
test "sample rows of the marks are the model's at any size and dpi, however far apart the shorts" (
  seed: u64,
  is_copper: Bool,
  is_mirrored: Bool,
) {
  var rng = random.new(seed)
  (any_dpi, low_dpi) = (1 + rng.below(25_400), 1 + rng.below(25_400 >> rng.below(14)))
  grid = Grid { dpi: [25_400, any_dpi, low_dpi][rng.below(3)] }
  (width, height) = (any_side(edit rng, grid), any_side(edit rng, grid))
  sample = Sample { board: Board { width, height }, dpi: grid.dpi }
  points = sample.scattered_points(seed, size: max(9000, 10 * grid.thinnest()))
  film = film_with_shorts(sample, points)
  plots = List.filled_by(film.strips.count(), strip => {
    (plot(film, strip, :white), plot(film, strip, :black))
  })

  // These rows are in reach of one short's ring.
  ring_width = max(grid.dots_for(300), 2)
  middle = grid.dots_for(points[rng.below(points.size)].y)
  rows = Span { from: middle, to: middle }.grown(9 * ring_width).within(film.area.rows)
  chosen = List.filled_by(4, _ => rows.from + rng.below(rows.size()))

  (columns, over) = (film.area.columns.size(), film.strips.over(rows))
  row_bytes = columns.ceil_div(8)
  copper = List.filled(row_bytes, if is_copper { u8(0xff) } else { 0 })
  var white = Plotter.new(columns, is_mirrored), black = copy white, marked = List<u8>()
  for (white_plot, black_plot) in plots[over.from..over.to] {
    samples.each_band(white_plot, band => {
      white.draw(white_plot, band)
      black.draw(black_plot, band)
      for y in chosen.filter(y => band.from <= y < band.to) {
        draw(
          copper,
          white: white.band().chunk(y - band.from, row_bytes),
          black: black.band().chunk(y - band.from, row_bytes),
          marked: edit marked,
        )
        expect_model_marks(marked, y, film, is_copper, is_mirrored, step: ring_width - 1)
      }
    })
  }
}

// A board's width or height, which is the largest half the time.
fn any_side(edit rng: random.Rng, grid: Grid) -> Length {
  Length(max_length - rng.below(2) * rng.below(max_length - grid.thinnest() + 1))
}

// Asks the model about the ends of a row's runs, and about one dot in every `step`.
fn expect_model_marks(row: [u8], y: Int, it: Film, is_copper: Bool, is_mirrored: Bool, step: Int) {
  (width, points) = (it.area.columns.size(), it.shorts.map(short => short.at))
  for column in 0..width {
    is_black = samples.is_black_in(row, column)
    is_at_end = [max(column - 1, 0), min(column + 1, width - 1)].any(
      beside => samples.is_black_in(row, beside) != is_black
    )

    if is_at_end or column % step == 0 {
      x = if is_mirrored { width - 1 - column } else { column }
      expect is_black == model.is_marked_black(x, y, is_copper, points, it.grid.dpi)
    }
  }
}

test "no ring covers a short" (seed: u64) {
  sample = samples.generated(seed)
  film = sample.film()
  (plain, marked) = (sample.picture(), samples.decode(marks_of(film, is_mirrored: false)))
  reach = sample.dpi / 25  // About a millimeter.
  for short in film.shorts {
    (x, y) = (film.grid.dots_for(short.at.x), film.grid.dots_for(short.at.y))
    around = Span { from: x, to: x }.grown(reach).within(film.area.columns)
    for row in max(y - reach, 0)..min(y + reach, plain.size) {
      expect marked[row][around.from..around.to] == plain[row][around.from..around.to]
    }
  }
}
