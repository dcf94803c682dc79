import random
import ./artwork
import ./board { Length, Net, Point, max_length }
import ./grid
import ./model
import ./plain/bands as plain_bands
import ./plain/film as plain_film
import ./plain/marks as plain_marks
import ./plain/pbm as plain_pbm
import ./writer { Style }
import ./plotter { Plotter }
import ./rules
import ./samples { Picture, Sample, as_text }

test "the film is the model's, dot for dot" (seed: u64) {
  sample = samples.generated(seed)
  expect as_text(sample.picture()) == as_text(model.film(sample.board, sample.dpi))
}

// A large board's strips are as low as these. Its fills wind through many of them to reach a pad.
test "a film of many strips is the model's" (seed: u64, is_mirrored: Bool) {
  sample = samples.generated(seed, max_width: 4000, heights: (60_000, 120_000))
  var film = sample.film()
  film.strips = Strips.new(film.area.rows, shape_count: 1_000_000)
  film.pour = Pour.new(film.layout, film.holes, film.strips)
  expect film.strips.count() > 8
  picture = samples.picture_of(film, is_mirrored)
  expect samples.picture_of(film, is_mirrored, is_cancelable: true) == picture
  expect_model_film(picture, sample, is_mirrored)
  samples.expect_model_breaks(film, sample)
}

// Moving a board by whole dots only moves its picture. It's put across two strips near the far
// corner of the largest board, where floats are coarsest.
test "a fine film far from the origin is the model's" (seed: u64, is_mirrored: Bool) {
  var rng = random.new(seed)
  grid = Grid { dpi: [1200, 2400, 9600, 12_700, 19_050, 25_399, 25_400][rng.below(7)] }
  shrunk = samples.scaled(samples.generated(seed).board, times: 254, over: grid.dpi)
  small = Sample { board: shrunk, dpi: grid.dpi }.without_faults().board

  // The border leaves room for the shapes that stick out.
  border = grid.length_of(12)
  (width, height) = (small.width + 2 * border, small.height + 2 * border)
  near = samples.moved(small, Point { x: border, y: border }, width, height)

  strips = Strips.new(Span { from: 0, to: grid.dots_for(max_length) }, shape_count: 0)
  seam = grid.length_of(strips.rows(strips.count() - 1 - rng.below(4)).from)
  whole_dots = 25_400 / grid.dpi.gcd(25_400)
  corner = Point {
    x: Length((max_length - width) / whole_dots * whole_dots),
    y: Length(min(seam - height / 2, max_length - height) / whole_dots * whole_dots),
  }

  far = samples.moved(near, corner, max_length, max_length)
  film = Film.new(Layout.new(far, grid))
  (left, top) = (grid.dots_for(corner.x), grid.dots_for(corner.y))
  from = if is_mirrored { film.area.columns.to - left - grid.dots_for(width) } else { left }
  window = Area {
    columns: Span { from, to: from + grid.dots_for(width) },
    rows: Span { from: top, to: top + grid.dots_for(height) },
  }

  sample = Sample { board: near, dpi: grid.dpi }
  expect_model_film(samples.picture_in(film, window, is_mirrored), sample, is_mirrored)
  samples.expect_model_breaks(film, sample)

  near_film = sample.film()
  expect film.spokeless_pads().size == near_film.spokeless_pads().size
  expect film.shorts == near_film.shorts.map(short => Short {
    ..short,
    at: Point { x: short.at.x + corner.x, y: short.at.y + corner.y },
  })
}

fn expect_model_film(written: Picture, sample: Sample, is_mirrored: Bool) {
  picture = if is_mirrored { written.map(row => row.reversed()) } else { copy written }
  expect as_text(picture) == as_text(model.film(sample.board, sample.dpi))
  rules.expect_kept(picture, sample)
}

// Compares all that a run writes and reports.
fn expect_plain_answers(sample: Sample, is_mirrored: Bool) {
  (fast, plain) = (sample.film(), plain_film.Film.new(sample.board, Grid { dpi: sample.dpi }))
  expect fast.shorts == plain.shorts.map(short => Short { nets: short.nets, at: short.at })
  expect fast.spokeless_pads() == plain.spokeless_pads()

  expect samples.file_of(fast, Style { is_mirrored }) == plain_pbm.file_of(plain, none, is_mirrored)
  expect samples.file_of(fast, Style { subject: :marks, is_mirrored })
    == plain_pbm.file_of(plain, plain_marks.Marks.new(plain), is_mirrored)
}

test "a finer film is the plain version's" (seed: u64, is_mirrored: Bool) {
  sample = samples.generated(seed)
  expect_plain_answers(Sample { ..sample, dpi: sample.dpi * (1 + Int(seed % 6)) }, is_mirrored)
}

// The shapes are up to a meter long, so their arcs are too large for floats and their sides cross
// at shallow angles. Such a film is too large to compare whole, so this takes bands from one strip.
test "bands of a film whose shapes are huge are the plain version's" (seed: u64) {
  var rng = random.new(seed)
  dpi = 600 + rng.below(600)
  sample = Sample { board: samples.scaled(samples.generated(seed).board, times: 71, over: 1), dpi }
  (fast, plain) = (sample.film(), plain_film.Film.new(sample.board, Grid { dpi }))
  expect fast.shorts == plain.shorts.map(short => Short { nets: short.nets, at: short.at })
  expect fast.spokeless_pads() == plain.spokeless_pads()

  plot = fast.plot(rng.below(fast.strips.count()))
  var copper = Plotter.new(fast.area.columns.size(), is_mirrored: false)
  samples.each_band(plot, band => {
    copper.draw(plot, band)
    if rng.below(16) > 0 { return }
    row_bytes = fast.area.columns.size().ceil_div(8)
    from = band.from % plain_bands.height * row_bytes
    expected = plain.draw(band.from / plain_bands.height).bytes()
    expect copper.band() == expected[from..from + band.size() * row_bytes]
  })
}

const blinker: [u8] = embed "../examples/blinker.board"

test "the example board's film is the plain version's" {
  dpi = each(300, 1200)
  expect_plain_answers(
    Sample { board: artwork.parse(blinker, Grid { dpi }.thinnest()), dpi },
    dpi == 300,
  )
}

test "each shape of pad has its dots, and a track is cut off by the edge" {
  sample = samples.parsed("""
    board 2.4 1.2
    pad A circle 0.6 0.4,0.4
    pad A rect 0.4 0.6 1.1,0.4
    pad A oval 0.8 0.4 1.9,0.3
    track A 0.2 0,1 1.8,1 2.4,0.7
    """)
  expect as_text(sample.picture()) == """
    ........................
    ..####...####...######..
    .######..####..########.
    .######..####..########.
    .######..####...######..
    .######..####...........
    ..####...####..........#
    .....................###
    ...................####.
    #####################...
    ###################.....
    ........................
    """
}

// The first hole's edge passes through the centers of four dots.
test "holes are white in a pad, in a track and on each other" {
  sample = samples.parsed("""
    board 2.4 1.1
    hole 0.4 0.55,0.55
    pad A rect 0.9 0.9 0.55,0.55
    track A 0.9 0.55,0.55 2.4,0.55
    hole 0.4 1.6,0.5 1.8,0.6
    """)
  expect as_text(sample.picture()) == """
    ........................
    .#######################
    .#######################
    .####.#########..#######
    .###...#######.....#####
    .##.....######......####
    .###...########.....####
    .####.###########..#####
    .#######################
    .#######################
    ........................
    """
}

test "the mirrored film is an exact reflection" (seed: u64) {
  sample = samples.generated(seed)
  expect sample.picture(is_mirrored: true) == sample.picture().map(row => row.reversed())
}

// For src/marks.tests, which can't set a film's shorts.
pub fn film_with_shorts(sample: Sample, points: [Point]) -> Film {
  var film = sample.film()
  film.shorts = points.map(at => Short { nets: (Net(0), Net(1)), at })
  film
}

test "a pad gets the spokes that fit, and no stub toward another net" {
  sample = samples.parsed("""
    board 2.6 1.8
    clearance 0.1
    relief 0.3 0.2
    pad GND rect 0.6 0.6 0.9,0.9
    track OUT 0.2 1.8,0.7 1.8,1.1
    fill GND 0,0 2.6,0 2.6,1.8 0,1.8
    """)
  expect as_text(sample.picture()) == """
    ##########################
    ##########################
    ##########################
    ####....##....############
    ###.....##.....#....######
    ###.....##...........#####
    ###...######.....##..#####
    ###...######.....##..#####
    ############.....##..#####
    ############.....##..#####
    ###...######.....##..#####
    ###...######.....##..#####
    ###.....##...........#####
    ###.....##.....#....######
    ####....##....############
    ##########################
    ##########################
    ##########################
    """
}

test "a piece of fill stays only while something leads from it to a pad" {
  split = """
    board 20 20
    pad GND circle 1 2,2
    track OUT 0.3 0,10 15,10
    fill GND 0,0 14,0 14,20 0,20
    """
  expect samples.parsed(split).picture()[50][50]
  expect not samples.parsed(split).picture()[150][50]

  // The first track leads nowhere, and the second goes around the fill's outside to the other half.
  expect not samples.parsed(split + "\ntrack GND 0.3 13,15 18,15").picture()[150][50]
  expect samples.parsed(split + "\ntrack GND 0.3 13,15 18,15 18,5 13,5").picture()[150][50]

  // Another net's pad is no help.
  expect not samples.parsed(split + "\npad OUT circle 1 9,18").picture()[150][50]
}

test "fill that only a cut track fed is removed, and what's left of the track stays" {
  fed = "board 20 10\npad A circle 1 2,5\ntrack A 0.4 2,5 15,5\nfill A 12,1 19,1 19,9 12,9\n"
  expect samples.parsed(fed + each("", "hole 1 7,5.5", "hole 1 7,5\npad A circle 2 7,5"))
    .picture()[20][150]

  cut = samples.parsed(fed + each("hole 1 7,5", "hole 1 7,5\npad B circle 2 7,5")).picture()
  expect not cut[20][150] and cut[50][140]
}

// Row 64 is the first of the second strip.
test "a corner that touches doesn't keep a piece of fill" {
  row = each(20, 64)
  y = F64(row) / 10.0
  sample = samples.parsed("""
    board 4 8
    pad GND circle 0.4 1,1
    fill GND 0,0 2,0 2,{y} 0,{y}
    fill GND 2,{y} 4,{y} 4,8 2,8
    """)
  expect sample.picture()[row - 1][19] and not sample.picture()[row][20]
}

// The two margins stop just short of the seam, so the neck between them has no dot.
test "a neck without a dot, where two fills abut, doesn't keep a piece of fill" {
  sample = samples.parsed("""
    board 4 6
    clearance 0
    relief 0.2 0.2
    pad GND circle 0.4 2,0.6
    pad OUT circle 2 0.84,3 3.16,3
    fill GND 0,0 2,0 2,6 0,6
    fill GND 2,0 4,0 4,6 2,6
    """)
  expect sample.picture()[15][20] and not sample.picture()[50][20]
  expect_model_film(sample.picture(), sample, is_mirrored: false)
}

test "a pad in the board's last corner holds its fill" {
  sample =
    samples.parsed("board 3 3\npad A circle 0.2 3,3\ntrack A 0.2 3,3 1,1\nfill A 0,0 3,0 3,3 0,3")
  expect sample.picture()[0][29]
}

test "a coarse film is refused or is the model's" {
  text = """
    board 30 30
    pad A circle 8 9,9 30,30
    track B 4 0,25 25,0
    fill A 0,0 30,0 30,30 0,30
    {each("", "relief 3 3")}
    """
  dpi = each(1, 17, 20, 100, 169, 170)
  board = artwork.parse(text, Grid { dpi }.thinnest()) catch _ {
    expect dpi < if text.contains("relief") { 17 } else { 170 }
    return
  }

  expect as_text(Sample { board, dpi }.picture()) == as_text(model.film(board, dpi))
}

// In its last row, the track's left side has a greater position than its right side.
test "a track that only touches its last row is the model's" {
  text = """
    board 0.3 0.2
    clearance 0.01
    relief 0.01 0.01
    pad A circle 0.02 0.03,0.03
    track {each("A", "B")} 0.031 0.163,0.133 0.133,0.134
    {each("", "fill A 0,0 0.3,0 0.3,0.2 0,0.2")}
    """
  sample = Sample { board: artwork.parse(text, 6), dpi: 9600 }
  expect_model_film(sample.picture(), sample, is_mirrored: false)
}

// The boards' fills abut, and some pieces only reach a pad through the next board.
test "a panel is the plain version's, with its nets shared or named apart" {
  is_shared = each(true, false)
  var text = "board 24 16\nclearance 0.2\nrelief 0.25 0.3\n"
  for index in 0..6 {
    (x, y) = (index % 3 * 8, index / 3 * 8)
    (ground, supply) = if is_shared { ("G", "V") } else { ("G{index}", "V{index}") }
    text.add("""
      pad {ground} {["circle 1.2", "rect 1 1.4", "oval 1.6 0.8"][index % 3]} {x + 2},{y + 2}
      pad {if index == 4 { "X" } else { supply }} circle 0.8 {x + 6},{y + 6}
      track S{index} 0.25 {x},{y + 5} {x + 3},{y + 5} {x + 5},{y + 2} {x + 5},{y}
      fill {ground} {x},{y} {x + 8},{y} {x + 8},{y + 8} {x},{y + 8}
      fill {supply} {x + 4},{y + 4} {x + 8},{y + 4} {x + 8},{y + 8} {x + 4},{y + 8}
      clear {x + 1},{y + 6} {x + 3},{y + 7} {x + 1},{y + 8}

      """)
  }

  expect_plain_answers(Sample { board: artwork.parse(text, 50), dpi: 1270 }, is_mirrored: is_shared)
}
