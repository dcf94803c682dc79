// Boards for tests, and the films that the program makes of them.
import random
import ./artwork
import ./board { Board, Fill, Hole, Length, Net, Pad, PadShape, Point, Relief, Track }
import ./film { Film }
import ./grid { Area, Dpi, Grid, Run, Span }
import ./holes
import ./layout { Layout }
import ./model
import ./writer { Style }
import ./plotter { Plot, band_height }

pub data Sample { board: Board, dpi: Dpi }

// The board that a text gives, at 254 dpi, where a dot is 0.1 mm.
pub fn parsed(text: Str) -> Sample { Sample { board: artwork.parse(text, 200), dpi: 254 } }

type Dice { rng: random.Rng, step: Int, width: Length = 0, height: Length = 0 }

fn Dice.length(edit self, low: Int, high: Int) -> Length {
  Length(low + @rng.below((high - low) / @step + 1) * @step)
}

fn Dice.point(edit self) -> Point { Point { x: @length(0, @width), y: @length(0, @height) } }

fn Dice.near(edit self, point: Point, reach: Int) -> Point {
  (x, y) = (point.x + @length(0, 2 * reach) - reach, point.y + @length(0, 2 * reach) - reach)
  Point {
    x: Length((x / @step * @step).clamp(0, @width)),
    y: Length((y / @step * @step).clamp(0, @height)),
  }
}

fn Dice.net(edit self) -> Net { Net(@rng.below(3)) }

// Its sides may cross each other.
fn Dice.polygon(edit self) -> List<Point> { List.filled_by(3 + @rng.below(4), _ => @point()) }

// A board of three nets, which by default is up to 140 dots each way. Half of these are on a grid
// of half dots, where edges often pass through the centers of dots. Two in three get holes.
pub fn generated(
  seed: u64,
  max_width: Int = 14_000,
  heights: (Int, Int) = (200, 14_000),
) -> Sample {
  var rng = random.new(seed)
  (dpi, step) = if rng.below(2) == 0 { (254, 50) } else { (255 + rng.below(50), 1) }
  var dice = Dice { rng, step }
  dice.width = dice.length(200, max_width)
  dice.height = dice.length(heights.0, heights.1)
  var board = Board {
    width: dice.width,
    height: dice.height,
    clearance: dice.length(0, 500),
    relief: Relief { gap: dice.length(200, 500), spoke: dice.length(200, 600) },
    nets: ["A", "B", "C"],
  }

  for _ in 0..dice.rng.below(10) {
    shape = PadShape.all[dice.rng.below(2)]
    (width, height) = (dice.length(200, 2000), dice.length(200, 2000))
    board.pads.push(Pad { net: dice.net(), shape, width, height, center: dice.point() })
  }

  for _ in 0..dice.rng.below(7) {
    (from, end) = (dice.point(), dice.point())
    to = [end, end, Point { ..end, x: from.x }, Point { ..end, y: from.y }][dice.rng.below(4)]
    board.tracks.push(Track { net: dice.net(), width: dice.length(200, 700), from, to })
  }

  if dice.rng.below(3) > 0 {
    (right, bottom) = (board.width, board.height)
    corners = [(0, 0), (right, 0), (right, bottom), (0, bottom)].map(((x, y)) => Point {
      x: i32(x),
      y: i32(y),
    })

    board.fills.push(Fill { net: dice.net(), corners })
  }

  for _ in 0..dice.rng.below(4) {
    board.fills.push(Fill { net: dice.net(), corners: dice.polygon() })
  }

  if dice.rng.below(3) == 0 { board.cleared.push(dice.polygon()) }
  bare = Sample { board, dpi }
  if dice.rng.below(3) == 0 { bare } else { bare.with_any_holes(seed).without_faults() }
}

// Adds holes, most of which are in a pad, on a track or beside the hole before. Many break an edge.
// One board in three gets pilot marks.
pub fn Sample.with_any_holes(self, seed: u64) -> Sample {
  var board = copy @board
  step = if @dpi == 254 { 50 } else { 1 }
  var dice = Dice { rng: random.new(~seed), step, width: board.width, height: board.height }
  if dice.rng.below(3) == 0 { board.pilot = dice.length(200, 500) }
  for line in 0..dice.rng.below(24) {
    var hole = Hole { diameter: dice.length(200, 2000), center: dice.point(), line }
    kind = dice.rng.below(8)
    if kind < 3 and dice.rng.choice(board.pads) is some(pad) {
      hole.diameter = dice.length(200, max(min(pad.width, pad.height) - 400, 200))
      hole.center = dice.near(pad.center, (max(pad.width, pad.height) - hole.diameter) / 4)
    } else if kind < 5 and dice.rng.choice(board.tracks) is some(track) {
      eighths = i32(dice.rng.below(9))
      x = (track.from.x * eighths + track.to.x * (8 - eighths)) / 8
      y = (track.from.y * eighths + track.to.y * (8 - eighths)) / 8
      hole.diameter = dice.length(200, 2 * track.width)
      hole.center = dice.near(Point { x, y }, 100)
    } else if kind < 7 and board.holes.last() is some(last) {
      (hole.diameter, hole.center) = (last.diameter, dice.near(last.center, last.diameter))
    }

    board.holes.push(hole)
  }

  Sample { board, dpi: @dpi }
}

// Leaves out the holes that break an edge, since the program refuses those.
pub fn Sample.without_faults(self) -> Sample {
  kept =
    @board.holes.filter(hole => model.first_fault(Board { ..@board, holes: [hole] }, @dpi) is none)
  Sample { board: Board { ..@board, holes: kept }, dpi: @dpi }
}

// Places for shorts, from top to bottom. They come in crowds, in chains at any angle and alone, and
// some are the same. On a grid of half dots, many dots are just as near to two of them.
pub fn Sample.crowded_points(self, seed: u64) -> List<Point> {
  step = if @dpi == 254 { 50 } else { 1 }
  var dice = Dice { rng: random.new(seed), step, width: @board.width, height: @board.height }
  var points = List<Point>()
  for _ in 0..1 + dice.rng.below(4) {
    (from, end, count) = (dice.point(), dice.point(), dice.rng.below(24))
    to = [end, end, Point { ..end, x: from.x }, Point { ..end, y: from.y }][dice.rng.below(4)]
    (is_chain, reach) =
      (dice.rng.below(2) == 0, max(@board.width, @board.height) >> dice.rng.below(8))
    points.push(from)
    for done in 0..count {
      points.push(
        if is_chain {
          x = (Int(from.x) * done + Int(to.x) * (count - done)) / count
          y = (Int(from.y) * done + Int(to.y) * (count - done)) / count
          dice.near(Point { x: Length(x), y: Length(y) }, 0)
        } else {
          dice.near(from, reach)
        }
      )
    }
  }

  points.sorted_by(point => (point.y, point.x))
}

// The same on a board of any size: crowds of up to `size` each way, which may be anywhere, and are
// often against an edge or level with the one before.
pub fn Sample.scattered_points(self, seed: u64, size: Int) -> List<Point> {
  (width, height) = (Length(min(size, @board.width)), Length(min(size, @board.height)))
  patch = Sample { board: Board { width, height }, dpi: @dpi }
  (right, bottom) = (@board.width - width, @board.height - height)
  var dice = Dice { rng: random.new(seed), step: 1, width: right, height: bottom }
  var points = List<Point>(), top = dice.point().y
  for _ in 0..2 + dice.rng.below(4) {
    anywhere = dice.point()
    left = [anywhere.x, anywhere.x, 0, right][dice.rng.below(4)]
    top = [top, top, top, anywhere.y, 0, bottom][dice.rng.below(6)]
    crowd = patch.crowded_points(u64(dice.rng.below(1 << 32)))
    for at in crowd.first_items(1 + (crowd.size >> dice.rng.below(8))) {
      points.push(Point { x: left + at.x, y: top + at.y })
    }
  }

  points.sorted_by(point => (point.y, point.x))
}

fn changed(board: Board, size: fn(Length) -> Length, place: fn(Point) -> Point) -> Board {
  Board {
    width: size(board.width),
    height: size(board.height),
    clearance: size(board.clearance),
    spacing: size(board.spacing),
    ring: size(board.ring),
    pilot: board.pilot.map(size),
    relief: Relief { gap: size(board.relief.gap), spoke: size(board.relief.spoke) },
    nets: board.nets,
    pads: board.pads.map(it => Pad {
      ..it,
      width: size(it.width),
      height: size(it.height),
      center: place(it.center),
    }),
    tracks: board.tracks.map(it => Track {
      ..it,
      width: size(it.width),
      from: place(it.from),
      to: place(it.to),
    }),
    holes: board.holes.map(it => Hole {
      ..it,
      diameter: size(it.diameter),
      center: place(it.center),
    }),
    fills: board.fills.map(it => Fill { net: it.net, corners: it.corners.map(place) }),
    cleared: board.cleared.map(corners => corners.map(place)),
  }
}

// Multiplies every length by `times / over`, and rounds it up.
pub fn scaled(board: Board, times: Int, over: Int) -> Board {
  changed(
    board,
    length => scaled_length(length, times, over),
    point => Point {
      x: scaled_length(point.x, times, over),
      y: scaled_length(point.y, times, over),
    },
  )
}

fn scaled_length(length: Int, times: Int, over: Int) -> Length {
  Length((length * times).ceil_div(over))
}

// The same artwork on a board of another size, with its top left corner at `corner`.
pub fn moved(board: Board, corner: Point, width: Length, height: Length) -> Board {
  artwork_there = changed(
    board,
    length => length,
    point => Point { x: point.x + corner.x, y: point.y + corner.y },
  )

  Board { ..artwork_there, width, height }
}

// Rows of dots, where true is black.
pub type Picture = List<List<Bool>>

// Reads a PBM file back, and expects its padding to be white.
pub fn decode(file: [u8]) -> Picture {
  lines = file.split('\n').list()
  expect lines[0] == "P4".bytes
  [width, height] = lines[2].words().filter_map(word => word.to_int()) else panic("no size")
  body = file[lines[..3].sum(line => line.size + 1)..]
  row_bytes = width.ceil_div(8)
  expect body.size == row_bytes * height
  body.chunks(row_bytes).map(bytes => {
    var dots = List.filled_by(row_bytes * 8, x => is_black_in(bytes, x))
    padding = dots.split_off(width)
    expect not padding.has(true)
    dots
  })
}

// Like the program, it refuses a hole that breaks an edge.
pub fn Sample.film(self) -> Film {
  placed = Layout.new(@board, Grid { dpi: @dpi })
  if holes.first_fault(placed) is some(fault) { fail fault }
  Film.new(placed)
}

pub fn expect_model_breaks(it: Film, sample: Sample) {
  expect it.breaks().map(found => (Int(found.pad), Int(found.first)))
    == model.breaks(sample.board, sample.dpi)
}

pub fn Sample.picture(self, is_mirrored: Bool = false) -> Picture {
  picture_of(@film(), is_mirrored)
}

pub fn picture_of(it: Film, is_mirrored: Bool, is_cancelable: Bool = false) -> Picture {
  decode(file_of(it, Style { is_mirrored }, is_cancelable))
}

// All the bytes that the writer gives.
pub fn file_of(it: Film, style: Style, is_cancelable: Bool = false) -> List<u8> {
  var file = List<u8>()
  writer.write(it, style, bytes => file.extend(bytes), is_cancelable)
  file
}

// Picks some dots out of the bytes as they're written, so the film can be of any size.
pub fn picture_in(it: Film, window: Area, is_mirrored: Bool) -> Picture {
  row_bytes = it.area.columns.size().ceil_div(8)
  var picture = Picture(), top: Int? = none
  writer.write(it, Style { is_mirrored }, bytes => {
    // The first piece is the header, and each of the others is whole rows.
    from = replace(edit top, 0) else return
    rows = Span { from, to: from + bytes.size / row_bytes }
    top = rows.to
    for y in max(from, window.rows.from)..min(rows.to, window.rows.to) {
      row = bytes.chunk(y - from, row_bytes)
      picture.push(
        List.filled_by(window.columns.size(), x => is_black_in(row, window.columns.from + x))
      )
    }
  })

  expect top == it.area.rows.to
  picture
}

pub fn each_band(plot: Plot, found: fn(Span)) {
  for top in plot.rows.from..plot.rows.to by band_height { found(plot.band_at(top)) }
}

pub fn is_black_in(row: [u8], x: Int) -> Bool { (row[x / 8] >> (7 - x % 8)) % 2 == 1 }

// A line for each row, with # for black.
pub fn as_text(picture: Picture) -> Text {
  picture.map(row => row.map(is_black => if is_black { "#" } else { "." }).join("")).join("\n")
}

// The black dots of such a text.
pub fn runs_of(picture: Str) -> List<Run> {
  var runs = List<Run>()
  for y, line in picture.lines() {
    var x = 0
    for stretch in line.bytes.chunks_by(dot => dot) {
      if stretch[0] == '#' { runs.push(Run.new(y, x, x + stretch.size)) }
      x += stretch.size
    }
  }

  runs
}
