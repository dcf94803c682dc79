// Boards for tests, and the films that the program makes of them.
import random
import ./artwork
import ./board { Board, Fill, Length, Net, Pad, PadShape, Point, Relief, Track }
import ./film { Film }
import ./grid { Dpi, Grid }
import ./pbm

pub data Sample { board: Board, dpi: Dpi }

// At 254 dpi, a dot is 0.1 mm.
pub fn written(text: Str) -> Sample { Sample { board: artwork.parse(text, 200), dpi: 254 } }

type Dice { rng: random.Rng, step: Int, width: Length = 0, height: Length = 0 }

fn Dice.length(edit self, low: Int, high: Int) -> Length {
  Length(low + @rng.below((high - low) / @step + 1) * @step)
}

fn Dice.point(edit self) -> Point { Point { x: @length(0, @width), y: @length(0, @height) } }

fn Dice.net(edit self) -> Net { Net(@rng.below(3)) }

// Its sides may cross each other.
fn Dice.polygon(edit self) -> List<Point> { List.filled_by(3 + @rng.below(4), _ => @point()) }

// A board of three nets that's up to three words wide and three bands high. Half of these are on a
// grid of half dots, where edges often pass through the centers of dots.
pub fn generated(seed: u64) -> Sample {
  var rng = random.new(seed)
  (dpi, step) = if rng.below(2) == 0 { (254, 50) } else { (255 + rng.below(50), 1) }
  var dice = Dice { rng, step }
  dice.width = dice.length(200, 14_000)
  dice.height = dice.length(200, 14_000)
  var board = Board {
    width: dice.width,
    height: dice.height,
    clearance: dice.length(0, 500),
    relief: Relief { gap: dice.length(200, 500), spoke: dice.length(200, 600) },
    nets: ["A", "B", "C"],
  }

  for _ in 0..dice.rng.below(10) {
    shape = PadShape.all[dice.rng.below(2)]
    (width, height) = (dice.length(200, 2000), dice.length(200, 2000))
    board.pads.push(Pad { net: dice.net(), shape, width, height, center: dice.point() })
  }

  for _ in 0..dice.rng.below(7) {
    (from, end) = (dice.point(), dice.point())
    to = [end, end, Point { ..end, x: from.x }, Point { ..end, y: from.y }][dice.rng.below(4)]
    board.tracks.push(Track { net: dice.net(), width: dice.length(200, 700), from, to })
  }

  if dice.rng.below(3) > 0 {
    (right, bottom) = (board.width, board.height)
    corners = [(0, 0), (right, 0), (right, bottom), (0, bottom)].map(((x, y)) => Point {
      x: i32(x),
      y: i32(y),
    })

    board.fills.push(Fill { net: dice.net(), corners })
  }

  for _ in 0..dice.rng.below(4) {
    board.fills.push(Fill { net: dice.net(), corners: dice.polygon() })
  }

  if dice.rng.below(3) == 0 { board.cleared.push(dice.polygon()) }
  Sample { board, dpi }
}

// Rows of dots, where true is black.
pub type Picture = List<List<Bool>>

// Reads a PBM file back, and expects its padding to be white.
pub fn decode(file: [u8]) -> Picture {
  lines = file.split('\n').list()
  expect lines[0] == "P4".bytes
  [width, height] = lines[2].words().filter_map(word => word.to_int()) else panic("no size")
  body = file[lines[..3].sum(line => line.size + 1)..]
  row_bytes = width.ceil_div(8)
  expect body.size == row_bytes * height
  body.chunks(row_bytes).map(bytes => {
    var dots = List.filled_by(row_bytes * 8, x => (bytes[x / 8] >> (7 - x % 8)) % 2 == 1)
    padding = dots.split_off(width)
    expect not padding.has(true)
    dots
  })
}

pub fn Sample.film(self) -> Film { Film.new(@board, Grid { dpi: @dpi }) }

pub fn Sample.picture(self, is_mirrored: Bool = false) -> Picture {
  var file = List<u8>()
  pbm.write(@film(), is_mirrored, bytes => file.extend(bytes))
  decode(file)
}

pub fn drawn(picture: Picture) -> Text {
  picture.map(row => row.map(is_black => if is_black { "#" } else { "." }).join("")).join("\n")
}
