// Reads the text that describes a board. README.md gives its format.
import ./board { Board, Fill, Length, Millimeters, Net, Pad, PadShape, Point, Relief, Track }

pub data Mistake { line: Int, problem: Problem }

pub table Problem  | message: Str {
  not_utf8         | "the line isn't UTF-8"
  no_board         | "the file has to begin with `board WIDTH HEIGHT`"
  unknown_keyword  | "expected clearance, relief, pad, track, fill or clear"
  repeated         | "board, clearance and relief can each be given only once"
  bad_clearance    | "expected `clearance DISTANCE`"
  bad_relief       | "expected `relief GAP SPOKE`"
  bad_pad          | "expected `pad NET`, then `circle D`, `rect W H` or `oval W H`, then points"
  bad_track        | "expected `track NET WIDTH` and at least two points"
  bad_fill         | "expected `fill NET` and at least three points"
  bad_clear        | "expected `clear` and at least three points"
  bad_net          | "a net's name can't contain a comma"
  bad_length       | "a length is from 0 to 1000 mm, with at most three decimals"
  bad_point        | "expected a point, written as X,Y with no space"
  off_board        | "a point is outside the board"
  too_thin         | "a size is less than two dots, so enlarge it or raise --dpi"
  default_too_thin | "the default relief is less than two dots, so add a `relief` line or raise --dpi"
}

// Refuses any copper or gap that's under `thinnest`, since the film could lose or break it.
pub fn parse(text: [u8], thinnest: Int) -> Board {
  var parser: Parser? = none, line = 0
  for bytes in (text.strip_prefix("\u{feff}") else text).split('\n') {
    line += 1
    {
      (content, _comment) = bytes.cut('#')
      words = (content.utf8() else fail Problem.not_utf8).words().list()
      if words.is_empty() { continue }
      if edit parser is some(started) {
        started.add(words[0], words[1..])
      } else {
        parser = Parser.start(words, thinnest)
      }
    } catch problem {
      fail Mistake { line, problem }
    }
  }

  finished = take parser else fail Mistake { line: 1, problem: :no_board }

  // A `relief` line has been checked already, and a board with no fill doesn't use the relief.
  relief = finished.board.relief
  if not finished.board.fills.is_empty() and min(relief.gap, relief.spoke) < thinnest {
    fail Mistake { line: 1, problem: :default_too_thin }
  }

  finished.board
}

type Parser {
  board: Board,
  thinnest: Int,
  nets: Map<Text, Net> = Map(),
  has_clearance: Bool = false,
  has_relief: Bool = false,
}

fn Parser.start(words: [Str], thinnest: Int) -> Parser {
  ["board", width, height] = words else fail Problem.no_board
  board = Board { width: parse_size(width, thinnest), height: parse_size(height, thinnest) }
  Parser { board, thinnest }
}

fn Parser.add(edit self, keyword: Str, words: [Str]) {
  match keyword {
    "board" => fail Problem.repeated
    "clearance" => @set_clearance(words)
    "relief" => @set_relief(words)
    "pad" => @add_pads(words)
    "track" => @add_track(words)
    "fill" => @add_fill(words)
    "clear" => @add_cleared(words)
    else => fail Problem.unknown_keyword
  }
}

fn Parser.set_clearance(edit self, words: [Str]) {
  [distance] = words else fail Problem.bad_clearance
  if replace(edit @has_clearance, true) { fail Problem.repeated }
  @board.clearance = parse_length(distance)
}

fn Parser.set_relief(edit self, words: [Str]) {
  [gap, spoke] = words else fail Problem.bad_relief
  if replace(edit @has_relief, true) { fail Problem.repeated }
  @board.relief = Relief { gap: parse_size(gap, @thinnest), spoke: parse_size(spoke, @thinnest) }
}

fn Parser.add_pads(edit self, words: [Str]) {
  (shape, across, down, centers) = match words {
    [_, "circle", diameter, _, ..] => (PadShape.oval, diameter, diameter, words[3..])
    [_, "oval", across, down, _, ..] => (PadShape.oval, across, down, words[4..])
    [_, "rect", across, down, _, ..] => (PadShape.rect, across, down, words[4..])
    else => fail Problem.bad_pad
  }

  net = @net(words[0])
  width = parse_size(across, @thinnest)
  height = parse_size(down, @thinnest)
  for center in @points(centers) { @board.pads.push(Pad { net, shape, width, height, center }) }
}

fn Parser.add_track(edit self, words: [Str]) {
  if words.size < 4 { fail Problem.bad_track }
  net = @net(words[0])
  width = parse_size(words[1], @thinnest)
  path = @points(words[2..])
  for i in 1..path.size {
    @board.tracks.push(Track { net, width, from: path[i - 1], to: path[i] })
  }
}

fn Parser.add_fill(edit self, words: [Str]) {
  if words.size < 4 { fail Problem.bad_fill }
  fill = Fill { net: @net(words[0]), corners: @points(words[1..]) }
  @board.fills.push(fill)
}

fn Parser.add_cleared(edit self, words: [Str]) {
  if words.size < 3 { fail Problem.bad_clear }
  corners = @points(words)
  @board.cleared.push(corners)
}

// Returns the net with this name, and adds it if it's new.
fn Parser.net(edit self, name: Str) -> Net {
  // Otherwise a fill with no name would take its first corner for one.
  if name.has(',') { fail Problem.bad_net }
  if @nets.get(name) is some(known) { return known }

  net = Net(@board.nets.size)
  @board.nets.push(name)
  @nets[name] = net
  net
}

fn Parser.points(self, words: [Str]) -> List<Point> {
  words.map(word => {
    (x, some(y)) = word.cut(',') else fail Problem.bad_point
    point = Point { x: parse_length(x), y: parse_length(y) }
    if point.x > @board.width or point.y > @board.height { fail Problem.off_board }
    point
  })
}

fn parse_length(word: Str) -> Length {
  millimeters = Millimeters.read(word) else fail Problem.bad_length
  Length.of(millimeters.units) else fail Problem.bad_length
}

fn parse_size(word: Str, thinnest: Int) -> Length {
  size = parse_length(word)
  if size < thinnest { fail Problem.too_thin }
  size
}
