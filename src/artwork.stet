// Reads the text that describes a board. README.md gives its format.
import ./board { Board, Fill, Hole, Length, Millimeters, Net, Pad, PadShape, Point, Relief, Track }

pub data Mistake { line: Int, problem: Problem }

pub table Problem   | message: Str {
  not_utf8          | "the line isn't UTF-8"
  no_board          | "the file has to begin with `board WIDTH HEIGHT`"
  unknown_keyword   | "expected clearance, spacing, relief, ring, pilot, pad, track, hole, fill or clear"
  repeated          | "board, clearance, spacing and relief can each be given only once"
  repeated_drilling | "ring and pilot can each be given only once"
  bad_clearance     | "expected `clearance DISTANCE`"
  bad_spacing       | "expected `spacing DISTANCE`"
  bad_relief        | "expected `relief GAP SPOKE`"
  bad_ring          | "expected `ring WIDTH`"
  bad_pilot         | "expected `pilot DIAMETER`"
  bad_pad           | "expected `pad NET`, then `circle D`, `rect W H` or `oval W H`, then points"
  bad_track         | "expected `track NET WIDTH` and at least two points"
  bad_hole          | "expected `hole DIAMETER` and at least one point"
  bad_fill          | "expected `fill NET` and at least three points"
  bad_clear         | "expected `clear` and at least three points"
  bad_net           | "a net's name can't contain a comma"
  bad_length        | "a length is from 0 to 1000 mm, with at most three decimals"
  bad_point         | "expected a point, written as X,Y with no space"
  off_board         | "a point is outside the board"
  too_thin          | "a size is less than two dots, so enlarge it or raise --dpi"
  default_too_thin  | "the default relief is less than two dots, so add a `relief` line or raise --dpi"
}

// Refuses any copper, gap or hole that's under `thinnest`, since the film could lose or break it.
pub fn parse(text: [u8], thinnest: Int) -> Board {
  var reading = Reading.new(thinnest)
  reading.add(text)
  reading.finish()
}

// Parses a text that comes in pieces, so that it's never whole in memory.
pub type Reading {
  thinnest: Int,
  parser: Parser? = none,
  line: Int = 0,
  unfinished: List<u8> = [],  // The start of the next line.
  is_after_return: Bool = false,
  mistake: Mistake? = none,  // The first.
}

pub fn Reading.new(thinnest: Int) -> Reading { Reading { thinnest } }

// A line ends at a line feed, a carriage return, or both in the order CR LF, even in two pieces.
pub fn Reading.add(edit self, piece: [u8]) {
  text = if @is_after_return { piece.strip_prefix("\n") else piece } else { piece }
  if piece.last() is some(last) { @is_after_return = last == '\r' }
  if text.find('\r') is none {
    @add_with_line_feeds(text)
  } else {
    @add_with_line_feeds(text.replace("\r\n", "\n").replace("\r", "\n"))
  }
}

fn Reading.add_with_line_feeds(edit self, piece: [u8]) {
  (first, some(rest)) = piece.cut('\n') else return @unfinished.extend(piece)
  @add_lines(concat([@unfinished, first]))
  (lines, last) = rest.cut_last('\n')
  if last is not none { @add_lines(lines) }
  @unfinished = copy (last else rest)
}

fn Reading.add_lines(edit self, text: [u8]) {
  var words = List<Str>()
  for bytes in text.split('\n') {
    if @mistake is not none { return }
    @line += 1
    {
      (content, _comment) =
        (if @line == 1 { bytes.strip_prefix("\u{feff}") else bytes } else { bytes }).cut('#')
      words.clear()
      for word in (content.utf8() else fail Problem.not_utf8).words() { words.push(word) }
      if words.is_empty() { continue }
      if edit @parser is some(started) {
        started.add(words[0], words[1..], @line)
      } else {
        @parser = Parser.start(words, @thinnest)
      }
    } catch problem {
      @mistake = Mistake { line: @line, problem }
    }
  }
}

pub fn Reading.finish(take self) -> Board {
  @add_lines(replace(edit @unfinished, []))
  if @mistake is some(mistake) { fail mistake }
  var finished = take @parser else fail Mistake { line: 1, problem: :no_board }

  // A `relief` line has been checked already, and a board with no fill doesn't use the relief.
  relief = finished.board.relief
  if not finished.board.fills.is_empty() and min(relief.gap, relief.spoke) < @thinnest {
    fail Mistake { line: 1, problem: :default_too_thin }
  }

  finished.board.nets.reserve_exact(finished.nets.size)
  for name, _ in take finished.nets { finished.board.nets.push(name) }
  finished.board
}

type Parser {
  board: Board,
  thinnest: Int,
  nets: Map<Text, Net> = Map(),
  has_clearance: Bool = false,
  has_spacing: Bool = false,
  has_relief: Bool = false,
  has_ring: Bool = false,
}

fn Parser.start(words: [Str], thinnest: Int) -> Parser {
  ["board", width, height] = words else fail Problem.no_board
  board = Board { width: parse_size(width, thinnest), height: parse_size(height, thinnest) }
  Parser { board, thinnest }
}

fn Parser.add(edit self, keyword: Str, words: [Str], line: Int) {
  match keyword {
    "board" => fail Problem.repeated
    "clearance" => @set_clearance(words)
    "spacing" => @set_spacing(words)
    "relief" => @set_relief(words)
    "ring" => @set_ring(words)
    "pilot" => @set_pilot(words)
    "pad" => @add_pads(words)
    "track" => @add_track(words)
    "hole" => @add_holes(words, line)
    "fill" => @add_fill(words)
    "clear" => @add_cleared(words)
    else => fail Problem.unknown_keyword
  }
}

fn Parser.set_clearance(edit self, words: [Str]) {
  [distance] = words else fail Problem.bad_clearance
  if replace(edit @has_clearance, true) { fail Problem.repeated }
  @board.clearance = parse_length(distance)
}

fn Parser.set_spacing(edit self, words: [Str]) {
  [distance] = words else fail Problem.bad_spacing
  if replace(edit @has_spacing, true) { fail Problem.repeated }
  @board.spacing = parse_length(distance)
}

fn Parser.set_relief(edit self, words: [Str]) {
  [gap, spoke] = words else fail Problem.bad_relief
  if replace(edit @has_relief, true) { fail Problem.repeated }
  @board.relief = Relief { gap: parse_size(gap, @thinnest), spoke: parse_size(spoke, @thinnest) }
}

fn Parser.set_ring(edit self, words: [Str]) {
  [width] = words else fail Problem.bad_ring
  if replace(edit @has_ring, true) { fail Problem.repeated_drilling }
  @board.ring = parse_length(width)
}

fn Parser.set_pilot(edit self, words: [Str]) {
  [diameter] = words else fail Problem.bad_pilot
  if @board.pilot is not none { fail Problem.repeated_drilling }
  @board.pilot = parse_size(diameter, @thinnest)
}

fn Parser.add_pads(edit self, words: [Str]) {
  (shape, across, down, centers) = match words {
    [_, "circle", diameter, _, ..] => (PadShape.oval, diameter, diameter, words[3..])
    [_, "oval", across, down, _, ..] => (PadShape.oval, across, down, words[4..])
    [_, "rect", across, down, _, ..] => (PadShape.rect, across, down, words[4..])
    else => fail Problem.bad_pad
  }

  net = @net(words[0])
  width = parse_size(across, @thinnest)
  height = parse_size(down, @thinnest)
  for word in centers {
    @board.pads.push(Pad { net, shape, width, height, center: @point(word) })
  }
}

fn Parser.add_track(edit self, words: [Str]) {
  if words.size < 4 { fail Problem.bad_track }
  net = @net(words[0])
  width = parse_size(words[1], @thinnest)
  var from = @point(words[2])
  for word in words[3..] {
    to = @point(word)
    @board.tracks.push(Track { net, width, from, to })
    from = to
  }
}

fn Parser.add_holes(edit self, words: [Str], line: Int) {
  if words.size < 2 { fail Problem.bad_hole }
  diameter = parse_size(words[0], @thinnest)
  for word in words[1..] {
    @board.holes.push(Hole { diameter, center: @point(word), line })
  }
}

fn Parser.add_fill(edit self, words: [Str]) {
  if words.size < 4 { fail Problem.bad_fill }
  fill = Fill { net: @net(words[0]), corners: @points(words[1..]) }
  @board.fills.push(fill)
}

fn Parser.add_cleared(edit self, words: [Str]) {
  if words.size < 3 { fail Problem.bad_clear }
  corners = @points(words)
  @board.cleared.push(corners)
}

// Returns the net with this name, and adds it if it's new.
fn Parser.net(edit self, name: Str) -> Net {
  // Otherwise a fill with no name would take its first corner for one.
  if name.has(',') { fail Problem.bad_net }
  net = @nets.get_or_insert(name, Net(@nets.size))
  net
}

fn Parser.points(self, words: [Str]) -> List<Point> { words.map(word => @point(word)) }

inline fn Parser.point(self, word: Str) -> Point {
  point = usual_point(word) else any_point(word)
  if point.x > @board.width or point.y > @board.height { fail Problem.off_board }
  point
}

fn any_point(word: Str) -> Point {
  (x, some(y)) = word.cut(',') else fail Problem.bad_point
  Point { x: any_length(x), y: any_length(y) }
}

fn parse_length(word: Str) -> Length {
  if usual_length(word, 0) is some((length, end)) and end == word.size {
    length
  } else {
    any_length(word)
  }
}

fn any_length(word: Str) -> Length {
  millimeters = Millimeters.read(word) else fail Problem.bad_length
  Length.of(millimeters.units) else fail Problem.bad_length
}

inline fn usual_point(word: [u8]) -> Point? {
  (x, comma) = try usual_length(word, 0)
  if word.get(comma) != ',' { return none }
  (y, end) = try usual_length(word, comma + 1)
  if end == word.size { Point { x, y } } else { none }
}

// Reads one to three digits, and up to three decimals, which is how nearly every length is written.
// Returns the length and where it ends.
inline fn usual_length(word: [u8], start: Size) -> (Length, Size)? {
  var at = start, micrometers = 0
  while at < start + 3 and word.get(at) is some(byte) and byte.is_digit() {
    (at, micrometers) = (at + 1, micrometers * 10 + Int(byte - '0') * 1000)
  }

  if at == start { return none }
  if word.get(at) == '.' {
    at += 1
    for unit in [100, 10, 1] {
      if word.get(at) is some(byte) and byte.is_digit() {
        (at, micrometers) = (at + 1, micrometers + Int(byte - '0') * unit)
      }
    }
  }

  (Length(micrometers), at)
}

fn parse_size(word: Str, thinnest: Int) -> Length {
  size = parse_length(word)
  if size < thinnest { fail Problem.too_thin }
  size
}
