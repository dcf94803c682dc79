const every_kind = """
  # A comment, and then a blank line.

  board 20 10.5
  clearance 0.25
  spacing 0.001
  relief 0.5 0.6
  pad GND circle 1.6 2,3 4.54,3  # Two pads.
  pad OUT rect 1 2 20,10.5
  track OUT 0.4 0,0 5,5 9,5
  fill GND 0,0 20,0 0,10
  clear 1,1 2,1 1,2
  hole 0.8 2,3 15,5
  """

fn at(x: Length, y: Length) -> Point { Point { x, y } }

test "every kind of line is read" {
  (ground, out) = (Net(0), Net(1))
  expect parse(every_kind, 50) == Board {
    width: 20_000,
    height: 10_500,
    clearance: 250,
    spacing: 1,
    relief: Relief { gap: 500, spoke: 600 },
    nets: ["GND", "OUT"],
    pads: [
      Pad { net: ground, shape: :oval, width: 1600, height: 1600, center: at(2000, 3000) },
      Pad { net: ground, shape: :oval, width: 1600, height: 1600, center: at(4540, 3000) },
      Pad { net: out, shape: :rect, width: 1000, height: 2000, center: at(20_000, 10_500) },
    ],
    tracks: [
      Track { net: out, width: 400, from: at(0, 0), to: at(5000, 5000) },
      Track { net: out, width: 400, from: at(5000, 5000), to: at(9000, 5000) },
    ],
    holes: [
      Hole { diameter: 800, center: at(2000, 3000), line: 12 },
      Hole { diameter: 800, center: at(15_000, 5000), line: 12 },
    ],
    fills: [Fill { net: ground, corners: [at(0, 0), at(20_000, 0), at(0, 10_000)] }],
    cleared: [[at(1000, 1000), at(2000, 1000), at(1000, 2000)]],
  }
}

test "a file from Windows is read as one with line feeds is" {
  expect parse("\u{feff}" + every_kind.replace("\n", "\r\n"), 50) == parse(every_kind, 50)
}

test "the board comes first" {
  text = each("", "# empty", "pad A circle 1 1,1", "board 5")
  expect parse(text, 50) fails Mistake { line: 1, problem: :no_board }
}

fn problem_in(line: [u8]) -> Problem? {
  _ = parse(concat(["board 10 10\n", line]), 50) catch mistake { return mistake.problem }
  none
}

test "each mistake is named" {
  expect problem_in("via A 1,1") == :unknown_keyword
  expect problem_in(each("board 1 1", "clearance 1\nclearance 1", "relief 1 1\nrelief 1 1"))
    == :repeated
  expect problem_in("clearance") == :bad_clearance
  expect problem_in("relief 1") == :bad_relief
  expect problem_in(each("pad A circle 1", "pad A rect 1 1,1", "pad A star 1 1,1")) == :bad_pad
  expect problem_in("track A 1 1,1") == :bad_track
  expect problem_in("fill A 1,1 2,2") == :bad_fill
  expect problem_in("clear 1,1 2,2") == :bad_clear
  expect problem_in("fill 0,0 9,0 9,9 0,9") == :bad_net
  expect problem_in("clearance {each("-1", "1000.001", "0.0005", "wide", "1e99")}") == :bad_length
  expect problem_in("pad A circle 1 1 1") == :bad_point
  expect problem_in(each("pad A circle 1 10.001,1", "pad A circle 1 1,10.001")) == :off_board
  expect problem_in(each("track A 0.049 1,1 2,2", "pad A rect 1 0 1,1", "relief 1 0.049"))
    == :too_thin
  expect problem_in([0xff]) == :not_utf8
  expect problem_in("track A 0.05 0,0 10,10") is none
}

test "the spacing is read as the clearance is" {
  expect parse("board 9 9", 50).spacing == 150
  expect parse("board 9 9\nspacing 0\nclearance 1", 50).spacing == 0
  expect problem_in(each("spacing", "spacing 1 1")) == :bad_spacing
  expect problem_in("spacing 1\nspacing 1") == :repeated
  expect problem_in("spacing {each("-1", "1000.001", "0.0005")}") == :bad_length
}

test "the ring is read as the clearance is" {
  expect parse("board 9 9", 50).ring == 250
  expect parse("board 9 9\nring 0.001\nspacing 1", 50).ring == 1
  expect problem_in(each("ring", "ring 1 1")) == :bad_ring
  expect problem_in("ring 0\nring 0") == :repeated_drilling
  expect problem_in("ring {each("-1", "1000.001", "0.0005")}") == :bad_length
}

test "a hole is read as a round pad is" {
  expect problem_in(each("hole", "hole 1", "hole 1,1")) == :bad_hole
  expect problem_in(each("hole A 1 1,1", "hole 1000.001 1,1")) == :bad_length
  expect problem_in("hole 1 1,1 2") == :bad_point
  expect problem_in("hole 1 1,1 10.001,1") == :off_board
  expect problem_in("hole 0.049 1,1") == :too_thin
  expect problem_in("hole 0.05 1,1\nhole 1 1,1") is none
}

test "a pilot mark is at least two dots wide" {
  expect parse("board 9 9", 50).pilot is none
  expect parse("board 9 9\npilot 0.05\nring 1", 50).pilot == 50
  expect problem_in("pilot {each("0", "0.049")}") == :too_thin
  expect problem_in(each("pilot", "pilot 1 1")) == :bad_pilot
  expect problem_in("pilot 1\npilot 1") == :repeated_drilling
}

test "the default relief has to be thick enough too, if there's a fill" {
  filled = "board 9 9\npad A circle 3 4,4\nfill A 0,0 9,0 9,9 0,9\n"
  expect parse(filled, 301) fails Mistake { line: 1, problem: :default_too_thin }
  expect parse(filled, 300).fills.size == 1
  expect parse(filled + "relief 1 1", 301).fills.size == 1
  expect parse("board 9 9", 301).fills.is_empty()
}

test "a damaged file is read or refused, without a panic" (position: u16, new_byte: u8?) {
  var text = copy every_kind.bytes
  index = Int(position) % text.size
  if new_byte is some(byte) { text[index] = byte } else { text.truncate(index) }
  _ = parse(text, 50) catch mistake { expect 1 <= mistake.line <= 13 }
}

test "the usual ways to write a point read as any other does" (choices: List<u8>) {
  word = choices.first_items(12)
    .map(choice => ["0", "1", "9", "50", ".", ".", ",", "e", "-"][choice % 9])
    .join("")
  if usual_point(word) is some(point) { expect point == any_point(word) }
  if usual_length(word, 0) is some((length, end)) { expect length == any_length(word[..end]) }
}

test "a length that's written in an unusual way is still read" {
  for word in ["1000", "1000.000", "1e3", "+1000", "0001000.0000"] {
    expect parse_length(word) == 1_000_000
  }

  expect any_point(".5,2.") == at(500, 2000)
  expect usual_point("999.999,0.07") == at(999_999, 70)
}

test "a text is read the same in pieces of any size" {
  (text, size) = ("\u{feff}" + every_kind + each("", "\n", "\n\nvia\n\nvia"), each(1, 2, 7, 40))
  var reading = Reading.new(50)
  for piece in text.bytes.chunks(size) { reading.add(piece) }
  if text.ends_with("via") {
    expect reading.finish() fails Mistake { line: 14, problem: :unknown_keyword }
  } else {
    expect reading.finish() == parse(every_kind, 50)
  }
}

type LineEnd = feed | carriage_return | both

// Each line of `every_kind` gets one of `ends`, and the text is cut into pieces of `sizes`.
test "a text is read the same however its lines end" (
  ends: [LineEnd; 12],
  sizes: List<u8>,
  has_mistake: Bool,
) {
  var text = ""
  for index, line in every_kind.lines() {
    // A line feed that came just after a carriage return would be part of the same end.
    is_ambiguous = line.is_empty() and text.ends_with("\r")
    text.add(line)
    text.add(match ends[index] {
      :feed if not is_ambiguous => "\n"
      :carriage_return => "\r"
      else => "\r\n"
    })
  }

  if has_mistake { text.add("via") }
  var reading = Reading.new(50), at = 0
  for size in sizes {
    piece = text.bytes[at..].first_items(size % 40)
    reading.add(piece)
    at += piece.size
  }

  reading.add(text.bytes[at..])
  if has_mistake {
    expect reading.finish() fails Mistake { line: 13, problem: :unknown_keyword }
  } else {
    expect reading.finish() == parse(every_kind, 50)
  }
}

test "a text is read the same wherever it's cut, even by an empty piece within a line's end" {
  text = every_kind.replace("\n", each("\r", "\r\n")).into_bytes()
  for at in 0..=text.size {
    var reading = Reading.new(50)
    for piece in [text[..at], text[at..at], text[at..]] { reading.add(piece) }
    expect reading.finish() == parse(every_kind, 50)
  }
}
