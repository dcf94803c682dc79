import ./grid { Grid }
import ./model
import ./samples { Sample }

// The faulty hole's line, and its pad.
fn fault_on(sample: Sample) -> (Int, Int?)? {
  fault = try first_fault(Layout.new(sample.board, Grid { dpi: sample.dpi }))
  (fault.hole.line, fault.pad.map(pad => Int(pad)))
}

test "the first hole that breaks an edge is the model's" (seed: u64) {
  var sample = samples.generated(seed).with_any_holes(seed)
  while not sample.board.holes.is_empty() {
    expect fault_on(sample) == model.first_fault(sample.board, sample.dpi)
    _ = sample.board.holes.remove(0)
  }
}

fn fault_in(lines: Str) -> (Int, Int?)? { fault_on(samples.parsed("board 10 8\n{lines}")) }

test "a hole may be just two dots inside each edge of the board" {
  center = each("0.7,4", "9.3,4", "5,0.7", "5,7.3")
  expect fault_in("hole 1 {center}") is none
  expect fault_in("hole 1.001 {center}") == (2, none)
  expect fault_in("hole 1000 {center}") == (2, none)
}

test "a hole may be just two dots inside a pad's edge, wherever the pad is in the file" {
  (pad, center) = each(("circle 2.4", "5.3,4.4"), ("rect 2 3", "4.7,4.8"), ("oval 4 2", "6.3,4"))
  expect fault_in("hole 1 {center}\npad A {pad} 5,4") is none
  expect fault_in("hole 1.001 {center}\npad A {pad} 5,4") == (2, 0)
}

// Both can stop just short of a dot's center, which leaves their dots furthest apart.
test "a hole that touches a pad from outside breaks its edge, wherever the dots fall" {
  edge = each(2000, 2049, 2050, 2051)
  (a, b) = (F64(edge - 500) / 1000.0, F64(edge + 500) / 1000.0)
  (pad, hole) = each(("{a},5", "{b},5"), ("{b},5", "{a},5"), ("5,{a}", "5,{b}"))
  expect fault_in("pad A circle 1 {pad}\nhole 1 {hole}") == (3, 0)
  expect fault_in("pad A circle 1 {pad}\nhole 0.999 {hole}") is none
}

test "the board is named before any pad, and else the first pad that's broken" {
  pads = "pad A rect 6 6 2,4\npad B circle 0.5 2,4 1,4 1.5,4"
  expect fault_in("{pads}\nhole 1 0.6,4") == (4, none)
  expect fault_in("{pads}\nhole 1 0.7,4") == (4, 2)
  expect fault_in("{pads}\nhole 1 3,6 1.5,4\nhole 1 0,0") == (4, 1)
}

const plane = """
  board 6 4
  clearance 0.2
  relief 0.3 0.2
  pad G rect 1 1 2,2
  fill G 0,0 6,0 6,4 0,4
  """

test "a fill and its spokes keep clear of a mounting hole as of another net's round pad" {
  center = each("3.3,2", "3.7,2", "4.5,0.6", "2,3.3")
  with_hole = samples.parsed("{plane}\nhole 0.8 {center}")
  with_pad = samples.parsed("{plane}\npad X circle 0.8 {center}")
  other = model.drawn_copper(with_pad.board, 254, with_pad.board.pads[1].net)
  (found, expected) = (with_hole.picture(), with_pad.picture())
  for y, row in expected {
    for x, is_black in row { expect found[y][x] == (is_black and not other[y][x]) }
  }
}

fn thin_rings_on(sample: Sample) -> List<(Hole, Int)> {
  var found = List<(Hole, Int)>()
  sample.film().each_thin_ring(rings => found.append(rings.map(it => (it.hole, Int(it.pad)))))
  found
}

test "the thin rings are the model's" (seed: u64) {
  var sample = samples.generated(seed)
  for ring in [0, 200, 250, 300, 450, 1_000_000] {
    sample.board.ring = i32(ring)
    expect thin_rings_on(sample) == model.thin_rings(sample.board)
  }
}

fn thin_rings_in(lines: Str) -> List<(Int, Int)> {
  thin_rings_on(samples.parsed("board 60 60\n{lines}")).map(((hole, pad)) => (hole.line, pad))
}

test "exactly the ring's width is fine, and 0 turns the check off" {
  (pad, center) = each(("circle 2.5", "5.3,4.4"), ("rect 2 3", "4.75,4.7"), ("oval 2 4", "5,5.25"))
  expect thin_rings_in("pad A {pad} 5,4\nhole 1 {center}").is_empty()
  expect thin_rings_in("pad A {pad} 5,4\nhole 1.001 {center}") == [(3, 0)]
  expect thin_rings_in("pad A {pad} 5,4\nhole 1.1 {center}\nring 0").is_empty()
}

test "each pad that holds a hole is measured by itself" {
  pads = "pad A circle 1.4 9,9 5,5\npad A circle 3 5,5\npad B rect 1.4 3 5,5"
  expect thin_rings_in("hole 1 5,5\nhole 1 9,9\n{pads}") == [(2, 1), (2, 3), (3, 0)]
}

test "every hole of a large board is looked at" {
  count = holes_per_round + 2
  centers = List.filled_by(count, at => "{1 + at % 50},{1 + at / 50}").join(" ")
  expect thin_rings_in("pad A rect 0.6 0.6 {centers}\nhole 0.2 {centers}")
    == List.filled_by(count, at => (3, at))
}
