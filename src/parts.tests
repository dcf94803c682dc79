import random
import ./board { Board, Fill, Pad, PadShape, Point, Track }
import ./model
import ./samples { Sample, expect_model_breaks }

test "the pads that are cut off are the model's" (seed: u64) {
  sample = samples.generated(seed)
  expect_model_breaks(sample.film(), sample)
}

// Many of these shapes abut, meet at a corner, miss each other by a dot or stick out of the film.
test "the pads that are cut off are the model's where small shapes crowd together" (seed: u64) {
  var rng = random.new(seed), board = Board { width: 2000, height: 2000, nets: ["A", "B"] }
  step = [1, 25, 50, 100][rng.below(4)]
  for _ in 0..2 + rng.below(14) {
    [x, y, to_x, to_y] = List.filled_by(4, _ => i32(rng.below(2000 / step + 1) * step)) else return
    [width, height] = List.filled_by(2, _ => i32(200 + rng.below(500 / step) * step)) else return
    (net, center) = (Net(rng.below(5) / 4), Point { x, y })
    if rng.below(4) > 0 {
      board.pads.push(Pad { net, shape: PadShape.all[rng.below(2)], width, height, center })
    } else {
      board.tracks.push(Track { net, width: 200, from: center, to: Point { x: to_x, y: to_y } })
    }
  }

  var sample = Sample { board, dpi: 254 }
  expect_model_breaks(sample.film(), sample)

  // Even a fill that has no dots leaves the net to the sweep.
  sample.board.fills.push(Fill { net: Net(0), corners: List.filled(3, Point { x: 0, y: 0 }) })
  expect_model_breaks(sample.film(), sample)
}

// Holes cut these tracks partway or through, in and between pads of both nets.
test "the pads that are cut off are the model's where holes crowd among the shapes" (seed: u64) {
  var rng = random.new(seed), board = Board { width: 4000, height: 3000, nets: ["A", "B"] }
  step = [1, 50][rng.below(2)]
  for _ in 0..2 + rng.below(4) {
    [x, y, width, height] =
      [4000, 3000, 1600, 1600].map(most => i32(rng.below(most / step + 1) * step)) else return
    (net, shape, center) = (Net(rng.below(3) / 2), PadShape.all[rng.below(2)], Point { x, y })
    from = rng.choice(board.pads)?.center else center
    board.pads.push(Pad { net, shape, width: 200 + width, height: 200 + height, center })
    board.tracks.push(Track { net: Net(0), width: i32(200 + 50 * rng.below(4)), from, to: center })
  }

  if rng.below(2) == 0 {
    corners = [Point { x: 0, y: 0 }, Point { x: 4000, y: 0 }, Point { x: 0, y: 3000 }]
    board.fills.push(Fill { net: Net(0), corners })
  }

  sample = Sample { board, dpi: 254 }.with_any_holes(seed).with_any_holes(seed / 2).without_faults()
  expect_model_breaks(sample.film(), sample)
  expect samples.as_text(sample.picture()) == samples.as_text(model.film(sample.board, sample.dpi))
}

fn cut_off_in(lines: Str) -> List<Item> {
  samples.parsed("board 20 20\n{lines}").film().breaks().map(it => it.pad)
}

test "dots join by a side, but not by a corner or over a white dot" {
  pads = "pad A rect 1 1 5,5"
  expect cut_off_in("{pads} {each("5,5", "6,5", "4,5.9", "5,6", "5.9,4")}").is_empty()
  expect cut_off_in("{pads} {each("6,6", "4,6", "6.1,5", "5,3.9")}") == [1]
}

test "another net's copper doesn't join" {
  pads = "pad A circle 1 2,2 8,2"
  expect cut_off_in("{pads}\ntrack A 0.4 2,2 5,5 8,2").is_empty()
  expect cut_off_in("{pads}\ntrack B 0.4 2,2 5,5 8,2") == [1]
}

test "a fill joins just the pads that have a spoke or a track to the same piece" {
  plane = "pad G circle 1 4,4 4,16 16,16\nfill G 0,0 20,0 20,20 0,20"
  expect cut_off_in(plane).is_empty()
  expect cut_off_in("{plane}\ntrack S 0.4 0,10 19,10").is_empty()
  expect cut_off_in("{plane}\ntrack S 0.4 0,10 20,10") == [1]

  cleared = "{plane}\nclear 14,14 18,14 18,18 14,18"
  expect cut_off_in(cleared) == [2]
  expect cut_off_in("{cleared}\ntrack G 0.4 16,16 16,13").is_empty()
}

// The second strip starts at 6.4 mm.
test "a neck of one dot joins two fills, but a corner doesn't" {
  y = each("6", "6.4")
  fills = "pad G circle 1 2,2 8,10\nfill G 0,0 5,0 5,{y} 0,{y}\nfill G 10,{y} 10,12"
  expect cut_off_in("{fills} 4.9,12 4.9,{y}").is_empty()
  expect cut_off_in("{fills} 5,12 5,{y}") == [1]
}

test "a mounting hole parts a net only if it leaves no dot of the track beside it" {
  line = "pad A circle 1 2,5 18,5\ntrack A 0.6 2,5 18,5\n{each("", "fill A 0,9 9,9 9,12")}"
  expect cut_off_in("{line}\nhole 0.6 {each("10,5", "10,4.85 10.3,5.3")}") == [1]
  expect cut_off_in("{line}\nhole 0.6 {each("10,4.8", "10,4.85 11,5.3")}").is_empty()
}

test "a pad's hole cuts another net's track, but not its own" {
  line = "pad A circle 1 2,5 18,5\ntrack A 0.4 2,5 18,5\nhole 1 10,5"
  expect cut_off_in("{line}\npad A circle 1.4 10,5").is_empty()
  expect cut_off_in("{line}\npad B circle 1.4 10,5\n{each("", "pilot 0.2")}") == [1]
}

test "a pad on an island that holes cut out of another is cut off" {
  pads = "pad A circle 1 2,10\npad A rect 8 8 10,10\npad A circle 0.4 10,10\ntrack A 0.4 2,10 10,10"
  three_sides = "{pads}\n{each("", "fill A 0,0 20,0 20,20")}\nhole 2.4 8.5,10 10,8.5 11.5,10"
  expect cut_off_in(three_sides).is_empty()
  expect cut_off_in("{three_sides} 10,11.5") == [2]
}

// Each hole has just four dots, and the next hole's are beside those.
test "a pad on an island is cut off even if the holes around it only abut" {
  pads = "pad A rect 4 4 5,5\npad A circle 0.2 5,5"
  sides = "hole 0.2 4.6,4.8 4.6,5 4.6,5.2 5.4,4.8 5.4,5 5.4,5.2 4.8,4.6 5,4.6 5.2,4.6 4.8,5.4 5,5.4"
  expect cut_off_in("{pads}\n{sides}").is_empty()
  expect cut_off_in("{pads}\n{sides} 5.2,5.4") == [1]
}

test "each of many nets is looked at, and their breaks are listed by their pads" {
  nets = List.filled_by(600, net => "pad N{net} rect 0.2 0.2 {F64(net % 30) / 2.0},")
  upper = List.filled_by(600, net => "{nets[net]}{F64(net / 30) / 2.0}")
  lower = List.filled_by(600, net => "{nets[net]}{F64(20 + net / 30) / 2.0}")
  expect cut_off_in((upper + lower.reversed()).join("\n"))
    == List.filled_by(600, at => Item(600 + at))
}
