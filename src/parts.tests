import random
import ./board { Board, Pad, PadShape, Point, Track }
import ./model
import ./samples { Sample }

fn expect_model_breaks(sample: Sample) {
  expect sample.film().breaks.map(it => (Int(it.pad), Int(it.first)))
    == model.breaks(sample.board, sample.dpi)
}

test "the pads that are cut off are the model's" (seed: u64) {
  sample = samples.generated(seed)
  expect_model_breaks(Sample { ..sample, board: Board { ..sample.board, fills: [] } })
}

// Many of these shapes abut, meet at a corner, miss each other by a dot or stick out of the film.
test "so they are where small shapes crowd together" (seed: u64) {
  var rng = random.new(seed), board = Board { width: 2000, height: 2000, nets: ["A", "B"] }
  step = [1, 25, 50, 100][rng.below(4)]
  for _ in 0..2 + rng.below(14) {
    [x, y, to_x, to_y] = List.filled_by(4, _ => i32(rng.below(2000 / step + 1) * step)) else return
    [width, height] = List.filled_by(2, _ => i32(200 + rng.below(500 / step) * step)) else return
    (net, center) = (Net(rng.below(5) / 4), Point { x, y })
    if rng.below(4) > 0 {
      board.pads.push(Pad { net, shape: PadShape.all[rng.below(2)], width, height, center })
    } else {
      board.tracks.push(Track { net, width: 200, from: center, to: Point { x: to_x, y: to_y } })
    }
  }

  expect_model_breaks(Sample { board, dpi: 254 })
}

fn cut_off_in(lines: Str) -> List<Item> {
  samples.written("board 20 20\n{lines}").film().breaks.map(it => it.pad)
}

test "dots join by a side, but not by a corner or over a white dot" {
  pads = "pad A rect 1 1 5,5"
  expect cut_off_in("{pads} {each("5,5", "6,5", "4,5.9", "5,6", "5.9,4")}").is_empty()
  expect cut_off_in("{pads} {each("6,6", "4,6", "6.1,5", "5,3.9")}") == [1]
}

test "another net's copper doesn't join" {
  pads = "pad A circle 1 2,2 8,2"
  expect cut_off_in("{pads}\ntrack A 0.4 2,2 5,5 8,2").is_empty()
  expect cut_off_in("{pads}\ntrack B 0.4 2,2 5,5 8,2") == [1]
}

test "each of many nets is looked at, and they're listed by their pads" {
  nets = List.filled_by(600, net => "pad N{net} rect 0.2 0.2 {F64(net % 30) / 2.0},")
  upper = List.filled_by(600, net => "{nets[net]}{F64(net / 30) / 2.0}")
  lower = List.filled_by(600, net => "{nets[net]}{F64(20 + net / 30) / 2.0}")
  expect cut_off_in((upper + lower.reversed()).join("\n"))
    == List.filled_by(600, at => Item(600 + at))
}
