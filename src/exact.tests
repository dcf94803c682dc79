import random
import ./board { Net, PadShape, Point, max_length }
import ./model { Drawn }
import ./samples

fn figure_of(it: Drawn) -> Figure {
  match it {
    :pad(pad) => Figure.of_pad(pad)
    :track(track) => Figure.of_track(track)
  }
}

// Its lengths are multiples of `step`, and the smallest and the largest come up often.
fn any_drawn(edit rng: random.Rng, step: Int, most: Int) -> Drawn {
  lengths =
    List.filled_by(6, _ => i32((rng.below(most + most / 4) - most / 8).clamp(0, most) * step))
  (from, to) = (Point { x: lengths[0], y: lengths[1] }, Point { x: lengths[2], y: lengths[3] })
  shrink = i32([1, 3, 10][rng.below(3)])
  (net, width, height) = (Net(0), max(lengths[4] / shrink, 2), max(lengths[5] / shrink, 2))
  if rng.below(2) == 0 { return :track(Track { net, width, from, to }) }
  :pad(Pad { net, shape: PadShape.all[rng.below(2)], width, height, center: from })
}

test "two figures are apart up to just the spacing that the model says" (seed: u64) {
  var rng = random.new(seed)
  for (step, most) in [(1, 12), (100, 12), (1, 5000), (1, max_length), (max_length / 8, 8)] {
    (a, b) = (any_drawn(edit rng, step, most), any_drawn(edit rng, step, most))
    var widest = 0, too_wide = max_length + 1
    while too_wide - widest > 1 {
      spacing = (widest + too_wide) / 2
      is_apart = are_apart(figure_of(a), figure_of(b), Length(spacing))
      expect is_apart != model.are_too_near(a, b, spacing)
      if is_apart { widest = spacing } else { too_wide = spacing }
    }
  }
}

fn are_apart_by(lines: Str, spacing: Length) -> Bool {
  [a, b] = model.all_drawn(samples.parsed("board 20 20\n{lines}").board) else panic("give two")
  are_apart(figure_of(a), figure_of(b), spacing)
}

test "exactly the spacing is fine, and a micrometer less isn't" {
  lines = each(
    "pad A rect 2 2 3,5 5.5,5.7",
    "pad A rect 2 2 3,5 5.3,7.4",
    "pad A circle 2 3,5 4.5,7",
    "pad A oval 3 1 5,5\npad A oval 1 3 6.9,7.2",
    "pad A rect 0.201 1 3,5\npad A rect 0.203 1 3.702,5",
    "track A 1 1,1 9,7\npad A circle 2 3.8,5.6",
    "track A 1 1,1 9,7\npad A rect 2 2 3.4,5.8",
    "track A 1 1,1 9,7\ntrack A 1 4.1,5.2 12.1,11.2",
    "track A 1 1,1 9,7\ntrack A 1 4.1,5.2 4.1,12",
    "track A 1 1,1 1,1\ntrack A 1 1.9,2.2 9,9",
  )

  expect are_apart_by(lines, 500) and not are_apart_by(lines, 501)
}

test "figures that cross or lie within each other aren't apart" {
  lines = each(
    "track A 0.2 1,1 9,9\ntrack A 0.2 1,9 9,1",
    "track A 0.2 1,1 9,9\npad A rect 2 2 5,5",
    "track A 0.2 4,4 6,5\npad A rect 9 9 5,5",
    "pad A rect 9 1 5,5\npad A oval 1 9 5,5",
    "pad A rect 1 1 5,5 6,6",
  )

  expect not are_apart_by(lines, 1)
}

test "a hole touches a pad, and lies inside it, up to just the size that the model says" (
  seed: u64,
) {
  var rng = random.new(seed)
  for (step, most) in [(1, 12), (100, 12), (1, 5000), (1, max_length), (max_length / 8, 8)] {
    :pad(pad) = any_drawn(edit rng, step, most) else continue
    reach = max(pad.width, pad.height) / step / [1, 4, 16][rng.below(3)]
    [x, y] = [pad.center.x, pad.center.y].map(at => {
      i32((at + (rng.below(2 * reach + 1) - reach) * step).clamp(0, max_length))
    }) else return

    (dpi, width) = [(254, 101_600), (1200, 101_600), (25_400, 101_600), (7, 0)][rng.below(4)]
    for seeks_touch in [true, false] {
      var widest = 0, too_wide = max_length + 1
      while too_wide - widest > 1 {
        hole = Hole { diameter: Length((widest + too_wide) / 2), center: Point { x, y }, line: 1 }
        (is_touching, is_inside) = (touches(hole, pad), is_inside_pad(hole, pad, width, dpi))
        expect is_touching == model.touches(hole, pad)
        expect is_inside == model.is_inside(hole, pad, dpi, width)
        may_grow = if seeks_touch { not is_touching } else { is_inside }
        if may_grow { widest = hole.diameter } else { too_wide = hole.diameter }
      }
    }
  }
}

test "a hole that only touches a pad counts, but not one that's a micrometer narrower" {
  (pad, center) = each(
    ("rect 2 2", "6.5,5.7"),
    ("rect 2 2", "3.7,3.6"),
    ("circle 2", "5.9,6.2"),
    ("oval 3 1", "6.6,4.2"),
    ("oval 1 3", "4,5.9"),
  )

  it = samples.parsed("board 9 9\npad A {pad} 5,5\nhole 1 {center}\nhole 0.999 {center}").board
  expect touches(it.holes[0], it.pads[0]) and not touches(it.holes[1], it.pads[0])
}

// At 1200 dpi, two dots are 42⅓ micrometers.
test "two dots' width isn't rounded" {
  it = samples.parsed("""
    board 2 2
    pad A {each("circle 2", "rect 2 3", "oval 3 2")} 1,1
    hole 1.915 1,1
    hole 1.916 1,1
    """).board
  expect it.holes.map(hole => is_inside_pad(hole, it.pads[0], 101_600, 1200)) == [true, false]
  expect it.holes.map(hole => is_inside_board(hole, it, 101_600, 1200)) == [true, false]
}
