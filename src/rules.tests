// Measures the rules about fills on a film's bytes, as the board's author would see them.
import random
import ./board { Net }
import ./model { Place }
import ./plotter { Plotter }
import ./samples { Picture, Sample }

// A net's dots on a film. `reached` is all that a walk from its pads gets to, without stepping on
// another net's pads or tracks, and `poured` is the part of that which wasn't drawn.
data Copper { net: Net, drawn: Picture, reached: Picture, poured: Picture }

fn Copper.has(self, x: Int, y: Int) -> Bool { @drawn[y][x] or @poured[y][x] }

fn dots_where(film: Picture, is_chosen: fn(Int, Int) -> Bool) -> Picture {
  List.filled_by(film.size, y => List.filled_by(film[y].size, x => is_chosen(x, y)))
}

fn each_black(film: Picture, found: fn(Int, Int)) {
  for y, row in film {
    for x, is_black in row {
      if is_black { found(x, y) }
    }
  }
}

fn copper_on(film: Picture, sample: Sample) -> List<Copper> {
  (board, dpi) = (sample.board, sample.dpi)
  drawn = List.filled_by(board.nets.size, net => model.drawn_copper(board, dpi, Net(net)))
  added = dots_where(film, (x, y) => film[y][x] and not drawn.any(dots => dots[y][x]))
  List.filled_by(board.nets.size, net => {
    open = dots_where(film, (x, y) => added[y][x] or drawn[net][y][x])
    reached = model.connected(open, board, dpi, Net(net))
    poured = dots_where(film, (x, y) => added[y][x] and reached[y][x])
    Copper { net: Net(net), drawn: drawn[net], reached, poured }
  })
}

// This measures from the edge of one dot to the edge of another, and knows no margins.
fn expect_clearance(own: Copper, other: Copper, sample: Sample) {
  clearance = sample.board.clearance * sample.dpi  // A dot is 25,400 of these.
  reach = clearance / 25_400 + 1
  each_black(own.poured, (x, y) => {
    for near_y in max(y - reach, 0)..min(y + reach + 1, own.poured.size) {
      for near_x in max(x - reach, 0)..min(x + reach + 1, own.poured[y].size) {
        if not other.has(near_x, near_y) { continue }
        (dx, dy) = (max((near_x - x).abs() - 1, 0), max((near_y - y).abs() - 1, 0))
        expect (dx * dx + dy * dy) * 25_400 * 25_400 > clearance * clearance
      }
    }
  })
}

// This measures from the edge of each dot to the edge of the hole as it was drawn.
fn expect_clear_of_holes(own: Copper, sample: Sample) {
  (board, dpi) = (sample.board, sample.dpi)
  for hole in board.holes.filter(hole => model.is_mounting(hole, board)) {
    center = model.place_of(hole.center, dpi)
    each_black(own.poured, (x, y) => {
      nearest = Place {
        x: center.x.clamp(i128(x) * 50_800, i128(x + 1) * 50_800),
        y: center.y.clamp(i128(y) * 50_800, i128(y + 1) * 50_800),
      }

      expect not model.is_near_hole(nearest, hole, dpi, model.scaled(board.clearance, dpi))
    })
  }
}

// What's poured is in a fill of the net, and near its pads it's never more than narrow spokes.
fn expect_in_place(own: Copper, sample: Sample) {
  (board, dpi) = (sample.board, sample.dpi)
  each_black(own.poured, (x, y) => {
    place = model.dot_center(x, y)
    expect board.fills.any(
      fill => fill.net == own.net and model.is_in_polygon(place, fill.corners, dpi)
    )

    expect not model.is_in_gap(place, board, dpi, own.net) or is_on_spoke(place, sample, own.net)
  })
}

fn is_on_spoke(place: Place, sample: Sample, net: Net) -> Bool {
  sample.board.pads.any(pad => {
    center = model.place_of(pad.center, sample.dpi)
    off_axis = min((place.x - center.x).abs(), (place.y - center.y).abs())
    pad.net == net and 2 * off_axis <= model.scaled(sample.board.relief.spoke, sample.dpi)
  })
}

// Copper that leads to a pad only ends where the fill can't go on.
fn expect_nothing_removed(own: Copper, sample: Sample) {
  (board, dpi) = (sample.board, sample.dpi)
  each_black(own.reached, (from_x, from_y) => {
    for (right, down) in [(1, 0), (-1, 0), (0, 1), (0, -1)] {
      (x, y) = (from_x + right, from_y + down)
      if own.reached.get(y)?.get(x) != false { continue }
      place = model.dot_center(x, y)
      expect model.is_in_gap(place, board, dpi, own.net)
        or not model.is_room(place, board, dpi, own.net)
    }
  })
}

pub fn expect_kept(film: Picture, sample: Sample) {
  nets = copper_on(film, sample)

  // No copper is in a hole, except around a pilot mark. All else that was drawn is there, and the
  // rest can be reached from a pad.
  expected = dots_where(film, (x, y) => {
    nets.any(own => own.has(x, y))
      and not model.is_shown_drilled(model.dot_center(x, y), sample.board, sample.dpi)
  })

  expect samples.as_text(film) == samples.as_text(expected)
  for own in nets {
    expect_in_place(own, sample)
    expect_clear_of_holes(own, sample)
    expect_nothing_removed(own, sample)
    for other in nets {
      if other.net != own.net { expect_clearance(own, other, sample) }
    }
  }
}

test "a fill keeps its clearance and its relief, and stays just where it leads to a pad" (
  seed: u64,
) {
  sample = samples.generated(seed)
  expect_kept(sample.picture(), sample)
}

// The other net is outside the fill, and further from it than the relief's gap.
test "a fill keeps a clearance that's much wider than the relief's gap" {
  other = each(
    "pad B circle 0.4 6.5,4",
    "pad B rect 0.4 0.4 1.5,4",
    "track B 0.2 3,1.5 5,1.5",
    "fill B 3,6.5 5,6.5 4,8",
    "hole 0.4 4,6.5",
  )

  sample = samples.parsed("""
    board 8 8
    clearance {each("1.7", "2.1")}
    relief 0.2 0.2
    pad A circle 0.4 4,4
    fill A 3,3 5,3 5,5 3,5
    {other}
    """)
  expect_kept(sample.picture(), sample)
  expect sample.picture() == model.film(sample.board, sample.dpi)
}

// A black dot that's next to a white one has a right to be black, and the white one has none.
fn expect_edge(black: Place, white: Place, sample: Sample) {
  (board, dpi) = (sample.board, sample.dpi)
  expect not model.is_shown_drilled(black, board, dpi)
  if model.is_shown_drilled(white, board, dpi) {
    expect model.is_near_drawn(black, board, dpi, 0, _ => true)
    return
  }

  expect not model.is_near_drawn(white, board, dpi, 0, _ => true)
  if model.is_near_drawn(black, board, dpi, 0, _ => true) { return }

  expect [Net(0), Net(1), Net(2)].first_where(net => model.is_room(black, board, dpi, net))
      is some(net)
    and (not model.is_in_gap(black, board, dpi, net) or is_on_spoke(black, sample, net))
    and (model.is_in_gap(white, board, dpi, net) or not model.is_room(white, board, dpi, net))
}

// No slow version could make these films, so this asks the model about the ends of a few rows'
// runs.
test "on a film of up to a trillion dots, copper ends just where it should" (seed: u64) {
  var rng = random.new(seed)
  board = samples.scaled(samples.generated(seed).board, times: 71, over: 1)
  sample = Sample { board, dpi: [9600, 25_399, 25_400][rng.below(3)] }
  film = sample.film()
  width = film.area.columns.size()
  plot = film.plot(rng.below(film.strips.count()))
  var copper = Plotter.new(width, is_mirrored: false)
  samples.each_band(plot, band => {
    copper.draw(plot, band)
    if rng.below(16) > 0 { return }
    y = band.from + rng.below(band.size())
    row = copper.band().chunk(y - band.from, width.ceil_div(8))
    for at in 0..row.size {
      if row[at] is 0 | 0xff and row.get(at + 1) == row[at] { continue }
      for x in at * 8..min(at * 8 + 8, width - 1) {
        (left, right) = (model.dot_center(x, y), model.dot_center(x + 1, y))
        match (samples.is_black_in(row, x), samples.is_black_in(row, x + 1)) {
          (true, false) => expect_edge(left, right, sample)
          (false, true) => expect_edge(right, left, sample)
          else => {}
        }
      }
    }
  })
}
