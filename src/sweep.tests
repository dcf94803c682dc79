import random
import ./board { Hole, Net, Pad, PadShape, Point, Track }
import ./grid { Grid }
import ./plain/polygon
import ./samples { Sample }
import ./scene { area_weight, hole_weight, obstacle_weight }
import ./shape { Shape }

// A generated board's pads and tracks, with each net's in a different role.
fn shapes_of(sample: Sample) -> Scene<Bool> {
  grid = Grid { dpi: sample.dpi }
  var made = Scene<Bool>.new(Span { from: 0, to: grid.dots_for(sample.board.height) })
  for pad in sample.board.pads {
    weight = [area_weight, obstacle_weight, Depth { pads: 1 }][Int(pad.net)]
    made.add_shape(Shape.of_pad(pad, grid), weight, _ => true)
  }

  for track in sample.board.tracks {
    weight = [area_weight, obstacle_weight, Depth { tracks: 1 }][Int(track.net)]
    made.add_shape(Shape.of_track(track, grid), weight, _ => true)
  }

  for hole in sample.board.holes {
    made.add_shape(Shape.of_hole(hole, grid), hole_weight, _ => true)
  }

  made
}

// Generated shapes stay within these columns.
const columns = Span { from: -20, to: 200 }

// The depth of each dot in a row.
fn depths_in(it: Scene<Bool>, row: Int) -> List<Depth> {
  var depths = List.filled(columns.size(), Depth {})
  for boundary in it.boundaries[2..] {
    if not boundary.side.rows.from <= row < boundary.side.rows.to { continue }
    x = boundary.side.column(row) - columns.from
    depths[x] = depths[x].plus(boundary.weight)
  }

  for x in 1..depths.size { depths[x] = depths[x].plus(depths[x - 1]) }
  depths
}

// For each dot in a row, the sum of the facings at or before it.
fn facings_in(it: Scene<Bool>, stretches: [Stretch], row: Int) -> List<Int> {
  var sums = List.filled(columns.size(), 0)
  for stretch in stretches {
    if not stretch.from <= row < stretch.to { continue }
    sums[it.boundaries[stretch.boundary].side.column(row) - columns.from] += stretch.facing
  }

  for x in 1..sums.size { sums[x] += sums[x - 1] }
  sums
}

fn expect_outline(it: Scene<Bool>, rule: Rule) {
  stretches = outline(it, rule)
  for row in it.rows.from..it.rows.to {
    expect facings_in(it, stretches, row)
      == depths_in(it, row).map(depth => Int(rule.covers(depth)))
  }
}

test "the outline of shapes has just the covered dots" (seed: u64) {
  expect_outline(shapes_of(samples.generated(seed)), :open)
}

test "the outline of polygons that cross themselves and each other has just the covered dots" (
  seed: u64,
) {
  sample = samples.generated(seed)
  var made = Scene<Bool>.new(Span { from: 3, to: 100 })
  for fill in sample.board.fills {
    for (from, to) in polygon.sides(fill.corners) {
      weight = if from.y < to.y { area_weight } else { obstacle_weight }
      made.add_side(shape.polygon_side(from, to, Grid { dpi: sample.dpi }), weight, true)
    }
  }

  expect_outline(made, each(Rule.all))
}

// For each dot, whether a walk through copper leads from it to a pad.
fn reached_from_pads(depths: [List<Depth>]) -> List<List<Bool>> {
  var reached = depths.map(row => row.map(_ => false)), todo = List<(Int, Int)>()
  for y, row in depths {
    for x, depth in row {
      if depth.pads > 0 { todo.push((x, y)) }
    }
  }

  while todo.pop() is some((x, y)) {
    if not 0 <= y < depths.size or reached[y][x] or not depths[y][x].is_copper() { continue }
    reached[y][x] = true
    todo.extend([(x - 1, y), (x + 1, y), (x, y - 1), (x, y + 1)])
  }

  reached
}

// Two dots of copper have the same piece if a walk leads from one to the other, and only then.
fn expect_located(it: Scene<Bool>, depths: [List<Depth>]) {
  var copper = List<Dot>()
  for y, row in depths {
    for x, depth in row {
      if depth.is_copper() { copper.push(Dot { x: x + columns.from, y }) }
    }
  }

  var left = Map<Dot, u32>(), seen = Set<u32>()
  for index, piece in pieces_of(it, copper).located { left[copper[index]] = piece }
  expect left.size == copper.size
  for start in copper {
    piece = copy left.get(start) else continue
    expect seen.add(piece)
    var todo: List<Dot> = [start]
    while todo.pop() is some(at) {
      found = left.swap_remove(at) else continue
      expect found == piece
      for step in [-1, 1] {
        todo.extend([Dot { ..at, x: at.x + step }, Dot { ..at, y: at.y + step }])
      }
    }
  }
}

fn expect_pieces(it: Scene<Bool>) {
  traced = pieces_of(it, [])
  kept = traced.stretches.filter(stretch => traced.has_pad[stretch.piece])
  depths = List.filled_by(it.rows.size(), y => depths_in(it, y))
  expect_located(it, depths)
  reached = reached_from_pads(depths)
  for y, row in depths {
    expect facings_in(it, kept, y)
      == List.filled_by(row.size, x => Int(row[x].is_open() and reached[y][x]))
  }

  for (y, runs) in [(0, traced.first_row), (it.rows.to - 1, traced.last_row)] {
    var dots = List<Bool?>.filled(columns.size(), none)
    for run in runs {
      dots[run.from - columns.from..run.to - columns.from].fill(traced.has_pad[run.piece])
    }

    for x, depth in depths[y] {
      expect dots[x] == if depth.is_copper() { some(reached[y][x]) } else { none }
    }
  }
}

test "a piece has a pad if a walk through its dots leads to one" (seed: u64) {
  expect_pieces(shapes_of(samples.generated(seed)))
}

// At 254 dpi a dot is 100 micrometers, so these sides often abut, touch or pass through centers.
test "where many shapes crowd together, a piece has a pad if a walk leads to one" (seed: u64) {
  var rng = random.new(seed), made = Scene<Bool>.new(Span { from: 0, to: 30 })
  for _ in 0..4 + rng.below(20) {
    [x, y, dx, dy, width, height] =
      List.filled_by(6, _ => i32(rng.below(24) * 100 + rng.below(2) * 50)) else return
    (net, center, grid) = (Net(0), Point { x, y }, Grid { dpi: 254 })
    to = Point { x: [x, dx][rng.below(2)], y: dy }
    pad = Pad {
      net,
      shape: PadShape.all[rng.below(2)],
      width: 200 + width / 2,
      height: 200 + height,
      center,
    }

    chosen = if rng.below(2) == 0 {
      Shape.of_pad(pad, grid)
    } else {
      Shape.of_track(Track { net, width: i32(200 + rng.below(3) * 100), from: center, to }, grid)
    }

    weights = [area_weight, area_weight, obstacle_weight, Depth { tracks: 1 }]
    weight = if made.boundaries.size == 2 { Depth { pads: 1 } } else { weights[rng.below(4)] }
    made.add_shape(chosen, weight, _ => true)
  }

  for line in 0..rng.below(2) * rng.below(12) {
    [x, y, size] = List.filled_by(3, _ => i32(rng.below(48) * 50)) else return
    hole = Hole { diameter: 200 + size / 2, center: Point { x, y }, line }
    made.add_shape(Shape.of_hole(hole, Grid { dpi: 254 }), hole_weight, _ => true)
  }

  expect_pieces(made)
}
