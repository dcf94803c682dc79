import ./grid { Grid }
import ./plain/polygon
import ./samples { Sample }
import ./scene { area_weight, obstacle_weight }
import ./shape { Shape }

// A generated board's pads and tracks, with each net's in a different role.
fn shapes_of(sample: Sample) -> Scene<Bool> {
  grid = Grid { dpi: sample.dpi }
  var made = Scene<Bool>.new(Span { from: 0, to: grid.dots_for(sample.board.height) })
  for pad in sample.board.pads {
    weight = [area_weight, obstacle_weight, Depth { pads: 1 }][Int(pad.net)]
    made.add_shape(Shape.of_pad(pad, grid), weight, _ => true)
  }

  for track in sample.board.tracks {
    weight = [area_weight, obstacle_weight, Depth { tracks: 1 }][Int(track.net)]
    made.add_shape(Shape.of_track(track, grid), weight, _ => true)
  }

  made
}

// Generated shapes stay within these columns.
const columns = Span { from: -20, to: 200 }

// The depth of each dot in a row.
fn depths_in(it: Scene<Bool>, row: Int) -> List<Depth> {
  var depths = List.filled(columns.size(), Depth {})
  for boundary in it.boundaries[2..] {
    if not boundary.side.rows.from <= row < boundary.side.rows.to { continue }
    x = boundary.side.column(row) - columns.from
    depths[x] = depths[x].plus(boundary.weight)
  }

  for x in 1..depths.size { depths[x] = depths[x].plus(depths[x - 1]) }
  depths
}

// For each dot in a row, the sum of the facings at or before it.
fn facings_in(it: Scene<Bool>, stretches: [Stretch], row: Int) -> List<Int> {
  var sums = List.filled(columns.size(), 0)
  for stretch in stretches {
    if not stretch.from <= row < stretch.to { continue }
    sums[it.boundaries[stretch.boundary].side.column(row) - columns.from] += stretch.facing
  }

  for x in 1..sums.size { sums[x] += sums[x - 1] }
  sums
}

fn expect_outline(it: Scene<Bool>, rule: Rule) {
  stretches = outline(it, rule)
  for row in it.rows.from..it.rows.to {
    expect facings_in(it, stretches, row)
      == depths_in(it, row).map(depth => Int(rule.covers(depth)))
  }
}

test "the outline of shapes has just the covered dots" (seed: u64) {
  expect_outline(shapes_of(samples.generated(seed)), :poured)
}

test "so has that of polygons that cross themselves and each other" (seed: u64) {
  sample = samples.generated(seed)
  var made = Scene<Bool>.new(Span { from: 3, to: 100 })
  for fill in sample.board.fills {
    for (from, to) in polygon.sides(fill.corners) {
      weight = if from.y < to.y { area_weight } else { obstacle_weight }
      made.add_side(shape.polygon_side(from, to, Grid { dpi: sample.dpi }), weight, true)
    }
  }

  expect_outline(made, each(Rule.all))
}
