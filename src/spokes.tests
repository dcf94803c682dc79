import ./grid { Grid }
import ./model
import ./samples

test "a pad gets the model's spokes" (seed: u64) {
  sample = samples.generated(seed)
  placed = Layout.new(sample.board, Grid { dpi: sample.dpi })
  (polygons, drilled) = (Zones.new(placed), Holes.new(placed))
  var fitter = Fitter.new(placed, polygons, drilled)
  for index, pad in sample.board.pads {
    fitted = fitter.fit(u32(index))
    for (right, down) in [(1, 0), (-1, 0), (0, 1), (0, -1)] {
      bar = if down == 0 { fitted.level } else { fitted.upright }
      is_laid = bar is some(it) and if right + down > 0 { it.goes_on } else { it.goes_back }
      expect is_laid == not model.spoke(sample.board, sample.dpi, pad, right, down).is_empty()
    }
  }
}

// The second pad is further from the first one's spokes than the clearance, but its gap isn't.
test "no spoke ends in the gap of a pad that's far off" {
  other = each("9,5", "1,5", "5,9", "5,1")
  sample = samples.parsed("""
    board 10 10
    clearance 0
    relief 2 0.2
    pad A circle 0.4 5,5 {other}
    fill A 0,0 10,0 10,10 0,10
    """)
  expect sample.picture() == model.film(sample.board, sample.dpi)
}
