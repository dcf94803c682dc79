import ./grid { Grid }
import ./model
import ./samples

test "a pad gets the model's spokes" (seed: u64) {
  sample = samples.generated(seed)
  placed = Layout.new(sample.board, Grid { dpi: sample.dpi })
  polygons = Zones.new(placed)
  var fitter = Fitter.new(placed, polygons)
  for index, pad in sample.board.pads {
    fitted = fitter.fit(u32(index))
    for (right, down) in [(1, 0), (-1, 0), (0, 1), (0, -1)] {
      bar = if down == 0 { fitted.level } else { fitted.upright }
      is_laid = bar is some(it) and if right + down > 0 { it.goes_on } else { it.goes_back }
      expect is_laid == not model.spoke(sample.board, sample.dpi, pad, right, down).is_empty()
    }
  }
}
