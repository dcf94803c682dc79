import random
import ./board { Net, Pad, PadShape, Point, Track }
import ./grid { Area, Grid }
import ./plain/canvas { Canvas }
import ./plain/figure { Figure }
import ./samples
import ./scene { Scene, area_weight }
import ./shape { Shape }
import ./strokes { Pen }

// At 25400 dpi a dot is a micrometer. The sizes give films of one byte across, and ones that are
// shared out, with narrow and wide flips, and with arcs that are too large for floats.
test "shapes are drawn as the plain version stamps them" (seed: u64, is_mirrored: Bool) {
  var rng = random.new(seed)
  grid = Grid { dpi: 25_400 }
  (width, height) = (1 + rng.below([8, 300, 3000, 20_000][rng.below(4)]), 1 + rng.below(100))
  var pads = List<Pad>(), tracks = List<Track>()
  for _ in 0..rng.below(8) {
    [from, to] = List.filled_by(2, _ => Point {
      x: i32(rng.below(width + 1)),
      y: i32(rng.below([height, 2000][rng.below(2)])),
    }) else return

    [across, down] =
      List.filled_by(2, _ => i32(2 + rng.below([20, 200, 4000][rng.below(3)]))) else return
    pads.push(Pad {
      net: Net(0),
      shape: PadShape.all[rng.below(2)],
      width: across,
      height: [across, down][rng.below(2)],
      center: from,
    })

    tracks.push(Track { net: Net(0), width: down / 4 + 2, from, to })
  }

  var plotter = Plotter.new(width, is_mirrored)
  for rows in [Span { from: 0, to: height }, Span { from: height, to: 2 * height }] {
    var shapes = Scene<Bool>.new(rows), pen = Pen.new(rows)
    var plain = Canvas.new(Area { columns: Span { from: 0, to: width }, rows })
    for index, pad in pads {
      shapes.add_shape(Shape.of_pad(pad, grid), area_weight, _ => true)
      shapes.add_shape(Shape.of_track(tracks[index], grid), area_weight, _ => true)
      plain.stamp(Figure.of_pad(pad, grid), :black)
      plain.stamp(Figure.of_track(tracks[index], grid), :black)
    }

    pen.trace(shapes)
    plot = Plot.new(rows, pen.finish())
    var bytes = List<u8>()
    samples.each_band(plot, band => {
      plotter.draw(plot, band)
      bytes.extend(plotter.band())
    })

    expect bytes == if is_mirrored { plain.mirrored().bytes() } else { plain.bytes() }
  }
}
