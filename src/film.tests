import ./model
import ./samples { drawn }

test "the film is the model's, dot for dot" (seed: u64) {
  sample = samples.generated(seed)
  expect drawn(sample.picture()) == drawn(model.film(sample.board, sample.dpi))
}

test "each shape of pad, and a track that's cut off by the edge" {
  sample = samples.written("""
    board 2.4 1.2
    pad A circle 0.6 0.4,0.4
    pad A rect 0.4 0.6 1.1,0.4
    pad A oval 0.8 0.4 1.9,0.3
    track A 0.2 0,1 1.8,1 2.4,0.7
    """)
  expect drawn(sample.picture()) == """
    ........................
    ..####...####...######..
    .######..####..########.
    .######..####..########.
    .######..####...######..
    .######..####...........
    ..####...####..........#
    .....................###
    ...................####.
    #####################...
    ###################.....
    ........................
    """
}

test "the mirrored film is an exact reflection" (seed: u64) {
  sample = samples.generated(seed)
  expect sample.picture(is_mirrored: true) == sample.picture().map(row => row.reversed())
}
