import ./samples { runs_of }

test "arms that only meet further down are one piece" {
  runs = runs_of("""
    #.#.#.#
    #.#.###
    ###....
    .......
    #######
    """)
  expect Pieces.new(runs) == Pieces { count: 3, of_run: [0, 0, 1, 1, 0, 0, 1, 0, 2] }
}

test "dots that share only a corner are one piece" {
  expect Pieces.new(runs_of("#.#\n.#.")).count == 1
}

expect Pieces.new([]).count == 0
