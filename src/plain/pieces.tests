import ../samples { runs_of }

test "arms that only meet further down are one piece" {
  runs = runs_of("""
    #.#.#.#
    #.#.###
    ###....
    .......
    #######
    """)
  expect Pieces.new(runs, each(Adjacency.all))
    == Pieces { count: 3, of_run: [0, 0, 1, 1, 0, 0, 1, 0, 2] }
}

test "dots that share only a corner are one piece just if corners count" {
  runs = runs_of("#.#\n.#.")
  expect Pieces.new(runs, :sides).count == 3
  expect Pieces.new(runs, :sides_or_corners).count == 1
}

expect Pieces.new([], :sides).count == 0
