// Sorts runs into connected pieces, for the plain version's fills and shorts. Runs come sorted by
// row and then by column, and no two in a row touch.
import graph { UnionFind }
import ../grid { Run }

// Which dots count as connected. `reach` is how far to the side a dot's neighbor above it can be.
pub table Adjacency | reach: Int {
  sides             | 0
  sides_or_corners  | 1
}

// Pieces are numbered from 0, in the order of their first runs.
pub data Pieces { count: Size, of_run: List<u32> }

pub fn Pieces.new(runs: [Run], adjacency: Adjacency) -> Pieces {
  var sets = UnionFind.new()
  each_neighbor(runs, runs, adjacency, (above, below) => { _ = sets.union(above, below) })

  // A set's root is its first run, so the root is numbered before the rest.
  var count = 0, of_run = List.filled(runs.size, u32(0))
  for index in 0..runs.size {
    root = sets.find(index)
    of_run[index] = if root == index { u32(count) } else { of_run[root] }
    count += Int(root == index)
  }

  Pieces { count, of_run }
}

// The runs of each piece.
pub fn Pieces.split(self, runs: [Run]) -> List<List<Run>> {
  var by_piece = List.filled(@count, List<Run>())
  for index, run in runs { by_piece[@of_run[index]].push(run) }
  by_piece
}

// Passes on the positions of each run of `upper` and each run of `lower` that touches it from
// below.
pub inline fn each_neighbor(
  upper: [Run],
  lower: [Run],
  adjacency: Adjacency,
  found: fn(Size, Size),
) {
  var first = 0
  for below, run in lower {
    (y, from, to) = (Int(run.y) - 1, run.from - adjacency.reach, run.to + adjacency.reach)
    while first < upper.size and upper[first].is_before(y, from) { first += 1 }

    var above = first
    while above < upper.size and upper[above].y == y and upper[above].from < to {
      found(above, below)
      above += 1
    }
  }
}
