// Sorts runs into pieces, whose dots are connected by a side or a corner. Runs come sorted by row
// and then by column, and no two in a row touch.
import graph { UnionFind }
import ./grid { Run }

// Pieces are numbered from 0, in the order of their first runs.
pub data Pieces { count: Size, of_run: List<u32> }

pub fn Pieces.new(runs: [Run]) -> Pieces {
  var sets = UnionFind.new()
  each_neighbor(runs, (above, below) => { _ = sets.union(above, below) })

  // A set's root is its first run, so the root is numbered before the rest.
  var count = 0, of_run = List.filled(runs.size, u32(0))
  for index in 0..runs.size {
    root = sets.find(index)
    of_run[index] = if root == index { u32(count) } else { of_run[root] }
    count += Int(root == index)
  }

  Pieces { count, of_run }
}

// The position of each piece's middle run, or of the earlier one if it has two.
pub fn Pieces.middles(self) -> List<Int> {
  var to_pass = List.filled(@count, -1), middles = List.filled(@count, 0)
  for piece in @of_run { to_pass[piece] += 1 }
  for index, piece in @of_run {
    if to_pass[piece] >= 0 { middles[piece] = index }
    to_pass[piece] -= 2
  }

  middles
}

// Passes on the positions of each run and of each run that touches it from below.
inline fn each_neighbor(runs: [Run], found: fn(Size, Size)) {
  var first = 0
  for below, run in runs {
    (y, from, to) = (Int(run.y) - 1, Int(run.from) - 1, Int(run.to) + 1)
    while first < runs.size and runs[first].is_before(y, from) { first += 1 }

    var above = first
    while above < runs.size and runs[above].y == y and runs[above].from < to {
      found(above, below)
      above += 1
    }
  }
}
