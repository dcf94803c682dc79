// A set of dots, kept as runs. Its memory goes by the length of its edges, and not by its area.
import graph { UnionFind }
import parallel
import ./bands
import ../grid { Area, Dot, Run, Span }
import ./pieces { Pieces }

// Each band's runs are sorted by row and then by column, and no two in a row touch.
pub type Region { first_band: Int, by_band: List<List<Run>> }

// Draws each band's part of `extent`, on all cores.
pub inline fn Region.draw(extent: Area, runs_in: pure fn(Area) -> List<Run>) -> Region {
  reached = bands.over(extent)
  Region {
    first_band: reached.from,
    by_band: parallel.filled_by(
      reached.size(),
      i => runs_in(bands.part_of(extent, reached.from + i)),
    ),
  }
}

// Replaces each band's runs, so that the old and the new region are never both in memory. `extent`
// is the one that it was drawn with.
pub inline fn Region.redraw(edit self, extent: Area, runs_in: pure fn(Area, [Run]) -> List<Run>) {
  require bands.over(extent) == Span { from: @first_band, to: @first_band + @by_band.size }

  @by_band.parallel_each((i, edit runs) => {
    runs = runs_in(bands.part_of(extent, bands.over(extent).from + i), runs)
  })
}

// The runs of the band that has this row.
pub fn Region.band_at(self, y: Int) -> [Run] {
  index = y.floor_div(bands.height) - @first_band
  if 0 <= index < @by_band.size { @by_band[index] } else { [] }
}

// Whether it has all of these dots.
pub fn Region.covers(self, y: Int, span: Span) -> Bool {
  span.is_empty()
    or @run_from(y, span.from) is some(run) and run.from <= span.from and span.to <= run.to
}

// Whether it has any of these dots.
pub fn Region.meets(self, y: Int, span: Span) -> Bool {
  @run_from(y, span.from) is some(run)
    and not span.within(Span { from: run.from, to: run.to }).is_empty()
}

// The first run of a row that has a dot at `x` or to its right.
fn Region.run_from(self, y: Int, x: Int) -> Run? {
  runs = @band_at(y)
  run = try runs.get(position_in(runs, y, x))
  if run.y == y { run } else { none }
}

// The position of the first run that has this dot or a later one.
fn position_in(runs: [Run], y: Int, x: Int) -> Int {
  runs.partition_point(run => run.is_before(y, x))
}

// Keeps only the dots that can be reached from one of `anchors`, through the sides of dots.
pub fn Region.keep_connected(edit self, anchors: [Dot]) {
  require anchors.all(anchor => @covers(anchor.y, Span { from: anchor.x, to: anchor.x + 1 }))

  // Each band is sorted into pieces by itself. Those are few, so it's quick to join them up.
  pieces_in = parallel.map(@by_band, runs => Pieces.new(runs, :sides))
  var first_piece: List<Int> = [0]
  for band, found in pieces_in { first_piece.push(first_piece[band] + found.count) }

  var sets = UnionFind.new()
  for band in 1..@by_band.size {
    seam = (@first_band + band) * bands.height
    (upper, lower) = (@by_band[band - 1], @by_band[band])
    last_row = position_in(upper, seam - 1, 0)
    pieces.each_neighbor(
      upper[last_row..],
      lower[..position_in(lower, seam + 1, 0)],
      :sides,
      (above, below) => {
        _ = sets.union(
          first_piece[band - 1] + pieces_in[band - 1].of_run[last_row + above],
          first_piece[band] + pieces_in[band].of_run[below],
        )
      },
    )
  }

  var anchored = Set<Int>()
  for anchor in anchors {
    band = anchor.y / bands.height - @first_band
    run = position_in(@by_band[band], anchor.y, anchor.x)
    anchored.add(sets.find(first_piece[band] + pieces_in[band].of_run[run]))
  }

  is_kept = List.filled_by(first_piece[@by_band.size], piece => anchored.has(sets.find(piece)))
  @by_band.parallel_each((band, edit runs) => {
    var kept = 0
    for index, piece in pieces_in[band].of_run {
      runs[kept] = runs[index]
      kept += Int(is_kept[first_piece[band] + piece])
    }

    runs.truncate(kept)
  })
}
