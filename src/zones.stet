// Where a board's polygons lie on the film: its cleared areas, and what later fills leave of each
// fill.
import parallel
import ./area_index { AreaIndex }
import ./board { Board, Point }
import ./grid { Area, Grid, Span, dots_in, first_from, no_area }
import ./scene { Depth, Scene, area_weight, obstacle_weight }
import ./shape { Shape }
import ./side { Side }
import ./source { Source }
import ./sweep { Rule }

// The rows `from..to` of a side. `facing` is 1 if the zone is to its right, and otherwise -1.
data Border { source: Source, from: i32, to: i32, facing: i32 }

inline fn Border.rows(self) -> Span { Span { from: @from, to: @to } }

// A set of dots, as its outline.
pub type Zone { pub readonly area: Area, borders: List<Border> }

// The edges of all the polygons, of which the fills come first.
type Edges { grid: Grid, margin: Size, ends: List<(Point, Point)> = [], starts: List<u32> = [0] }

pub type Zones {
  edges: Edges,
  pub readonly fills: List<Zone>,  // No two of these share a dot.
  pub readonly cleared: List<Zone>,
  fill_index: AreaIndex,
  cleared_index: AreaIndex,
}

// `margin` is how far a fill stays from a later one of another net, in fine units.
pub fn Zones.new(board: Board, grid: Grid, margin: Size) -> Zones {
  var edges = Edges { grid, margin }
  for fill in board.fills { edges.add(fill.corners) }
  for corners in board.cleared { edges.add(corners) }

  var polygons = parallel.filled_by(edges.starts.size - 1, polygon => edges.inside(polygon))
  cleared = polygons.split_off(board.fills.size)
  film = grid.film_for(board)
  reaches =
    AreaIndex.new(polygons.size, fill => edges.area(fill).grown(dots_in(margin)).within(film))
  fills = parallel.filled_by(polygons.size, fill => edges.uncovered(board, polygons, reaches, fill))
  fill_index = AreaIndex.new(fills.size, fill => fills[fill].area)
  cleared_index = AreaIndex.new(cleared.size, number => cleared[number].area)
  Zones { edges, fills, cleared, fill_index, cleared_index }
}

// Adds the positions of the fills that may have a dot in the window.
pub fn Zones.find_fills(self, window: Area, edit found: List<u32>) {
  @fill_index.find(window, edit found)
}

pub fn Zones.find_cleared(self, window: Area, edit found: List<u32>) {
  @cleared_index.find(window, edit found)
}

// The source has to be an edge or an edge's margin.
pub fn Zones.side(self, it: Source) -> Side { @edges.side(it) }

// Adds a zone, whose dots get `weight`.
pub fn Zones.add_to(self, edit target: Scene<Source>, zone: Zone, weight: Depth) {
  @edges.add_to(edit target, zone, weight)
}

// Passes on the sides that decide which dots of the window a zone has, each with its facing.
pub inline fn Zones.each_side(self, zone: Zone, window: Area, found: fn(Side, i32)) {
  for border in zone.borders {
    if border.rows().within(window.rows).is_empty() { continue }
    it = Side { ..@side(border.source), rows: border.rows() }
    if it.columns.from < window.columns.to { found(it, border.facing) }
  }
}

fn Edges.add(edit self, corners: [Point]) {
  for index, corner in corners { @ends.push((corner, corners.get(index + 1) else corners[0])) }
  @starts.push(u32(@ends.size))
}

// A rectangle that holds a polygon's dots, and the dots on its edges.
fn Edges.area(self, polygon: Int) -> Area {
  var area = no_area
  for (corner, _) in @ends[@starts[polygon]..@starts[polygon + 1]] {
    (x, y) = (first_from(@grid.fine(corner.x)), first_from(@grid.fine(corner.y)))
    area = area.hull(Area {
      columns: Span { from: x - 1, to: x + 1 },
      rows: Span { from: y - 1, to: y + 1 },
    })
  }

  area
}

fn Edges.margin_of(self, edge: u32) -> Shape {
  Shape.of_line(@ends[edge].0, @ends[edge].1, @grid, @margin)
}

fn Edges.side(self, it: Source) -> Side {
  if it.role is :edge_margin { return @margin_of(it.number).side(it.hand) }
  shape.polygon_side(@ends[it.number].0, @ends[it.number].1, @grid)
}

fn Edges.add_to(self, edit target: Scene<Source>, zone: Zone, weight: Depth) {
  for border in zone.borders {
    if border.rows().within(target.rows).is_empty() { continue }
    target.add_side(
      Side { ..@side(border.source), rows: border.rows() },
      weight.times(border.facing),
      border.source,
    )
  }
}

// A polygon's dots, by the even-odd rule.
fn Edges.inside(self, polygon: Int) -> Zone {
  var edges = Scene<Source>.new(@area(polygon).rows)
  for number in @starts[polygon]..@starts[polygon + 1] {
    (from, to) = @ends[number]
    it = Source { number, role: :edge }
    edges.add_side(@side(it), if from.y < to.y { area_weight } else { obstacle_weight }, it)
  }

  Zone.of(edges, :even_odd)
}

// What's left of a fill once the later ones are taken out, with a margin around those of other
// nets.
fn Edges.uncovered(self, board: Board, polygons: [Zone], reaches: AreaIndex, fill: Int) -> Zone {
  var left = polygons[fill], later = List<u32>()
  reaches.find(left.area, edit later)
  later.retain(other => other > fill)

  // They're taken out a few at a time, since a pile of fills soon leaves nothing of a lower one.
  while not later.is_empty() and not left.area.is_empty() {
    var layers = Scene<Source>.new(left.area.rows)
    @add_to(edit layers, left, area_weight)
    enough = 2 * layers.boundaries.size + 100
    while layers.boundaries.size < enough and later.pop() is some(other) {
      if polygons[other].area.meets(left.area) {
        @add_to(edit layers, polygons[other], obstacle_weight)
      }

      if board.fills[other].net == board.fills[fill].net { continue }
      for number in @starts[other]..@starts[other + 1] {
        if not @margin_of(number).area().meets(left.area) { continue }
        layers.add_shape(@margin_of(number), obstacle_weight, hand => Source {
          number,
          role: :edge_margin,
          hand,
        })
      }
    }

    left = Zone.of(layers, :poured)
  }

  left
}

fn Zone.of(it: Scene<Source>, rule: Rule) -> Zone {
  var area = no_area
  borders = sweep.outline(it, rule).map(stretch => {
    columns = it.boundaries[stretch.boundary].side.columns_in(stretch.rows())
    area = area.hull(Area { columns, rows: stretch.rows() })
    Border {
      source: it.tag(stretch.boundary),
      from: stretch.from,
      to: stretch.to,
      facing: stretch.facing,
    }
  })

  // The last column that a border has is past the last dot.
  Zone { area: Area { ..area, columns: Span { ..area.columns, to: area.columns.to - 1 } }, borders }
}
