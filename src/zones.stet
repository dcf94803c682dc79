// Where a board's polygons lie on the film: its cleared areas, and what later fills leave of each
// fill.
import parallel
import ./area_index { AreaIndex }
import ./edges { Edges }
import ./grid { Area, Span, dots_in, no_area }
import ./layout { Layout }
import ./scene { Depth, Scene, area_weight, obstacle_weight }
import ./side { Side }
import ./source { Source }
import ./sweep { Rule }

// The rows `from..to` of a side. `facing` is 1 if the zone is to its right, and otherwise -1.
data Limit { source: Source, from: i32, to: i32, facing: i32 }

// A set of dots, as its outline.
pub type Zone { pub readonly area: Area, limits: List<Limit> }

pub type Zones {
  pub readonly fills: List<Zone>,  // No two of these share a dot.
  pub readonly cleared: List<Zone>,
  pub readonly fill_index: AreaIndex,
  pub readonly cleared_index: AreaIndex,
}

pub fn Zones.new(layout: Layout) -> Zones {
  (all, reach) = (layout.edges, dots_in(layout.margin))
  var polygons = parallel.filled_by(all.polygon_count(), polygon => inside(all, polygon))
  cleared = polygons.split_off(layout.board.fills.size)
  reaches = AreaIndex.new(polygons.size, fill => all.area(fill).grown(reach).within(layout.film))
  fills = parallel.filled_by(polygons.size, fill => uncovered(layout, polygons, reaches, fill))
  fill_index = AreaIndex.new(fills.size, fill => fills[fill].area)
  cleared_index = AreaIndex.new(cleared.size, number => cleared[number].area)
  Zones { fills, cleared, fill_index, cleared_index }
}

// Passes on each of its sides that reaches into some rows, with the way that it faces.
pub inline fn Zone.each_side(self, all: Edges, rows: Span, found: fn(Side, i32, Source)) {
  for limit in @limits {
    own_rows = Span { from: limit.from, to: limit.to }
    if own_rows.within(rows).is_empty() { continue }
    found(Side { ..all.side(limit.source), rows: own_rows }, limit.facing, limit.source)
  }
}

// Gives its dots `weight` in a scene.
pub fn Zone.add_to(self, edit target: Scene<Source>, all: Edges, weight: Depth) {
  @each_side(
    all,
    copy target.rows,
    (it, facing, tag) => target.add_side(it, weight.times(facing), tag),
  )
}

// A polygon's dots, by the even-odd rule.
fn inside(all: Edges, polygon: Int) -> Zone {
  var outline = Scene<Source>.new(all.area(polygon).rows)
  all.each_of(polygon, number => {
    it = Source { number, role: :edge }
    outline.add_side(
      all.side(it),
      if all.goes_down(number) { area_weight } else { obstacle_weight },
      it,
    )
  })

  Zone.of(outline, :even_odd)
}

// What's left of a fill once the later ones are taken out, with a margin around those of other
// nets.
fn uncovered(layout: Layout, polygons: [Zone], reaches: AreaIndex, fill: Int) -> Zone {
  (all, fills) = (layout.edges, layout.board.fills)
  var left = polygons[fill], later = List<u32>()
  reaches.find(left.area, edit later)
  later.retain(other => other > fill)

  // They're taken out a few at a time, since a pile of fills soon leaves nothing of a lower one.
  while not later.is_empty() and not left.area.is_empty() {
    var layers = Scene<Source>.new(left.area.rows)
    left.add_to(edit layers, all, area_weight)
    enough = 2 * layers.boundaries.size + 100
    while layers.boundaries.size < enough and later.pop() is some(other) {
      if polygons[other].area.meets(left.area) {
        polygons[other].add_to(edit layers, all, obstacle_weight)
      }

      if fills[other].net == fills[fill].net { continue }
      all.each_of(other, number => {
        margin = all.margin_of(number)
        if not margin.area().meets(left.area) { return }
        layers.add_shape(margin, obstacle_weight, hand => Source {
          number,
          role: :edge_margin,
          hand,
        })
      })
    }

    left = Zone.of(layers, :open)
  }

  left
}

fn Zone.of(it: Scene<Source>, rule: Rule) -> Zone {
  var area = no_area
  limits = sweep.outline(it, rule).map(stretch => {
    columns = it.boundaries[stretch.boundary].side.columns_in(stretch.rows())
    area = area.hull(Area { columns, rows: stretch.rows() })
    Limit {
      source: it.tag(stretch.boundary),
      from: stretch.from,
      to: stretch.to,
      facing: stretch.facing,
    }
  })

  // The last column that a side has is past the last dot.
  Zone { area: Area { ..area, columns: Span { ..area.columns, to: area.columns.to - 1 } }, limits }
}
