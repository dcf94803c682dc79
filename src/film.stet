// Lays a board out as a film, which is then drawn a strip at a time.
//
// Nothing here has dots. The film is the outline of its copper, which a sweep finds by only looking
// at the rows where sides meet. The plotter then flips the dots that the outline passes over.
import ./board { Item, Pad }
import ./grid { Area, Grid, Span }
import ./holes { Holes, ThinRing }
import ./layout { Layout }
import ./parts { Break }
import ./plotter { Plot }
import ./pour { Pour }
import ./scene { Scene, area_weight, hole_weight }
import ./shorts { Short }
import ./spacing { NarrowGap }
import ./strips { Strips }
import ./strokes { Pen }

pub type Film {
  pub readonly grid: Grid,
  pub readonly area: Area,
  pub readonly strips: Strips,
  pub readonly shorts: List<Short>,
  layout: Layout,
  holes: Holes,
  pour: Pour,
}

// No hole may break an edge.
pub fn Film.new(take placed: Layout) -> Film {
  (board, drilled) = (placed.board, Holes.new(placed))
  cut = Strips.new(placed.film.rows, board.copper_count() + board.holes.size)
  Film {
    grid: placed.grid,
    area: placed.film,
    strips: cut,
    shorts: shorts.find(placed),
    pour: Pour.new(placed, drilled, cut),
    holes: drilled,
    layout: placed,
  }
}

// The pads that are in a fill of their net, but have no room for any spoke.
pub fn Film.spokeless_pads(self) -> List<Pad> {
  @pour.spokeless.map(pad => @layout.board.pads[pad])
}

// In the order of their pads.
pub fn Film.breaks(self) -> List<Break> {
  (@pour.breaks + parts.unswept_breaks(@layout, @holes)).sorted_by(it => it.pad)
}

pub fn Film.each_narrow_gap(self, found: fn([NarrowGap])) {
  spacing.each_narrow_gap(@layout, @holes, @shorts, found)
}

pub fn Film.each_thin_ring(self, found: fn([ThinRing])) { @holes.each_thin_ring(@layout, found) }

// Pads, tracks and holes share no dot with what's poured, so the outlines can just be drawn
// together.
pub fn Film.plot(self, strip: Int) -> Plot {
  claim result.rows == @strips.rows(strip)

  rows = @strips.rows(strip)
  var pen = Pen.new(rows)
  pen.trace(@drawn_in(rows))
  for patch in @pour.by_strip[strip] {
    for border in patch.borders {
      pen.add(pour.side_of(@layout, border.source()), border.rows(rows.from))
    }
  }

  Plot.new(rows, pen.finish())
}

// The pads and tracks in some rows, less the holes.
fn Film.drawn_in(self, rows: Span) -> Scene<Item> {
  var drawn = Scene<Item>.new(rows), items = List<Item>(), drilled = List<u32>()
  @layout.find(Area { ..@area, rows }, edit items)
  @holes.find(Area { ..@area, rows }, edit drilled)
  drawn.reserve(2 * (items.size + drilled.size))
  for item in items { drawn.add_shape(@layout.shape(item), area_weight, _ => item) }
  for number in drilled {
    drawn.add_shape(
      @holes.shown(@layout, number),
      hole_weight,
      _ => @layout.board.hole_item(number),
    )
  }

  drawn
}
