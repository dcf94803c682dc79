// The narrow bridges between a pad and its fill, which keep the fill from drawing off a soldering
// iron's heat.
import ./board { Item }
import ./grid { Area, Span, dot, dots_in }
import ./holes { Holes }
import ./layout { Layout }
import ./probe { Step, any_positive }
import ./shape { Shape }
import ./source { Bar }
import ./zones { Zone, Zones }

// The spokes that a pad gets. Each is whole or is left out, so that none is thinner than was asked
// for, and none is a stub. `is_spokeless` says that the pad is in a fill of its net, but gets none.
pub data Spokes { level: Bar? = none, upright: Bar? = none, is_spokeless: Bool = false }

// A bar's dots. It runs from the pad's center to the first line of dots past the gap.
pub fn body(layout: Layout, item: Item, bar: Bar) -> Area {
  (pad, grid) = (layout.board.pads[item], layout.grid)
  (x, y) = (grid.fine(pad.center.x), grid.fine(pad.center.y))
  (along, across, size) = if bar.is_level { (x, y, pad.width) } else { (y, x, pad.height) }
  reach = grid.fine(size) / 2 + layout.gap + dot
  length = Span.between(along - reach * Int(bar.goes_back), along + reach * Int(bar.goes_on))
  half_thickness = grid.fine(min(layout.board.relief.spoke, min(pad.width, pad.height))) / 2
  thickness = Span.between(across - half_thickness, across + half_thickness)
  if bar.is_level {
    Area { columns: length, rows: thickness }
  } else {
    Area { columns: thickness, rows: length }
  }
}

// The line of dots at a single spoke's outer end.
fn tip_of(spoke: Area, bar: Bar) -> Area {
  length = if bar.is_level { spoke.columns } else { spoke.rows }
  from = if bar.goes_back { length.from } else { length.to - 1 }
  end = Span { from, to: from + 1 }
  if bar.is_level { Area { ..spoke, columns: end } } else { Area { ..spoke, rows: end } }
}

// Fits spokes to one pad after another, with lists that it reuses.
pub type Fitter {
  layout: read Layout,
  zones: read Zones,
  holes: read Holes,
  found: List<u32> = [],
  zone_steps: List<Step> = [],  // Those that add 1 in the net's fills, and take 1 in cleared areas.
  margins: List<Shape> = [],    // Of other nets, and of mounting holes.
  gaps: List<Shape> = [],       // Around the net's other pads.
  steps: List<Step> = [],
}

pub fn Fitter.new(layout: Layout, zones: Zones, holes: Holes) -> Fitter {
  Fitter { layout, zones, holes }
}

pub fn Fitter.fit(edit self, pad: Item) -> Spokes {
  window = @layout.shape(pad, @layout.gap + dot).area()
  if not @gather_zones(pad, window) { return Spokes {} }
  @gather_shapes(pad, window)

  level = @bar(pad, back: :left, on: :right, both: :level)
  upright = @bar(pad, back: :up, on: :down, both: :upright)
  Spokes { level, upright, is_spokeless: level is none and upright is none and @is_in_fill(pad) }
}

// Returns whether any fill of the pad's net is near.
fn Fitter.gather_zones(edit self, pad: Item, window: Area) -> Bool {
  @zone_steps.clear()
  @found.clear()
  @zones.fill_index.find(window, edit @found)
  for fill in @found {
    if @layout.board.fills[fill].net != @layout.board.net_of(pad) { continue }
    add_zone(edit @zone_steps, @layout, @zones.fills[fill], window, weight: 1)
  }

  if @zone_steps.is_empty() { return false }
  @found.clear()
  @zones.cleared_index.find(window, edit @found)
  for number in @found {
    add_zone(edit @zone_steps, @layout, @zones.cleared[number], window, weight: -1)
  }

  true
}

fn Fitter.gather_shapes(edit self, pad: Item, window: Area) {
  @margins.clear()
  @gaps.clear()
  @found.clear()
  around = window.grown(dots_in(max(@layout.margin, @layout.gap)))
  @layout.find(around, edit @found)
  @holes.find_mounting(@layout, around, edit @found)
  for item in @found {
    if @layout.board.is_hole(item) or @layout.board.net_of(item) != @layout.board.net_of(pad) {
      @margins.push(@layout.shape(item, @layout.margin))
    } else if @layout.board.is_pad(item) and item != pad {
      @gaps.push(@layout.shape(item, @layout.gap))
    }
  }
}

fn Fitter.bar(edit self, pad: Item, back: Bar, on: Bar, both: Bar) -> Bar? {
  match (@fits(pad, back), @fits(pad, on)) {
    (true, true) => both
    (true, false) => back
    (false, true) => on
    (false, false) => none
  }
}

// More than all the other weights together.
const overriding = 1 << 40

// Whether the whole tip is on the fill, and all that sticks out of the pad is where the fill may
// go.
fn Fitter.fits(edit self, pad: Item, bar: Bar) -> Bool {
  spoke = body(@layout, pad, bar)
  tip = tip_of(spoke, bar)

  // Where shapes are piled up, this saves probing them all.
  (x, y) = (tip.columns.from, tip.rows.from)
  if @margins.any(it => it.has_dot(x, y)) or @gaps.any(it => it.has_dot(x, y)) { return false }

  // A dot scores more than 0 if it's where the fill can't go.
  @steps.clear()
  for step in @zone_steps { @steps.push(Step { ..step, weight: -step.weight }) }
  for margin in @margins { add_shape(edit @steps, margin, spoke, weight: 1) }
  without_gaps = @steps.size
  for gap in @gaps { add_shape(edit @steps, gap, tip, weight: 1) }
  if any_positive(tip, @steps, start: 1) { return false }

  @steps.truncate(without_gaps)
  if not any_positive(spoke, @steps, start: 1) { return true }
  add_shape(edit @steps, @layout.shape(pad), spoke, weight: -overriding)
  not any_positive(spoke, @steps, start: 1)
}

// Whether any of the pad's dots is where the fill may go.
fn Fitter.is_in_fill(edit self, pad: Item) -> Bool {
  own = @layout.shape(pad)
  @steps = copy @zone_steps
  for margin in @margins { add_shape(edit @steps, margin, own.area(), weight: -1) }
  add_shape(edit @steps, own, own.area(), weight: 1)
  any_positive(own.area(), @steps, start: -1)
}

// Adds `weight` to the scores of a shape's dots in the window.
fn add_shape(edit steps: List<Step>, it: Shape, window: Area, weight: Int) {
  near = it.area().within(window)
  if near.is_empty() or it.is_clear_of(Shape.of_area(window)) { return }
  (left, right) = (it.side(:left), it.side(:right))
  if left.columns_in(near.rows).from >= window.columns.to { return }
  if right.columns_in(near.rows).to <= window.columns.from { return }
  steps.push(Step { side: left, weight })
  steps.push(Step { side: right, weight: -weight })
}

// The same for a zone's dots.
fn add_zone(edit steps: List<Step>, layout: Layout, zone: Zone, window: Area, weight: Int) {
  zone.each_side(layout.edges, window.rows, (it, facing, _) => {
    if it.columns.from < window.columns.to {
      steps.push(Step { side: it, weight: facing * weight })
    }
  })
}
