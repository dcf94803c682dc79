// The sides that go into a sweep, and what lies between them.
import ./grid { Span, dot }
import ./shape { Hand, Shape }
import ./side { Line, Side, far_column }

// How many shapes of each kind cover a dot.
pub data Depth {
  // The areas to be traced, less the obstacles in them. An area may be a fill, a zone or, where
  // just its outline is wanted, a pad or a track.
  open: i32 = 0,
  spokes: i32 = 0,
  tracks: i32 = 0,
  pads: i32 = 0,
  holes: i32 = 0,  // No copper is left in one, whatever else covers it.
}

pub const area_weight = Depth { open: 1 }
pub const obstacle_weight = Depth { open: -1 }
pub const hole_weight = Depth { holes: 1 }

pub inline fn Depth.plus(self, other: Depth) -> Depth {
  Depth {
    open: @open + other.open,
    spokes: @spokes + other.spokes,
    tracks: @tracks + other.tracks,
    pads: @pads + other.pads,
    holes: @holes + other.holes,
  }
}

pub inline fn Depth.minus(self, other: Depth) -> Depth {
  Depth {
    open: @open - other.open,
    spokes: @spokes - other.spokes,
    tracks: @tracks - other.tracks,
    pads: @pads - other.pads,
    holes: @holes - other.holes,
  }
}

pub inline fn Depth.is_zero(self) -> Bool { (@open | @spokes | @tracks | @pads | @holes) == 0 }

pub inline fn Depth.times(self, sign: i32) -> Depth {
  Depth {
    open: @open * sign,
    spokes: @spokes * sign,
    tracks: @tracks * sign,
    pads: @pads * sign,
    holes: @holes * sign,
  }
}

pub inline fn Depth.is_copper(self) -> Bool {
  (max(max(@open, @spokes), max(@tracks, @pads)) > 0) & (@holes <= 0)
}

// Whether it's in an open area or a spoke, and in no track, pad or hole. In a net's scene, that's
// the copper that its fills and spokes add to what was drawn.
pub inline fn Depth.is_open(self) -> Bool {
  (max(@open, @spokes) > 0) & (max(max(@tracks, @pads), @holes) <= 0)
}

// Crossing the side from left to right adds `weight` to the depth. Only one of its counts is used.
pub data Boundary {
  side: Side,
  weight: Depth,
  has_partner: Bool = false,  // The next boundary is the right side of the same shape.
}

// Whether crossing it from left to right can only lead into copper, and never out of it.
pub inline fn Boundary.is_rising(self) -> Bool {
  @weight.open + @weight.spokes + @weight.tracks + @weight.pads - @weight.holes > 0
}

// Every scene begins with two boundaries that are further out than any other can be.
pub const left_end: u32 = 0
pub const right_end: u32 = 1

// In every row, the weights of its boundaries have to add up to nothing. Each has a tag, which says
// where it came from.
pub type Scene<T> {
  pub readonly rows: Span,
  pub readonly boundaries: List<Boundary>,
  tags: List<T>,
}

// Whatever is outside `rows` is cut off.
pub fn Scene.new<T>(rows: Span) -> Scene<T> {
  ends = [-far_column, far_column].map(column => {
    columns = Span { from: column, to: column + 1 }
    Boundary { side: Side.of_line(Line.upright(column * dot), rows, columns), weight: Depth {} }
  })

  Scene { rows, boundaries: ends, tags: [] }
}

pub fn Scene.reserve<T>(edit self, side_count: Size) {
  @boundaries.reserve_exact(side_count)
  @tags.reserve_exact(side_count)
}

pub fn Scene.tag<T: Plain>(self, boundary: u32) -> T { @tags[boundary - 2] }

pub inline fn Scene.add_side<T: Plain>(edit self, it: Side, weight: Depth, tag: T) {
  rows = it.rows.within(@rows)
  if rows.is_empty() { return }
  @boundaries.push(Boundary { side: Side { ..it, rows }, weight })
  @tags.push(tag)
}

// The shape has to be at least two dots across.
pub inline fn Scene.add_shape<T: Plain>(edit self, it: Shape, weight: Depth, tag: fn(Hand) -> T) {
  if it.area().rows.within(@rows).is_empty() { return }
  @add_side(it.side(:left), weight, tag(:left))
  @boundaries[@boundaries.size - 1].has_partner = true
  @add_side(it.side(:right), weight.times(-1), tag(:right))
}
