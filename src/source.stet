// Short names for sides. A large board has too many sides to keep, so they're made again from
// these.
import ./grid { Span }
import ./scene { Scene }
import ./shape { Hand }
import ./sweep { Stretch }

// A pad's spokes along one axis, which are drawn as one rectangle.
pub table Bar | is_level: Bool | goes_back: Bool | goes_on: Bool {
  left        | true           | true            | false
  right       | true           | false           | true
  level       | true           | true            | true
  up          | false          | true            | false
  down        | false          | false           | true
  upright     | false          | true            | true
}

pub type Role =
  | copper  // A pad or a track.
  | margin  // The same, grown by the clearance.
  | gap     // A pad, grown by the relief's gap.
  | spokes(Bar)
  | edge         // An edge of a polygon.
  | edge_margin  // All that's within the clearance of one.

// `number` is that of a layout's item, or of an edge.
pub data Source { number: u32, role: Role, hand: Hand = :left }

// The rows `from..to` of a side.
pub data Border { source: Source, from: i32, to: i32 }

pub inline fn Border.new(it: Scene<Source>, stretch: Stretch) -> Border {
  Border { source: it.tag(stretch.boundary), from: stretch.from, to: stretch.to }
}

pub inline fn Border.rows(self) -> Span { Span { from: @from, to: @to } }
