// Short names for sides. A large board has too many sides to keep, so they're made again from
// these.
import ./grid { Span }
import ./shape { Hand }

// A pad's spokes along one axis, which are drawn as one rectangle.
pub table Bar | is_level: Bool | goes_back: Bool | goes_on: Bool {
  left        | true           | true            | false
  right       | true           | false           | true
  level       | true           | true            | true
  up          | false          | true            | false
  down        | false          | false           | true
  upright     | false          | true            | true
}

pub type Role =
  | copper  // A pad or a track.
  | margin  // The same or a mounting hole, grown by the clearance.
  | gap     // A pad, grown by the relief's gap.
  | hole    // A hole, at its full size.
  | spokes(Bar)
  | edge         // An edge of a polygon.
  | edge_margin  // All that's within the clearance of one.

// `number` is that of a layout's item, or of an edge.
pub data Source { number: u32, role: Role, hand: Hand = :left }

inline fn Role.code(self) -> u32 {
  match self {
    :copper => 0
    :margin => 1
    :gap => 2
    :hole => 3
    :edge => 4
    :edge_margin => 5
    :spokes(bar) => 6 + u32(Int(bar))
  }
}

const roles: List<Role> =
  [Role.copper, :margin, :gap, :hole, :edge, :edge_margin] + Bar.all.map(bar => Role.spokes(bar))

const row_bits = 13

// A strip can't be taller than this, so that its borders fit in eight bytes.
pub const max_strip_height = 1 << row_bits

// Some rows of a side, within one strip. `details` has its role, its hand, and its first and last
// rows from the top of the strip.
pub type Border { number: u32, details: u32 }

pub inline fn Border.new(it: Source, rows: Span, strip_top: Int) -> Border {
  require strip_top <= rows.from < rows.to <= strip_top + max_strip_height
  claim result.source() == it and result.rows(strip_top) == rows

  kind = it.role.code() * 2 + u32(Int(it.hand))
  (first, last) = (u32(rows.from - strip_top), u32(rows.to - 1 - strip_top))
  Border { number: it.number, details: packed(kind, first, last) }
}

inline fn packed(kind: u32, first: u32, last: u32) -> u32 {
  require kind < 32, first < max_strip_height, last < max_strip_height
  claim result >> (2 * row_bits) == kind
  claim (result >> row_bits) % max_strip_height == first and result % max_strip_height == last

  (kind << (2 * row_bits)) | (first << row_bits) | last
}

pub inline fn Border.source(self) -> Source {
  kind = @details >> (2 * row_bits)
  Source { number: @number, role: roles[kind / 2], hand: Hand.all[kind % 2] }
}

pub inline fn Border.rows(self, strip_top: Int) -> Span {
  (first, last) = ((@details >> row_bits) % max_strip_height, @details % max_strip_height)
  Span { from: strip_top + first, to: strip_top + last + 1 }
}
