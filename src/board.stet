// A board as its author drew it. Lengths are in micrometers, x runs right and y runs down.

// Up to a meter, the geometry's exact arithmetic fits its integers at every resolution.
pub const max_length = 1_000_000

pub type Length = i32 where 0 <= it <= max_length
pub type Millimeters = Decimal(3)

// A position in a Board's `nets`.
pub type Net = distinct u32

pub data Point { x: Length, y: Length }

// An oval has straight sides and half circles for ends, so a circle is an oval too.
pub type PadShape = rect | oval

pub data Pad { net: Net, shape: PadShape, width: Length, height: Length, center: Point }

// One straight piece of a track, with round ends.
pub data Track { net: Net, width: Length, from: Point, to: Point }

// `line` is where the file gives it.
pub data Hole { diameter: Length, center: Point, line: Int }

pub data Fill { net: Net, corners: List<Point> }

// The gap between a pad and the fill of its own net, and the width of the spokes across it.
pub data Relief { gap: Length = 300, spoke: Length = 400 }

pub data Board {
  width: Length,
  height: Length,
  clearance: Length = 300,
  spacing: Length = 150,  // Pads and tracks of different nets shouldn't be nearer than this.
  ring: Length = 250,     // A hole's edge shouldn't be nearer than this to its pad's.
  pilot: Length? = none,  // No pad's hole is shown wider than this.
  relief: Relief = Relief {},
  nets: List<Text> = [],
  pads: List<Pad> = [],
  tracks: List<Track> = [],
  holes: List<Hole> = [],
  fills: List<Fill> = [],  // A later one lies over an earlier one.
  cleared: List<List<Point>> = [],
}

pub fn Board.net_name(self, net: Net) -> Str { @nets[Int(net)] }

pub fn Board.filled_nets(self) -> List<Net> { Set.of(@fills.map(fill => fill.net)).keys() }

// A position among the board's pads, and then on among its tracks, and then its holes. So a pad's
// item is its position in `pads`. Only the functions below know where the others begin.
pub type Item = u32

// What an item stands for.
pub type Drawn = pad(Pad) | track(Track) | hole(Hole)

pub inline fn Board.drawn(self, item: Item) -> Drawn {
  if @is_pad(item) { return :pad(@pads[item]) }
  if @is_hole(item) { return :hole(@holes[item - @copper_count()]) }
  :track(@tracks[item - @pads.size])
}

pub inline fn Board.is_pad(self, item: Item) -> Bool { item < @pads.size }

pub inline fn Board.is_hole(self, item: Item) -> Bool { item >= @copper_count() }

// How many items are pads or tracks.
pub inline fn Board.copper_count(self) -> Int { @pads.size + @tracks.size }

// The item of a position in `holes`.
pub inline fn Board.hole_item(self, number: Int) -> Item { Item(@copper_count() + number) }

pub inline fn Board.net_of(self, item: Item) -> Net {
  match @drawn(item) {
    :pad(pad) => pad.net
    :track(track) => track.net
    :hole(_) => panic("a hole has no net")
  }
}

// As it's written in a board's file.
pub fn Point.text(self) -> Text {
  "{Millimeters.units(@x).text()},{Millimeters.units(@y).text()}"
}

expect Point { x: 2540, y: 7 }.text() == "2.540,0.007"
