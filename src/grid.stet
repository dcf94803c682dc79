// The film's dots, and where they lie on the board.
//
// Geometry is worked out in *fine* units, of which an inch has 50,800 × dpi. Every coordinate,
// every radius and every dot's center is a whole number of them, so nothing has to be rounded.
import ./board { Board, Length }

const micrometers_per_inch = 25_400

// A board's lengths are whole micrometers, so a smaller dot would show no more.
pub type Dpi = Int where 1 <= it <= micrometers_per_inch, "has to be from 1 to 25400"

// The side of a dot, in fine units.
pub const dot = 2 * micrometers_per_inch

// The longest board has this many dots at the highest dpi.
pub const max_dots = 1_000_000

// A film's width or height.
pub type Dots = Int where 1 <= it <= max_dots

pub data Grid { dpi: Dpi }

pub fn Grid.fine(self, length: Length) -> Int { Int(length) * 2 * @dpi }

// The number of dots that it takes to cover a length.
pub fn Grid.dots_for(self, length: Length) -> Size { @fine(length).ceil_div(dot) }

// All the dots of a board's film.
pub fn Grid.film_for(self, it: Board) -> Area {
  // At its dpi, the film is as large as the board, and less than a dot larger.
  claim 0 <= result.columns.size() * 25_400 - it.width * @dpi < 25_400
  claim 0 <= result.rows.size() * 25_400 - it.height * @dpi < 25_400

  Area {
    columns: Span { from: 0, to: @dots_for(it.width) },
    rows: Span { from: 0, to: @dots_for(it.height) },
  }
}

// The length of some of the board's dots, rounded down.
pub fn Grid.length_of(self, dots: Int) -> Length { Length(dots * micrometers_per_inch / @dpi) }

// Two dots, in micrometers. A line that wide is unbroken on the film, at any angle.
pub fn Grid.thinnest(self) -> Int { (2 * micrometers_per_inch).ceil_div(@dpi) }

// How many more dots an area can have on each side once it's grown by a distance in fine units.
pub fn dots_in(distance: Size) -> Size { distance / dot + 1 }

// The center of a column or a row, in fine units.
pub inline fn center_of(index: Int) -> Int { index * dot + dot / 2 }

// The first column or row whose center is at `position` or past it.
pub inline fn first_from(position: Int) -> Int { (position - dot / 2).ceil_div(dot) }

pub data Dot { x: Int, y: Int }

// The columns or rows in `from..to`. It's empty unless `from < to`.
pub data Span { from: Int, to: Int }

pub const no_span = Span { from: 0, to: 0 }

// The columns or rows whose centers are in `low..=high`, in fine units.
pub inline fn Span.between(low: Int, high: Int) -> Span {
  claim every index: Int {
    (result.from <= index < result.to) == (low <= index * dot + dot / 2 <= high)
  }

  Span { from: first_from(low), to: (high - dot / 2).floor_div(dot) + 1 }
}

pub inline fn Span.is_empty(self) -> Bool { @from >= @to }

pub inline fn Span.size(self) -> Size { max(@to - @from, 0) }

pub inline fn Span.within(self, other: Span) -> Span {
  Span { from: max(@from, other.from), to: min(@to, other.to) }
}

// The smallest span that holds both.
pub inline fn Span.hull(self, other: Span) -> Span {
  if @is_empty() { return other }
  if other.is_empty() { return self }
  Span { from: min(@from, other.from), to: max(@to, other.to) }
}

pub inline fn Span.grown(self, dots: Int) -> Span { Span { from: @from - dots, to: @to + dots } }

// A rectangle of dots.
pub data Area { columns: Span, rows: Span }

pub const no_area = Area { columns: no_span, rows: no_span }

pub inline fn Area.is_empty(self) -> Bool { @columns.is_empty() or @rows.is_empty() }

pub inline fn Area.within(self, other: Area) -> Area {
  Area { columns: @columns.within(other.columns), rows: @rows.within(other.rows) }
}

pub inline fn Area.meets(self, other: Area) -> Bool { not @within(other).is_empty() }

pub inline fn Area.grown(self, dots: Int) -> Area {
  if @is_empty() {
    self
  } else {
    Area { columns: @columns.grown(dots), rows: @rows.grown(dots) }
  }
}

// The smallest area that holds both.
pub fn Area.hull(self, other: Area) -> Area {
  if @is_empty() { return other }
  if other.is_empty() { return self }
  Area { columns: @columns.hull(other.columns), rows: @rows.hull(other.rows) }
}

// The dots `from..to` of one row. A board has millions of these, so they're kept small.
pub data Run { y: i32, from: i32, to: i32 }

pub inline fn Run.new(y: Int, from: Int, to: Int) -> Run {
  Run { y: i32(y), from: i32(from), to: i32(to) }
}

// Whether the whole run comes before this dot, in reading order.
pub inline fn Run.is_before(self, y: Int, x: Int) -> Bool { @y < y or @y == y and @to <= x }

expect Grid { dpi: 1000 }.dots_for(25_400) == 1000
expect Grid { dpi: 1000 }.dots_for(25_401) == 1001
expect Grid { dpi: 1200 }.thinnest() == 43
expect Span.between(center_of(-2), center_of(3)) == Span { from: -2, to: 4 }
expect Span.between(center_of(-2) + 1, center_of(3) - 1) == Span { from: -1, to: 3 }
