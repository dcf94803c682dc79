// Rows of dots, packed 64 to a word. The leftmost dot is a word's highest bit, and 1 is black.

const all_black = u64.max_value()

pub type Ink = black | white

spec fn is_black_in(word: u64, offset: Int) -> Bool { has_bit(word, 63 - offset) }

spec fn is_black_at(row: [u64], x: Int) -> Bool { is_black_in(row[x / 64], x % 64) }

pub fn words_for(width: Size) -> Size { width.ceil_div(64) }

// Inks the dots in `from..to`.
pub inline fn paint(edit row: [u64], from: Int, to: Int, ink: Ink) {
  require 0 <= from < to <= row.size * 64
  claim every x in 0..row.size * 64 {
    is_black_at(row, x) == if from <= x < to { ink == :black } else { is_black_at(old row, x) }
  }

  first = from / 64
  last = (to - 1) / 64
  if first == last {
    row[first] = inked(row[first], from % 64, (to - 1) % 64, ink)
  } else {
    row[first] = inked(row[first], from % 64, 63, ink)
    row[first + 1..last].fill(inked(0, 0, 63, ink))
    row[last] = inked(row[last], 0, (to - 1) % 64, ink)
  }
}

// Inks the dots in `first..=last` of one word.
inline fn inked(word: u64, first: Int, last: Int, ink: Ink) -> u64 {
  require 0 <= first <= last < 64
  claim every offset in 0..64 {
    is_black_in(result, offset)
      == if first <= offset <= last { ink == :black } else { is_black_in(word, offset) }
  }

  mask = (all_black >> first) & (all_black <<% (63 - last))
  match ink {
    :black => word | mask
    :white => word & ~mask
  }
}

// Passes on the start and end of each stretch of black dots, from left to right.
pub inline fn each_run(row: [u64], found: fn(Int, Int)) {
  var start = 0, is_black = false
  for at, word in row {
    // An edge is a dot that differs from the one on its left.
    var edges = word ^ ((word >> 1) | (u64(is_black) << 63))
    while edges != 0 {
      offset = edges.leading_zeros()
      edges ^= u64(1) << (63 - offset)
      if is_black { found(start, at * 64 + offset) } else { start = at * 64 + offset }
      is_black = not is_black
    }
  }

  if is_black { found(start, row.size * 64) }
}

// Fills `out` with the row's first `width` dots, from right to left, and pads it with white.
pub fn reflect(row: [u64], width: Size, edit out: [u64]) {
  require row.size == words_for(width), out.size == row.size
  claim every x in 0..out.size * 64 {
    is_black_at(out, x) == (x < width and is_black_at(row, width - 1 - x))
  }

  padding = row.size * 64 - width
  for at in 0..row.size {
    source = row.size - 1 - at
    out[at] = reflected_word(if source > 0 { row[source - 1] } else { 0 }, row[source], padding)
  }
}

// Reverses the 64 dots that end `padding` dots before the end of two neighboring words.
inline fn reflected_word(left: u64, right: u64, padding: Int) -> u64 {
  require 0 <= padding < 64
  claim every offset in 0..64 {
    is_black_in(result, offset)
      == if offset + padding < 64 {
        is_black_in(right, 63 - padding - offset)
      } else {
        is_black_in(left, 127 - padding - offset)
      }
  }

  // There are two shifts on the left, since one can't be by 64.
  (((left <<% 1) <<% (63 - padding)) | (right >> padding)).reverse_bits()
}

// Fills `out` with the row's first bytes, each of which has its leftmost dot in its highest bit.
pub fn write_bytes(row: [u64], edit out: [u8]) {
  require out.size <= row.size * 8

  whole_words = out.size / 8
  for at in 0..whole_words { out.store_be64(at * 8, row[at]) }
  for at in whole_words * 8..out.size { out[at] = row[whole_words].be_bytes()[at % 8] }
}
