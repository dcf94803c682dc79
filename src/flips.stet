// Flips stretches of bits in a few packed rows at once. The first bit of a byte is its highest.
part proofs/flips

import ./grid { Span }

pub const part_height = 8

// A bit's position among those of all the rows, for each row.
pub type Place = i32 where 0 <= it < 1 << 24
pub type Places = [Place; part_height]

pub spec fn is_set(bytes: [u8], place: Int) -> Bool {
  opaque
  0 <= place < bytes.size * 8 and has_bit(bytes[place / 8], 7 - place % 8)
}

// The bits `low[k]..high[k]` for each row.
pub data Flip { low: Places = [0; part_height], high: Places = [0; part_height] }

// Whether making the flip would change a bit.
pub spec fn Flip.has(self, place: Int) -> Bool {
  opaque
  @first_have(part_height, place)
}

spec fn Flip.first_have(self, rows: Int, place: Int) -> Bool {
  0 < rows <= part_height
    and @first_have(rows - 1, place) != (@low[rows - 1] <= place < @high[rows - 1])
}

// Whether making all of these flips would change a bit.
pub spec fn changes(all: [Flip], place: Int) -> Bool { all.count(flip => flip.has(place)) % 2 == 1 }

pub inline fn Flip.between(a: Places, b: Places) -> Flip {
  claim every k in 0..part_height {
    result.low[k] == min(a[k], b[k]) and result.high[k] == max(a[k], b[k])
  }

  var flip = Flip {}
  for k in 0..part_height { flip.low[k] = min(a[k], b[k]) }
  for k in 0..part_height { flip.high[k] = max(a[k], b[k]) }
  flip
}

// The bits of a big-endian word from this one on.
inline fn bits_from(bit: i32) -> u64 {
  count = u64(max(bit, 0))
  if count < 64 { u64.max_value() >> count } else { 0 }
}

// Whether a little-endian word has a bit set, if the bits are counted as they are in a row.
spec fn is_set_in(word: u64, bit: Int) -> Bool {
  opaque
  0 <= bit < 64 and has_bit(word, bit / 8 * 8 + 7 - bit % 8)
}

// A little-endian word with those of the bits `low..high` that it has room for.
inline fn mask_of(low: i32, high: i32) -> u64 {
  claim every bit: Int {
    is_set_in(result, bit) == (max(low, 0) <= bit < min(high, 64))
  }

  (bits_from(low) & ~bits_from(high)).swap_bytes()
}

inline fn flip_word(edit bytes: [u8], at: Int, mask: u64) {
  require 0 <= at, at + 8 <= bytes.size
  claim every place in 0..bytes.size * 8 {
    is_set(bytes, place) == (is_set(old bytes, place) != is_set_in(mask, place - at * 8))
  }

  spec word = bytes.load_le64(at)
  proof word_has_bits(bytes, at)
  bytes.store_le64(at, bytes.load_le64(at) ^ mask)
  proof word_has_bits(bytes, at)
  prove every bit in 0..64 {
    is_set_in(word ^ mask, bit) == (is_set_in(word, bit) != is_set_in(mask, bit))
  }
}

// A word of each row, as its first byte and the bits to flip in it.
pub data Words {
  offsets: [i32; part_height] = [0; part_height],
  masks: [u64; part_height] = [0; part_height],
}

// Whether applying them would change a bit.
pub spec fn Words.has(self, place: Int) -> Bool {
  opaque
  @first_have(part_height, place)
}

spec fn Words.first_have(self, rows: Int, place: Int) -> Bool {
  0 < rows <= part_height
    and @first_have(rows - 1, place) != is_set_in(@masks[rows - 1], place - @offsets[rows - 1] * 8)
}

pub inline fn Words.apply(self, edit bytes: [u8]) {
  claim every place in 0..bytes.size * 8 {
    is_set(bytes, place) == (is_set(old bytes, place) != @has(place))
  }

  for k in 0..part_height { flip_word(edit bytes, @offsets[k], @masks[k]) }
}

// Where the last word of the rows' bytes starts.
pub type LastWord = i32 where 0 <= it < 1 << 20

// Takes away what one word holds of each row's bits, and returns whether any are left.
pub inline fn Flip.take_words(edit self, last_word: LastWord, edit words: Words) -> Bool {
  claim every place in 0..last_word * 8 + 64 {
    (old self).has(place) == (words.has(place) != (result and @has(place)))
  }

  var offsets = [i32(0); part_height], masks = [u64(0); part_height], left: u32 = 0
  for k in 0..part_height { offsets[k] = min(@low[k] >> 3, last_word) }
  for k in 0..part_height {
    invariant every row in 0..k {
      masks[row] == mask_of(@low[row] - offsets[row] * 8, @high[row] - offsets[row] * 8)
    }

    start = offsets[k] * 8
    masks[k] = mask_of(@low[k] - start, @high[k] - start)
  }

  words = Words { offsets, masks }
  for k in 0..part_height { @low[k] = offsets[k] * 8 + 64 }
  for k in 0..part_height {
    invariant if left == 0 {
      every row in 0..k { @low[row] >= @high[row] }
    }

    left |= if @low[k] < @high[k] { u32(1) << k } else { 0 }
  }

  prove every place in 0..last_word * 8 + 64 {
    every k in 0..part_height + 1 {
      (old self).first_have(k, place) == (words.first_have(k, place) != @first_have(k, place))
    }
  }

  prove every place in 0..last_word * 8 + 64 {
    every k in 0..part_height + 1 { left != 0 or not @first_have(k, place) }
  }

  left != 0
}

// A flip's first words are applied this many flips later, so that none waits for a square root.
const delay = 4

pub type Waiting = [Words; delay]

pub const none_waiting: Waiting = [Words {}; delay]

// What a bit will be once all that has been started is done.
pub spec fn will_be_set(bytes: [u8], waiting: Waiting, unfinished: [Flip], place: Int) -> Bool {
  opaque
  (is_set(bytes, place) != changes(unfinished, place))
    != ((waiting[0].has(place) != waiting[1].has(place))
      != (waiting[2].has(place) != waiting[3].has(place)))
}

// Makes the oldest waiting flip's first words, and has this one wait in its place.
pub inline fn Flip.start(
  self,
  turn: Size,
  last_word: LastWord,
  edit waiting: Waiting,
  edit unfinished: List<Flip>,
  edit bytes: [u8],
) {
  proved require last_word == bytes.size - 8
  claim every place in 0..bytes.size * 8 {
    will_be_set(bytes, waiting, unfinished, place)
      == (will_be_set(old bytes, old waiting, old unfinished, place) != @has(place))
  }

  var flip = self
  waiting[turn % delay].apply(edit bytes)
  if flip.take_words(last_word, edit waiting[turn % delay]) { unfinished.push(flip) }
}

pub inline fn finish_all(waiting: Waiting, edit unfinished: [Flip], edit bytes: [u8]) {
  claim every place in 0..bytes.size * 8 {
    is_set(bytes, place) == will_be_set(old bytes, waiting, old unfinished, place)
  }

  for k in 0..delay { waiting[k].apply(edit bytes) }
  finish(edit unfinished, edit bytes)
}

// Most flips are done after this many more words. It's quicker to do the rest a row at a time.
const word_rounds = 3

// Flips all the bits that are left. Going round by round keeps the loops free of choices.
inline fn finish(edit all: [Flip], edit bytes: [u8]) {
  claim every place in 0..bytes.size * 8 {
    is_set(bytes, place) == (is_set(old bytes, place) != changes(old all, place))
  }

  var count = all.size
  for _ in 0..word_rounds {
    invariant every place in 0..bytes.size * 8 {
      (is_set(bytes, place) != changes(all[..count], place))
        == (is_set(old bytes, place) != changes(old all, place))
    }

    count = flip_next_words(edit all[..count], edit bytes)
  }

  spec before = bytes
  for index, flip in all[..count] {
    invariant every place in 0..bytes.size * 8 {
      is_set(bytes, place) == (is_set(before, place) != changes(all[..index], place))
    }

    flip.apply(edit bytes)
  }
}

// Flips a word of each row of each flip, moves the unfinished ones to the front and counts them.
inline fn flip_next_words(edit all: [Flip], edit bytes: [u8]) -> Size {
  claim result <= all.size
  claim every place in 0..bytes.size * 8 {
    (is_set(bytes, place) != changes(all[..result], place))
      == (is_set(old bytes, place) != changes(old all, place))
  }

  last_word = LastWord(bytes.size - 8)
  var left = 0
  for index in 0..all.size {
    invariant 0 <= left <= index
    invariant every later in index..all.size { all[later] == (old all)[later] }
    invariant every place in 0..bytes.size * 8 {
      (is_set(bytes, place) != changes(all[..left], place))
        == (is_set(old bytes, place) != changes((old all)[..index], place))
    }

    var flip = all[index], words = Words {}
    is_unfinished = flip.take_words(last_word, edit words)
    words.apply(edit bytes)
    spec unfinished = all[..left]
    all[left] = flip
    prove all[..left] == unfinished and all[..left + 1] == unfinished + [flip]
    left += Int(is_unfinished)
  }

  left
}

inline fn Flip.apply(self, edit bytes: [u8]) {
  claim every place in 0..bytes.size * 8 {
    is_set(bytes, place) == (is_set(old bytes, place) != @has(place))
  }

  for k in 0..part_height {
    invariant every place in 0..bytes.size * 8 {
      is_set(bytes, place) == (is_set(old bytes, place) != @first_have(k, place))
    }

    flip_rows(edit bytes, bytes.size, Span { from: 0, to: 1 }, @low[k], @high[k])
  }
}

const block_bytes = 32

// Which row a place is in, and which of that row's bits it is.
pub spec fn row_of(place: Int, row_bytes: Int) -> Int {
  opaque

  claim if 0 <= place < row_bytes * 8 * part_height { 0 <= result < part_height }

  if row_bytes > 0 { place / (row_bytes * 8) } else { 0 }
}

pub spec fn bit_of(place: Int, row_bytes: Int) -> Int {
  opaque

  claim if place >= 0 { result >= 0 }

  if row_bytes > 0 { place % (row_bytes * 8) } else { 0 }
}

// Flips the same bits in each of some rows.
pub inline fn flip_rows(edit bytes: [u8], row_bytes: Int, rows: Span, low: Place, high: Place) {
  require 0 <= row_bytes <= 1 << 20, 0 <= rows.from, rows.to <= part_height
  require high <= row_bytes * 8
  claim every place in 0..bytes.size * 8 {
    (is_set(bytes, place) != is_set(old bytes, place))
      == (rows.from <= row_of(place, row_bytes) < rows.to
        and low <= bit_of(place, row_bytes) < high)
  }

  if row_bytes < block_bytes {
    for row in rows.from..rows.to { flip_each_bit(edit bytes, row * row_bytes, low, high) }

    return
  }

  var from = low
  while from < high {
    invariant low <= from
    invariant every place in 0..bytes.size * 8 {
      (is_set(bytes, place) != is_set(old bytes, place))
        == (rows.from <= row_of(place, row_bytes) < rows.to
          and low <= bit_of(place, row_bytes) < min(from, high))
    }

    offset = min(from >> 3, i32(row_bytes - block_bytes))
    masks = block_masks(from - offset * 8, high - offset * 8)
    spec before = bytes
    for row in rows.from..rows.to {
      invariant every place in 0..bytes.size * 8 {
        (is_set(bytes, place) != is_set(before, place))
          == (rows.from <= row_of(place, row_bytes) < row
            and from <= bit_of(place, row_bytes) < min(high, (offset + block_bytes) * 8))
      }

      proof places_of_row(row, row_bytes)
      flip_block(edit bytes, row * row_bytes + offset, masks)
    }

    from = offset * 8 + block_bytes * 8
  }
}

// Flips the bits `low..high`, counted from the byte `at`.
inline fn flip_each_bit(edit bytes: [u8], at: Size, low: Place, high: Place) {
  claim every place in 0..bytes.size * 8 {
    (is_set(bytes, place) != is_set(old bytes, place)) == (low <= place - at * 8 < high)
  }

  for bit in low..high { flip_bit(edit bytes, at * 8 + bit) }
}

inline fn flip_bit(edit bytes: [u8], bit: Size) {
  claim every place in 0..bytes.size * 8 {
    (is_set(bytes, place) != is_set(old bytes, place)) == (place == bit)
  }

  bytes[bit / 8] ^= u8(0x80) >> (bit % 8)
}

type Block = [u64; 4]

spec fn is_set_in_block(words: Block, bit: Int) -> Bool {
  opaque
  is_set_in(words[0], bit)
    or is_set_in(words[1], bit - 64)
    or is_set_in(words[2], bit - 128)
    or is_set_in(words[3], bit - 192)
}

// A block with those of the bits `low..high` that it has room for.
inline fn block_masks(low: i32, high: i32) -> Block {
  claim every bit: Int {
    is_set_in_block(result, bit) == (max(low, 0) <= bit < min(high, block_bytes * 8))
  }

  var masks = [u64(0); 4]
  for k in 0..4 { masks[k] = mask_of(low - i32(k * 64), high - i32(k * 64)) }
  masks
}

inline fn flip_block(edit bytes: [u8], at: Int, masks: Block) {
  require 0 <= at, at + block_bytes <= bytes.size
  claim every place in 0..bytes.size * 8 {
    (is_set(bytes, place) != is_set(old bytes, place)) == is_set_in_block(masks, place - at * 8)
  }

  flip_word(edit bytes, at, masks[0])
  flip_word(edit bytes, at + 8, masks[1])
  flip_word(edit bytes, at + 16, masks[2])
  flip_word(edit bytes, at + 24, masks[3])
}
