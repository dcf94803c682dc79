// Flips stretches of bits in a few packed rows at once. The first bit of a byte is its highest.
import ./grid { Span }

pub const part_height = 8

// A bit's position among those of all the rows, for each row.
pub type Place = i32 where 0 <= it < 1 << 24
pub type Places = [Place; part_height]

// The bits `low[k]..high[k]` for each row.
pub data Flip { low: Places = [0; part_height], high: Places = [0; part_height] }

pub inline fn Flip.between(a: Places, b: Places) -> Flip {
  var flip = Flip {}
  for k in 0..part_height { flip.low[k] = min(a[k], b[k]) }
  for k in 0..part_height { flip.high[k] = max(a[k], b[k]) }
  flip
}

// The bits of a big-endian word from this one on.
inline fn bits_from(bit: i32) -> u64 {
  count = u64(max(bit, 0))
  if count < 64 { u64.max_value() >> count } else { 0 }
}

// A word of each row, as its first byte and the bits to flip in it.
pub data Words {
  offsets: [i32; part_height] = [0; part_height],
  masks: [u64; part_height] = [0; part_height],
}

pub inline fn Words.apply(self, edit bytes: [u8]) {
  for k in 0..part_height {
    at = @offsets[k]
    bytes.store_le64(at, bytes.load_le64(at) ^ @masks[k])
  }
}

// Where the last word of the rows' bytes starts.
pub type LastWord = i32 where 0 <= it < 1 << 20

// Takes away what one word holds of each row's bits, and returns whether any are left.
pub inline fn Flip.take_words(edit self, last_word: LastWord, edit words: Words) -> Bool {
  var offsets = [i32(0); part_height], masks = [u64(0); part_height], left: u32 = 0
  for k in 0..part_height { offsets[k] = min(@low[k] >> 3, last_word) }
  for k in 0..part_height {
    start = offsets[k] * 8
    masks[k] = (bits_from(@low[k] - start) & ~bits_from(@high[k] - start)).swap_bytes()
  }

  words = Words { offsets, masks }
  for k in 0..part_height { @low[k] = offsets[k] * 8 + 64 }
  for k in 0..part_height {
    left |= if @low[k] < @high[k] { u32(1) << k } else { 0 }
  }

  left != 0
}

// Most flips are done after this many more words. It's quicker to do the rest a row at a time.
const word_rounds = 3

// Flips all the bits that are left. Going round by round keeps the loops free of choices.
pub inline fn finish(edit all: [Flip], edit bytes: [u8]) {
  last_word = LastWord(bytes.size - 8)
  var count = all.size
  for _ in 0..word_rounds {
    var left = 0
    for index in 0..count {
      var flip = all[index], words = Words {}
      is_unfinished = flip.take_words(last_word, edit words)
      words.apply(edit bytes)
      all[left] = flip
      left += Int(is_unfinished)
    }

    count = left
  }

  for flip in all[..count] {
    for k in 0..part_height {
      flip_rows(edit bytes, bytes.size, Span { from: 0, to: 1 }, flip.low[k], flip.high[k])
    }
  }
}

const block_bytes = 32

// Flips the same bits in each of some rows.
pub inline fn flip_rows(edit bytes: [u8], row_bytes: Int, rows: Span, low: Place, high: Place) {
  require 0 <= row_bytes <= 1 << 20, 0 <= rows.from, rows.to <= part_height

  if row_bytes < block_bytes {
    for row in rows.from..rows.to {
      for bit in low..high { bytes[row * row_bytes + bit / 8] ^= u8(0x80) >> (bit % 8) }
    }

    return
  }

  var from = low
  while from < high {
    offset = min(from >> 3, i32(row_bytes - block_bytes))
    var masks = [u64(0); 4]
    for k in 0..4 {
      start = offset * 8 + i32(k * 64)
      masks[k] = (bits_from(from - start) & ~bits_from(high - start)).swap_bytes()
    }

    for row in rows.from..rows.to {
      at = row * row_bytes + offset
      edit block = bytes[at..at + block_bytes]
      var words = [u64(0); 4]
      for k in 0..4 { words[k] = block.load_le64(k * 8) ^ masks[k] }
      for k in 0..4 { block.store_le64(k * 8, words[k]) }
    }

    from = offset * 8 + block_bytes * 8
  }
}
