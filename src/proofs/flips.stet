// Lemmas about the bits of packed rows.
part of flips

pub proof fn bit_of_slice(bytes: [u8], from: Int, to: Int, place: Int) {
  require 0 <= from <= to <= bytes.size, 0 <= place < (to - from) * 8
  claim is_set(bytes[from..to], place) == is_set(bytes, from * 8 + place)
}

proof fn word_has_bits(bytes: [u8], at: Int) {
  require 0 <= at, at + 8 <= bytes.size
  claim every place in at * 8..at * 8 + 64 {
    is_set(bytes, place) == is_set_in(bytes.load_le64(at), place - at * 8)
  } by {
    byte_has_bits(bytes.load_le64(at), place / 8 - at, 7 - place % 8)
  }

  loaded_word_has_bytes(bytes, at)
}

proof fn byte_has_bits(word: u64, byte: Int, bit: Int) {
  require 0 <= byte < 8, 0 <= bit < 8
  claim has_bit(byte_of(word, byte), bit) == has_bit(word, byte * 8 + bit)
}

pub proof fn nothing_is_started(bytes: [u8]) {
  claim every place in 0..bytes.size * 8 {
    will_be_set(bytes, none_waiting, [], place) == is_set(bytes, place)
  }
}

pub proof fn places_of_row(row: Int, row_bytes: Int) {
  claim every place: Int {
    if place >= 0 and row_bytes > 0 {
      0 <= bit_of(place, row_bytes) < row_bytes * 8
        and (row_of(place, row_bytes) == row) == (0 <= place - row * row_bytes * 8 < row_bytes * 8)
        and (row_of(place, row_bytes) != row
          or bit_of(place, row_bytes) == place - row * row_bytes * 8)
    }
  }
}

// A flip whose stretches are each within their own row only changes a bit by that bit's row.
pub proof fn Flip.has_by_row(self, row_bytes: Int) {
  require row_bytes > 0
  require every k in 0..part_height {
    k * row_bytes * 8 <= @low[k] and @high[k] <= (k + 1) * row_bytes * 8
  }

  claim every place in 0..row_bytes * 8 * part_height {
    0 <= row_of(place, row_bytes) < part_height
      and @has(place) == (@low[row_of(place, row_bytes)] <= place < @high[row_of(place, row_bytes)])
  }
}

pub proof fn split_place(place: Int, row_bytes: Int) {
  require place >= 0, row_bytes > 0
  claim 0 <= bit_of(place, row_bytes) < row_bytes * 8 and 0 <= row_of(place, row_bytes)
  claim place == row_of(place, row_bytes) * row_bytes * 8 + bit_of(place, row_bytes)
  claim (row_of(place, row_bytes) < part_height) == (place < row_bytes * 8 * part_height)
}
