// What a little-endian TIFF's header says, in the numbers of TIFF 6.0. It's only for claims, and
// mustn't use src/tiff.

// This is -1 past the end.
spec fn byte_at(file: [u8], at: Int) -> Int {
  if 0 <= at < file.size { Int(file[at]) } else { -1 }
}

pub spec fn short_at(file: [u8], at: Int) -> Int { byte_at(file, at) + 256 * byte_at(file, at + 1) }

pub spec fn long_at(file: [u8], at: Int) -> Int {
  short_at(file, at) + 65_536 * short_at(file, at + 2)
}

spec fn field_at(file: [u8], index: Int) -> Int { long_at(file, 4) + 2 + 12 * index }

// The field's number, or the offset of its numbers.
pub spec fn value_of(file: [u8], index: Int) -> Int { long_at(file, field_at(file, index) + 8) }

pub spec fn is_field(file: [u8], index: Int, tag: Int, kind: Int, count: Int) -> Bool {
  short_at(file, field_at(file, index)) == tag
    and short_at(file, field_at(file, index) + 2) == kind
    and long_at(file, field_at(file, index) + 4) == count
}

pub spec fn is_number(file: [u8], index: Int, tag: Int, kind: Int, value: Int) -> Bool {
  is_field(file, index, tag, kind, 1) and value_of(file, index) == value
}

// One uncompressed page of this size, with a bit for each dot that's set where it's black.
pub spec fn is_page(file: [u8], width: Int, height: Int) -> Bool {
  short_at(file, 0) == 0x4949
    and short_at(file, 2) == 42
    and short_at(file, long_at(file, 4)) == 12
    and long_at(file, field_at(file, 12)) == 0
    and is_number(file, 0, 256, 4, width)
    and is_number(file, 1, 257, 4, height)
    and is_number(file, 2, 258, 3, 1)
    and is_number(file, 3, 259, 3, 1)
    and is_number(file, 4, 262, 3, 0)
    and is_number(file, 6, 277, 3, 1)
}

spec fn is_fraction(file: [u8], index: Int, tag: Int, value: Int) -> Bool {
  is_field(file, index, tag, 5, 1)
    and long_at(file, value_of(file, index)) == value
    and long_at(file, value_of(file, index) + 4) == 1
}

// Across and down, in dots per inch.
pub spec fn has_dpi(file: [u8], dpi: Int) -> Bool {
  is_fraction(file, 9, 282, dpi)
    and is_fraction(file, 10, 283, dpi)
    and is_number(file, 11, 296, 3, 2)
}

pub spec fn listed(file: [u8], index: Int, item: Int) -> Int {
  if long_at(file, field_at(file, index) + 4) == 1 {
    value_of(file, index)
  } else {
    long_at(file, value_of(file, index) + 4 * item)
  }
}

// Whether a reader looks for the rows just after the header, in order and with no gap.
pub spec fn is_followed_by_rows(header: [u8], row_bytes: Int, height: Int, per_strip: Int) -> Bool {
  per_strip > 0
    and is_number(header, 7, 278, 4, per_strip)
    and is_field(header, 5, 273, 4, (height + per_strip - 1) / per_strip)
    and is_field(header, 8, 279, 4, (height + per_strip - 1) / per_strip)
    and every strip in 0..(height + per_strip - 1) / per_strip {
      listed(header, 5, strip) == header.size + strip * per_strip * row_bytes
        and listed(header, 8, strip) == min(height - strip * per_strip, per_strip) * row_bytes
    }
}
