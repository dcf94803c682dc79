// Makes and recognizes the header of a film that's a baseline TIFF. Its rows are the same as a
// PBM's.
//
// Everything comes before the rows, so that the file can be written in order, even to a pipe.
import ./grid { Dots, Dpi, max_dots }
import ./tiff_meaning {
  has_dpi, is_followed_by_rows, is_page, listed, long_at, is_number, is_field, value_of,
}

// A TIFF's offsets have 32 bits, and this leaves room for the header.
const max_body_bytes = 4_000_000_000

// Many readers load a whole strip at once. These are TIFF's strips, and not those of src/strips.
const rows_per_strip = 32

pub fn can_hold(width: Dots, height: Dots) -> Bool { width.ceil_div(8) * height <= max_body_bytes }

table Kind | code: u16 {
  short    | 3
  long     | 4
  rational | 5
}

// A directory lists its fields in this order.
table Tag         | code: u16 | kind: Kind {
  width           | 256       | :long
  height          | 257       | :long
  bits_per_sample | 258       | :short
  compression     | 259       | :short
  photometric     | 262       | :short
  strip_offsets   | 273       | :long
  samples_per_dot | 277       | :short
  rows_per_strip  | 278       | :long
  strip_sizes     | 279       | :long
  x_resolution    | 282       | :rational
  y_resolution    | 283       | :rational
  resolution_unit | 296       | :short
}

const uncompressed = 1
const white_is_zero = 0
const inch = 2

const little_endian = "II*\0"
const field_size = 12

// Where the parts of the header begin. The strips' sizes follow their offsets.
const directory_at = 8
const resolutions_at = directory_at + 2 + Tag.all.size * field_size + 4
const offsets_at = resolutions_at + 16

pub const max_header_bytes = offsets_at + 8 * max_dots.ceil_div(rows_per_strip)

pub fn header(width: Dots, height: Dots, dpi: Dpi) -> List<u8> {
  require can_hold(width, height)
  claim is_page(result, width, height)
  claim has_dpi(result, dpi)
  claim is_followed_by_rows(result, (width + 7) / 8, height, rows_per_strip)
  claim never panics

  (row_bytes, strips) = (width.ceil_div(8), height.ceil_div(rows_per_strip))
  (sizes_at, body_at) = (offsets_at + 4 * strips, offsets_at + 8 * strips)
  offsets = List.filled_by(strips, strip => body_at + strip * rows_per_strip * row_bytes)
  sizes = List.filled_by(strips, strip => {
    min(height - strip * rows_per_strip, rows_per_strip) * row_bytes
  })

  var file = copy little_endian.bytes
  file.put_le32(directory_at)
  file.put_le16(u16(Tag.all.size))
  put_field(edit file, :width, width)
  put_field(edit file, :height, height)
  put_field(edit file, :bits_per_sample, 1)
  put_field(edit file, :compression, uncompressed)
  put_field(edit file, :photometric, white_is_zero)

  // A list of just one number has to be in its field, so then nothing reads the lists below.
  put_field(edit file, :strip_offsets, if strips == 1 { offsets[0] } else { offsets_at }, strips)
  put_field(edit file, :samples_per_dot, 1)
  put_field(edit file, :rows_per_strip, rows_per_strip)
  put_field(edit file, :strip_sizes, if strips == 1 { sizes[0] } else { sizes_at }, strips)
  put_field(edit file, :x_resolution, resolutions_at)
  put_field(edit file, :y_resolution, resolutions_at + 8)
  put_field(edit file, :resolution_unit, inch)
  file.put_le32(0)  // There's no next page.

  put_longs(edit file, [dpi, 1, dpi, 1])
  put_longs(edit file, offsets)
  put_longs(edit file, sizes)

  prove file.size == body_at and strips == (height + 31) / 32 and row_bytes == (width + 7) / 8
  prove is_number(file, 7, 278, 4, 32)
  prove is_field(file, 5, 273, 4, strips) and is_field(file, 8, 279, 4, strips)
  prove value_of(file, 5) == if strips == 1 { offsets[0] } else { offsets_at }
  prove every strip in 0..strips { listed(file, 5, strip) == offsets[strip] }
  prove every strip in 0..strips { listed(file, 8, strip) == sizes[strip] }
  file
}

fn put_longs(edit file: List<u8>, numbers: [Int]) {
  claim file.size == (old file).size + 4 * numbers.size
  claim every at in 0..(old file).size { file[at] == (old file)[at] }
  claim every index in 0..numbers.size {
    long_at(file, (old file).size + 4 * index) == numbers[index]
  }

  for done, number in numbers {
    invariant file.size == (old file).size + 4 * done

    file.put_le32(u32(number))
  }
}

// `value` is the field's one number, or the offset of anything that's larger. In this byte order,
// a short is written just as a long is.
fn put_field(edit file: List<u8>, tag: Tag, value: Int, count: Int = 1) {
  file.put_le16(tag.code)
  file.put_le16(tag.kind.code)
  file.put_le32(u32(count))
  file.put_le32(u32(value))
}

// Scans are TIFFs too, so a film's header has to be just what `header` makes of its size and dpi.
pub fn has_header(file: [u8]) -> Bool {
  width = Dots.of(file.le32(value_at(:width)) else return false) else return false
  height = Dots.of(file.le32(value_at(:height)) else return false) else return false
  dpi = Dpi.of(file.le32(resolutions_at) else return false) else return false
  can_hold(width, height) and file.starts_with(header(width, height, dpi))
}

fn value_at(tag: Tag) -> Int { directory_at + 2 + Int(tag) * field_size + 8 }
