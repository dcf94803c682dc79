import ./tiff_reader
import ./tiff_samples { foreign, least_fields }

fn is_film_in(file: [u8]) -> Bool { is_film((at, size) => copy file.slice(at, at + size)) }

fn expect_header(width: Dots, height: Dots, dpi: Dpi) {
  written = header(width, height, dpi)
  page = tiff_reader.page_of(written)
  expect is_film_in(written)
  expect (page.width, page.height, page.dpi) == (width, height, dpi)

  var end = Int(written.size)
  for (offset, size) in page.strips {
    expect offset == end
    end += size
  }

  expect end < 1 << 32
}

test "a header gives the size and the dpi, and its strips follow it without a gap" (
  width: Dots,
  height: Dots,
  dpi: Dpi,
) {
  if can_hold(width, height) { expect_header(width, height, dpi) }
}

test "so it does around the end of a byte and of a strip" {
  expect_header(each(1, 7, 8, 9), each(1, 31, 32, 33, 64, 65), each(1, 25_400))
}

test "and at the limit, which counts each row in whole bytes" {
  (width, height) = each((160_000, 200_000), (1_000_000, 32_000), (32_000, 1_000_000))
  expect_header(Dots(width), Dots(height), 25_400)
}

expect can_hold(160_000, 200_000) and can_hold(159_993, 200_000)
expect not can_hold(160_001, 200_000) and not can_hold(159_993, 200_001)

test "a film that another program converted is a film, in either byte order" {
  more: List<(u16, u16)> = each([], [(258, 1), (259, 1), (274, 1), (277, 1)])
  expect is_film_in(foreign(least_fields + more, each(false, true)))
}

test "a picture that's gray, colored or compressed isn't" {
  field: (u16, u16) = each((258, 8), (258, 256), (277, 3), (259, 4))
  expect not is_film_in(foreign(least_fields + [field], each(false, true)))
}

test "nor is one with a palette or a second page, or that lacks a field" {
  is_big_endian = each(false, true)
  expect not is_film_in(
    foreign(least_fields.map(it => if it.0 == 262 { (it.0, u16(3)) } else { it }), is_big_endian)
  )
  expect not is_film_in(foreign(least_fields, is_big_endian, next_page: 200))
  lost = each(256, 257, 262, 273)
  expect not is_film_in(foreign(least_fields.filter(it => it.0 != lost), is_big_endian))
}

test "nor a file that ends before its directory does" {
  file = foreign(least_fields, each(false, true))
  for size in 0..file.size { expect not is_film_in(file[..size]) }
}

test "a damaged TIFF is judged without a panic" (is_big_endian: Bool, changes: List<(u8, u8)>) {
  var file = foreign(least_fields, is_big_endian)
  for (at, byte) in changes { file[at % file.size] = byte }
  if is_film_in(file) {
    expect file.starts_with("II*\0") or file.starts_with("MM\0*")
  }
}
