import ./tiff_reader
import ./tiff_samples { foreign, least_fields }

fn expect_header(width: Dots, height: Dots, dpi: Dpi) {
  written = header(width, height, dpi)
  page = tiff_reader.page_of(written)
  expect has_header(written) and written.size <= max_header_bytes
  expect (page.width, page.height, page.dpi) == (width, height, dpi)

  var end = Int(written.size)
  for (offset, size) in page.strips {
    expect offset == end
    end += size
  }

  expect end < 1 << 32
}

test "a header gives the size and the dpi, and its strips follow it without a gap" (
  width: Dots,
  height: Dots,
  dpi: Dpi,
) {
  if can_hold(width, height) { expect_header(width, height, dpi) }
}

test "a header is right for sizes around the end of a byte and of a strip" {
  expect_header(each(1, 7, 8, 9), each(1, 31, 32, 33, 64, 65), each(1, 25_400))
}

test "a header is right at the limit, which counts each row in whole bytes" {
  (width, height) = each((160_000, 200_000), (1_000_000, 32_000), (32_000, 1_000_000))
  expect_header(Dots(width), Dots(height), 25_400)
}

expect can_hold(160_000, 200_000) and can_hold(159_993, 200_000)
expect not can_hold(160_001, 200_000) and not can_hold(159_993, 200_001)

test "a scan or a converted film doesn't have a film's header, in either byte order" {
  more: List<(u16, u16)> = each([], [(258, 1), (259, 1), (274, 1), (277, 1)])
  expect not has_header(foreign(least_fields + more, each(false, true)))
}

test "a picture that's gray, colored or compressed doesn't have a film's header" {
  field: (u16, u16) = each((258, 8), (258, 256), (277, 3), (259, 4))
  expect not has_header(foreign(least_fields + [field], each(false, true)))
}

test "a picture with a palette, a second page or a missing field doesn't have a film's header" {
  is_big_endian = each(false, true)
  expect not has_header(
    foreign(least_fields.map(it => if it.0 == 262 { (it.0, u16(3)) } else { it }), is_big_endian)
  )
  expect not has_header(foreign(least_fields, is_big_endian, next_page: 200))
  lost = each(256, 257, 262, 273)
  expect not has_header(foreign(least_fields.filter(it => it.0 != lost), is_big_endian))
}

test "a header that's cut short, or differs in one bit, isn't a film's" {
  file = header(8, each(2, 70), 254)
  for at in 0..file.size {
    expect not has_header(file[..at])
    for bit in 0..8 {
      var changed = copy file
      changed[at] ^= u8(1 << bit)
      expect not has_header(changed)
    }
  }
}

// Its size and its dpi may then be anything.
test "a damaged header is judged without a panic" (changes: List<(u8, u8)>) {
  var file = header(1_000_000, 70, 254)
  for (at, byte) in changes { file[at % file.size] = byte }
  if has_header(file) { expect tiff_reader.page_of(file).height == 70 }
}
