import ./tiff_reader

fn expect_header(width: Dots, height: Dots, dpi: Dpi) {
  written = header(width, height, dpi)
  page = tiff_reader.page_of(written)
  expect (page.width, page.height, page.dpi) == (width, height, dpi)

  var end = Int(written.size)
  for (offset, size) in page.strips {
    expect offset == end
    end += size
  }

  expect end < 1 << 32
}

test "a header gives the size and the dpi, and its strips follow it without a gap" (
  width: Dots,
  height: Dots,
  dpi: Dpi,
) {
  if can_hold(width, height) { expect_header(width, height, dpi) }
}

test "so it does around the end of a byte and of a strip" {
  expect_header(each(1, 7, 8, 9), each(1, 31, 32, 33, 64, 65), each(1, 25_400))
}

test "and at the limit, which counts each row in whole bytes" {
  (width, height) = each((160_000, 200_000), (1_000_000, 32_000), (32_000, 1_000_000))
  expect_header(Dots(width), Dots(height), 25_400)
}

expect can_hold(160_000, 200_000) and can_hold(159_993, 200_000)
expect not can_hold(160_001, 200_000) and not can_hold(159_993, 200_001)
