test "a border gives back its side and its rows" (it: Source, strip_top: u16) {
  (from, to) =
    each((0, 1), (0, max_strip_height), (max_strip_height - 1, max_strip_height), (70, 4100))
  rows = Span { from: strip_top + from, to: strip_top + to }
  border = Border.new(it, rows, strip_top)
  expect border.source() == it and border.rows(strip_top) == rows
}
