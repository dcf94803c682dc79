fn dots_of(row: [u64]) -> List<Bool> {
  List.filled_by(row.size * 64, x => (row[x / 64] >> (63 - x % 64)) % 2 == 1)
}

test "painting changes just the dots that were asked for" {
  start: [u64; 3] = [0x0123_4567_89ab_cdef, 0xf0f0_f0f0_0f0f_0f0f, 0xfedc_ba98_7654_3210]
  before = dots_of(start)
  ink = each(Ink.all)
  for from in 0..192 {
    for to in from + 1..=192 {
      var row = copy start
      paint(edit row, from, to, ink)
      expect dots_of(row)
        == List.filled_by(192, x => if from <= x < to { ink == :black } else { before[x] })
    }
  }
}

test "the runs are the black dots, and no two are next to each other" (row: List<u64>) {
  var dots = List.filled(row.size * 64, false), end = -1
  each_run(row, (from, to) => {
    expect end < from < to
    dots[from..to].fill(true)
    end = to
  })

  expect dots == dots_of(row)
}

test "bytes have the dots in order" {
  size = each(0..=16)
  var out = List.filled(size, u8(0))
  write_bytes([0x0102_0304_0506_0708, 0x090a_0b0c_0d0e_0f10], edit out)
  expect out == List.filled_by(size, at => u8(at + 1))
}

test "a reflection has the same dots from right to left" (words: [u64; 3]) {
  for width in 0..=192 {
    row = words[..words_for(width)]
    var out = List.filled(row.size, all_black)
    reflect(row, width, edit out)
    expect dots_of(out)
      == dots_of(row)[..width].reversed() + List.filled(row.size * 64 - width, false)
  }
}
