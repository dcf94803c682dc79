// Numbers that are filed by row, and then taken out a row at a time from the top.
import ./grid { Span }

// `next` is the position of the row's entry before this one, plus 1, or 0 if there's none.
data Entry { number: u32, next: u32 }

pub type Agenda {
  first_row: Int,
  latest: List<u32>,  // Each row's last entry, given as `next` is.
  in_use: List<u64>,  // A bit for each row that has entries.
  entries: List<Entry> = [],
  word: Size = 0,  // No word of `in_use` before this one has a bit set.
}

pub fn Agenda.new(rows: Span) -> Agenda {
  Agenda {
    first_row: rows.from,
    latest: List.filled(rows.size(), u32(0)),
    in_use: List.filled(rows.size().ceil_div(64), u64(0)),
  }
}

// The row has to be below any that has been taken.
pub inline fn Agenda.add(edit self, row: Int, number: u32) {
  index = Size(row - @first_row)
  @entries.push(Entry { number, next: @latest[index] })
  @latest[index] = u32(@entries.size)
  @in_use[index / 64] |= u64(1) << (index % 64)
}

// Puts the numbers of the first row that has any in `numbers`, and returns that row.
pub inline fn Agenda.take_row(edit self, edit numbers: List<u32>) -> Int? {
  while try @in_use.get(@word) == 0 { @word += 1 }
  index = @word * 64 + @in_use[@word].trailing_zeros()
  @in_use[@word] &= @in_use[@word] - 1

  numbers.clear()
  var next = @latest[index]
  while next != 0 {
    entry = @entries[next - 1]
    numbers.push(entry.number)
    next = entry.next
  }

  @first_row + index
}
