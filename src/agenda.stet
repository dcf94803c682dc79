// Numbers that are filed by row, and then taken out a row at a time from the top.
import ./grid { Span }

// `next` is the position of the row's entry before this one, plus 1, or 0 if there's none.
data Entry { number: u32, next: u32 }

pub type Agenda {
  first_row: Int,
  latest: List<u32>,  // Each row's last entry, given as `next` is.
  in_use: List<u64>,  // A bit for each row that has entries.
  entries: List<Entry> = [],
  unused: u32 = 0,  // The entries that have been taken out are linked up like a row's.
  word: Size = 0,   // No word of `in_use` before this one has a bit set.
}

pub fn Agenda.new(rows: Span) -> Agenda {
  Agenda {
    first_row: rows.from,
    latest: List.filled(rows.size(), u32(0)),
    in_use: List.filled(rows.size().ceil_div(64), u64(0)),
  }
}

// The row has to be below any that has been taken.
pub inline fn Agenda.add(edit self, row: Int, number: u32) {
  index = Size(row - @first_row)
  if @unused == 0 {
    @entries.push(Entry { number: 0, next: 0 })
    @unused = u32(@entries.size)
  }

  edit entry = @entries[@unused - 1]
  (entry.number, entry.next, @latest[index], @unused) =
    (number, @latest[index], @unused, entry.next)
  @in_use[index / 64] |= u64(1) << (index % 64)
}

// The first row that has numbers, and hasn't been returned yet.
pub inline fn Agenda.next_row(edit self) -> Int? {
  while try @in_use.get(@word) == 0 { @word += 1 }
  index = @word * 64 + @in_use[@word].trailing_zeros()
  @in_use[@word] &= @in_use[@word] - 1
  @first_row + index
}

// Takes out one of a row's numbers.
pub inline fn Agenda.take_from(edit self, row: Int) -> u32? {
  edit latest = @latest[row - @first_row]
  if latest == 0 { return none }
  edit entry = @entries[latest - 1]
  (latest, entry.next, @unused) = (entry.next, @unused, latest)
  entry.number
}
