// Finds where the pads and tracks of different nets touch. Fills keep their distance, so they
// can't.
//
// Two dots touch if they're the same, or share a side or a corner. In each case they have a corner
// in common, so this works with corners. Corner (x, y) is at the top left of dot (x, y).
import parallel
import ./bands
import ../board { Net, Point }
import ../grid { Area, Run, Span, no_span }
import ./layer { Item, Layer }
import ./layout { Layout }
import ./pieces { Pieces }

// One connected place where two nets touch, and a point near its middle.
pub data Short { nets: NetPair, at: Point }

// The net that the board names first comes first.
pub type NetPair = (Net, Net)

// The corners that two nets share in one band.
type Contact { runs: List<Run> = [], merged_size: Size = 0 }
type Contacts = Map<NetPair, Contact>

// They're in order from top to bottom, and then from left to right.
pub fn find(layout: Layout) -> List<Short> {
  film = layout.film
  by_band = parallel.filled_by(
    bands.over(film).size(),
    band => contacts_in(layout.copper, bands.part_of(film, band)),
  )
  var shared = Map<NetPair, List<Run>>()
  for contacts in by_band {
    for nets, contact in contacts { shared.get_or_insert(nets, []).extend(contact.runs) }
  }

  var shorts = List<Short>()
  for nets, runs in shared {
    for place in Pieces.new(runs, :sides_or_corners).split(runs) {
      middle = place[(place.size - 1) / 2]
      x = (middle.from + middle.to - 1) / 2
      shorts.push(Short {
        nets,
        at: Point { x: layout.grid.length_of(x), y: layout.grid.length_of(middle.y) },
      })
    }
  }

  shorts.sorted_by(short => (short.at.y, short.at.x, short.nets))
}

// The corners of one pad's or track's dots, in each row of a band.
type Corners { net: Net, columns: Span, by_row: [Span; bands.height] }

fn Corners.new(item: Item, band: Area) -> Corners {
  net = item.net else panic("every pad and track has a net")
  var columns = no_span, by_row = [no_span; bands.height]
  rows = Span { from: band.rows.from - 1, to: band.rows.to }.within(item.area.rows)
  item.figure.each_span(rows, (y, span) => {
    dots = span.within(band.columns)
    if dots.is_empty() { return }
    corners = Span { from: dots.from, to: dots.to + 1 }
    columns = columns.hull(corners)

    // A figure's spans in neighboring rows overlap, so their hull adds nothing.
    for row in max(y, band.rows.from)..min(y + 2, band.rows.to) {
      by_row[row - band.rows.from] = by_row[row - band.rows.from].hull(corners)
    }
  })

  Corners { net, columns, by_row }
}

fn contacts_in(copper: Layer, band: Area) -> Contacts {
  var figures = List<Corners>()
  copper.each_in(band, item => figures.push(Corners.new(item, band)))

  // What ends just above the band has corners in its first row.
  row_above = Area { ..band, rows: Span { from: band.rows.from - 1, to: band.rows.from } }
  copper.each_in(row_above, item => {
    if item.area.rows.to == band.rows.from { figures.push(Corners.new(item, band)) }
  })

  // Going from left to right, a figure need only be compared with those that start before it ends.
  var order =
    List.filled_by(figures.size, index => (figures[index].columns, figures[index].net, index))
  order.sort_by(((columns, _, _)) => columns.from)
  var contacts: Contacts = Map()
  for position, (columns, net, index) in order {
    for (other_columns, other_net, other_index) in order[position + 1..] {
      if other_columns.from >= columns.to { break }
      if other_net != net {
        compare(figures[index], figures[other_index], band, edit contacts)
      }
    }
  }

  for _, edit contact in contacts { contact.merge() }
  contacts
}

fn compare(a: Corners, b: Corners, band: Area, edit contacts: Contacts) {
  for row in 0..bands.height {
    shared = a.by_row[row].within(b.by_row[row])
    if shared.is_empty() { continue }
    nets = (min(a.net, b.net), max(a.net, b.net))
    contacts.get_or_insert(nets, Contact {})
      .add(Run.new(band.rows.from + row, shared.from, shared.to))
  }
}

fn Contact.add(edit self, run: Run) {
  @runs.push(run)

  // Shapes that are piled up share the same corners many times over.
  if @runs.size > 2 * @merged_size + 4096 { @merge() }
}

// Sorts the runs, and joins those that overlap or touch.
fn Contact.merge(edit self) {
  var joined = List<Run>()
  for run in @runs.sorted_by(run => (run.y, run.from)) {
    if edit joined.last() is some(last) and last.y == run.y and run.from <= last.to {
      last.to = max(last.to, run.to)
    } else {
      joined.push(run)
    }
  }

  @merged_size = joined.size
  @runs = joined
}
