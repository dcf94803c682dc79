// What the user is told about a board. Every place is given as the board's file has it.
import io
import ./board { Board, Hole, Item }
import ./film { Film }
import ./holes { Fault }

// Points out copper that won't come out as its author may expect.
pub fn warn(board: Board, film: Film) {
  var has_pad = List.filled(board.nets.size, false)
  for pad in board.pads { has_pad[Int(pad.net)] = true }
  for net in board.filled_nets() {
    if not has_pad[Int(net)] {
      io.print_error("warning: {board.net_name(net)} has no pad, so its fill is removed")
    }
  }

  for pad in film.spokeless_pads() {
    io.print_error(
      "warning: no spoke fits the {board.net_name(pad.net)} pad at {pad.center.text()}"
    )
  }

  print_each(film.breaks(), it => {
    first = board.pads[it.first].center
    "warning: {describe(board, it.pad)} isn't joined to the one at {first.text()}"
  })

  film.each_narrow_gap(gaps => print_each(gaps, gap => {
    "warning: {describe(board, gap.first)} is too near {describe(board, gap.second)}"
  }))

  film.each_thin_ring(rings => print_each(rings, ring => {
    "warning: {describe_hole(ring.hole)} leaves a thin ring in {describe(board, ring.pad)}"
  }))
}

pub fn list_shorts(board: Board, film: Film) {
  print_each(film.shorts, short => {
    (first, second) = (board.net_name(short.nets.0), board.net_name(short.nets.1))
    "short: {first} touches {second} at {short.at.text()}"
  })
}

pub fn broken_edge(board: Board, fault: Fault) -> Text {
  broken = if fault.pad is some(pad) { describe(board, pad) } else { "the board" }
  "line {fault.hole.line}: {describe_hole(fault.hole)} breaks the edge of {broken}"
}

fn describe(board: Board, item: Item) -> Text {
  match board.drawn(item) {
    :pad(pad) => "the {board.net_name(pad.net)} pad at {pad.center.text()}"
    :track(track) =>
      "the {board.net_name(track.net)} track from {track.from.text()} to {track.to.text()}"
    :hole(hole) => describe_hole(hole)
  }
}

fn describe_hole(hole: Hole) -> Text { "the hole at {hole.center.text()}" }

// Printing many lines at once is much quicker.
fn print_each<T>(all: [T], line_of: fn(T) -> Text) {
  for batch in all.chunks(1000) { io.print_error(batch.map(line_of).join("\n")) }
}
