// copperfilm BOARD FILM [--dpi N] [--mirror] [--marks FILE]
import cli
import io
import sockets
import system
import tasks
import unix { SignalKind }
import ./artwork
import ./board { Board }
import ./film { Film }
import ./grid { Area, Dpi, Grid }
import ./holes
import ./layout { Layout }
import ./messages
import ./tiff
import ./writer { Format, Style }

// No file is written unless `refuse_loss` has let it pass.
claim before write(output, _, _, _) { refuse_loss(output) returned _ }
claim never uses files except [files.read, write]

// Nor unless it has been seen to fit its format.
claim before write(output, _, _, _) { refuse_large_tiff(output, _) returned _ }

// A film takes for granted that no hole breaks an edge.
claim before Film.new(_) { refuse_broken_edge returned _ }

// Turns a circuit board's artwork into a black-and-white film, as a PBM or a TIFF file.
data Options {
  board: cli.FileOrDash,  // the artwork, or - for standard input
  // where the film goes (a TIFF if it ends in .tif or .tiff), or - for standard output
  film: cli.FileOrDash,
  dpi: Dpi = 1200,   // dots per inch
  mirror: Bool,      // swap left and right
  marks: cli.File?,  // also write a copy with a ring around each place where nets touch
}

Options is cli.Cli { board as "BOARD", film as "FILM" }

// The ways that a run can fail. Each Text is the message for the user.
type Failure = bad_input(Text) | write_failed(Text) | stopped(SignalKind)

fn read_board(source: cli.FileOrDash, grid: Grid) -> Board {
  var reading = artwork.Reading.new(grid.thinnest())
  {
    var input = io.reader_or_stdin(source.path())
    while input.next() is some(piece) { reading.add(piece) }
  } catch e {
    fail Failure.bad_input("{e}")
  }

  reading.finish() catch mistake {
    fail Failure.bad_input("line {mistake.line}: {mistake.problem.message}")
  }
}

fn refuse_broken_edge(placed: Layout) {
  fault = holes.first_fault(placed) else return
  fail Failure.bad_input(messages.broken_edge(placed.board, fault))
}

// A terminal or a socket keeps nothing that could be lost, so it may be used twice.
fn refuse_overwrite(output: Path, kept: Path, message: Str) {
  found = (io.stat(output), io.stat(kept)) catch e { fail Failure.write_failed("{e}") }
  if found is (some(first), some(second)) and first.kind is :file and first.is_same_file(second) {
    fail Failure.bad_input(message)
  }
}

// These are written in order and never replaced, even if `>` or `>>` makes them lead to a file.
const streams: List<Text> = ["/dev/stdout", "/dev/stderr", "/dev/fd/1", "/dev/fd/2"]

// Whether it's saved under a hidden name first, and then takes the place of any file that's there.
fn is_replaced(output: cli.File) -> Bool {
  if streams.any(name => name == output.text()) { return false }
  found = io.stat(output.path()) catch e { fail Failure.write_failed("{e}") }
  found is none or found?.kind is :file
}

// Whether saving there would replace a file that isn't empty, and can't be seen to be a film.
fn would_lose(output: cli.File) -> Bool {
  if streams.any(name => name == output.text()) { return false }
  found = io.stat(output.path()) catch e { fail Failure.write_failed("{e}") }
  if not (found is some(it) and it.kind is :file and it.size > 0) { return false }
  not (is_film(output.path()) catch _ { false })
}

fn is_film(path: Path) -> Bool {
  file = io.open(path)
  file.read_exact(0, min(file.size(), writer.max_header_bytes)) is some(start)
    and writer.is_film(start)
}

fn refuse_loss(output: cli.File?) {
  if output is some(file) and would_lose(file) {
    fail Failure.bad_input("{file.text()} isn't a film, so it's kept")
  }
}

fn format_of(output: cli.File?) -> Format {
  if output is some(file) { Format.for_name(file.text()) } else { :pbm }
}

fn refuse_large_tiff(output: cli.File?, area: Area) {
  if output is some(file)
      and format_of(output) is :tiff
      and not tiff.can_hold(area.columns.size(), area.rows.size()) {
    fail Failure.bad_input("{file.text()} would be too large for a TIFF, so lower --dpi")
  }
}

// A save that's killed leaves a hidden file as large as all that it wrote, so a signal cancels it,
// and it gets as long as it needs to remove that. Writing to a stream, a pipe or a device leaves
// nothing behind, and may be stuck on its reader, so a signal just ends that.
fn save(output: cli.File?, film: Film, style: Style) {
  is_cancelable = output is some(file) and is_replaced(file)
  caught: List<SignalKind> = if is_cancelable { [:int, :term, :hup] } else { [] }
  (problem, received) = sockets.until_signal(caught, forever, () => {
    write(output, film, style, is_cancelable) catch e {
      return some(if e is Failure(failure) { failure } else { Failure.write_failed("{e}") })
    }

    none
  })

  if received is some(signal) { fail Failure.stopped(signal) }
  if problem is some(failure) { fail failure }
}

fn write(output: cli.File?, film: Film, style: Style, is_cancelable: Bool) {
  io.save_or_print(output?.path(), add => {
    writer.write(film, style, bytes => add_unless_canceled(bytes, add), is_cancelable)

    // Writing can take minutes, in which another file may have been given this name.
    refuse_loss(output)
  })
}

// A signal is only noticed at a wait, and drawing and writing the bands have none.
fn add_unless_canceled(bytes: [u8], add: fn([u8]) fails io.Error) {
  if not tasks.yield_now() { fail NoAnswer {} }
  add(bytes)
}

// Returns the exit code.
fn run(options: Options) -> u8 {
  grid = Grid { dpi: options.dpi }
  board = read_board(options.board, grid)
  placed = Layout.new(board, grid)
  refuse_broken_edge(placed)

  // After `<` or `>`, a dash stands for a file too.
  board_file: Path = options.board.path() else "/dev/stdin"
  film_file: Path = options.film.path() else "/dev/stdout"
  refuse_overwrite(film_file, board_file, "FILM would overwrite BOARD")
  if options.marks is some(copy_with_marks) {
    refuse_overwrite(copy_with_marks.path(), board_file, "--marks would overwrite BOARD")

    // Otherwise this refusal waits until the film is written.
    if would_lose(copy_with_marks) {
      refuse_overwrite(copy_with_marks.path(), film_file, "--marks would overwrite FILM")
    }
  }

  refuse_loss(options.film.file())
  refuse_loss(options.marks)
  refuse_large_tiff(options.film.file(), placed.film)
  refuse_large_tiff(options.marks, placed.film)

  film = Film.new(placed)
  messages.warn(board, film)
  messages.list_shorts(board, film)
  style = Style { format: format_of(options.film.file()), is_mirrored: options.mirror }
  save(options.film.file(), film, style)
  if options.marks is some(copy_with_marks) {
    // This can only be asked now that the film exists.
    refuse_overwrite(copy_with_marks.path(), film_file, "--marks would overwrite FILM")
    save(copy_with_marks, film, Style {
      ..style,
      subject: :marks,
      format: format_of(copy_with_marks),
    })
  }

  if film.shorts.is_empty() { 0 } else { 1 }
}

fn report_error(exit_code: u8, message: Str) -> u8 {
  io.report(exit_code, "copperfilm: {system.unquoted_line(message)}")
}

fn main() -> u8 {
  options = cli.read<Options>("copperfilm") catch e { return cli.report(e) }
  run(options) catch failure {
    match failure {
      :bad_input(message) => report_error(2, message)
      :write_failed(message) => report_error(3, message)
      :stopped(signal) => {
        // Shells expect a program to end by the signal that it received.
        Signals.exit_with_signal(signal)
        signal.exit_code()
      }
    }
  }
}
