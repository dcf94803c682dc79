// Saves the pictures, and refuses any output that would cost the user a file.
import cli
import io
import sockets
import tasks
import unix { SignalKind }
import ./failure { Failure }
import ./film { Film }
import ./grid { Area }
import ./tiff
import ./writer { Format, Style, Subject }

// All that one run writes.
pub type Outputs { film: Output, marks: Output? }

pub fn Outputs.new(film: cli.FileOrDash, marks: cli.File?, is_mirrored: Bool) -> Outputs {
  Outputs {
    film: Output.new(film.file(), :film, is_mirrored),
    marks: marks.map(file => Output.new(file, :marks, is_mirrored)),
  }
}

// Makes the refusals that come before anything is written, in the order that NOTES.md gives.
pub fn Outputs.check(self, board: cli.FileOrDash, area: Area) {
  // After `<`, a dash stands for a file too.
  board_file: Path = board.path() else "/dev/stdin"
  refuse_overwrite(@film, board_file, "FILM would overwrite BOARD")
  if @marks is some(marks) {
    refuse_overwrite(marks, board_file, "--marks would overwrite BOARD")

    // Otherwise this refusal waits until the film is written.
    if would_lose(marks) { @refuse_film_as_marks(marks) }
  }

  refuse_loss(@film)
  if @marks is some(marks) { refuse_loss(marks) }
  refuse_large_tiff(@film, area)
  if @marks is some(marks) { refuse_large_tiff(marks, area) }
}

pub fn Outputs.save(self, film: Film) {
  save(@film, film)
  if @marks is some(marks) {
    // If the film's file is new, it couldn't be recognized until now.
    @refuse_film_as_marks(marks)
    save(marks, film)
  }
}

fn Outputs.refuse_film_as_marks(self, marks: Output) {
  refuse_overwrite(marks, @film.path(), "--marks would overwrite FILM")
}

// One picture, and where it goes. `file` is none for a dash.
data Output { file: cli.File?, style: Style }

fn Output.new(file: cli.File?, subject: Subject, is_mirrored: Bool) -> Output {
  format: Format = if file is some(named) { Format.for_name(named.text()) } else { :pbm }
  Output { file, style: Style { subject, format, is_mirrored } }
}

// After `>`, a dash stands for a file too.
fn Output.path(self) -> Path { @file?.path() else "/dev/stdout" }

fn Output.name(self) -> Str { @file?.text() else "-" }

// What's under an output's name. A stream, such as a pipe or a device, is written in order. Else
// the picture is saved under a hidden name, and then takes the place of any file that's there.
type Target = stream | missing | file(size: Int)

// These count as streams even if `>` or `>>` makes them lead to a file.
const stream_names: List<Text> = ["/dev/stdout", "/dev/stderr", "/dev/fd/1", "/dev/fd/2"]

fn Output.target(self) -> Target {
  file = @file else return :stream
  if stream_names.any(name => name == file.text()) { return :stream }
  found = stat(file.path()) else return :missing
  if found.kind is :file { :file(found.size) } else { :stream }
}

fn stat(path: Path) -> io.Stat? {
  io.stat(path) catch e { fail Failure.write_failed("{e}") }
}

// A terminal or a socket keeps nothing that could be lost, so it may be used twice.
fn refuse_overwrite(output: Output, kept: Path, message: Str) {
  found = (stat(output.path()), stat(kept))
  if found is (some(first), some(second)) and first.kind is :file and first.is_same_file(second) {
    fail Failure.bad_input(message)
  }
}

fn refuse_loss(output: Output) {
  if would_lose(output) {
    fail Failure.bad_input("{output.name()} isn't a film, so it's kept")
  }
}

// Whether saving there would replace a file that isn't empty, and can't be seen to be a film.
fn would_lose(output: Output) -> Bool {
  output.target() is :file(size) and size > 0 and not (is_film(output.path()) catch _ { false })
}

fn is_film(path: Path) -> Bool {
  file = io.open(path)
  file.read_exact(0, min(file.size(), writer.max_header_bytes)) is some(start)
    and writer.is_film(start)
}

fn refuse_large_tiff(output: Output, area: Area) {
  if output.style.format is :tiff and not tiff.can_hold(area.columns.size(), area.rows.size()) {
    fail Failure.bad_input("{output.name()} would be too large for a TIFF, so lower --dpi")
  }
}

// A save that's killed leaves a hidden file as large as all that it wrote, so a signal cancels it,
// and it gets as long as it needs to remove that. Writing to a stream leaves nothing behind, and
// may be stuck on its reader, so a signal just ends that.
fn save(output: Output, film: Film) {
  is_cancelable = output.target() is not :stream
  caught: List<SignalKind> = if is_cancelable { [:int, :term, :hup] } else { [] }
  (problem, received) = sockets.until_signal(caught, forever, () => {
    write(output, film, is_cancelable) catch e {
      return some(if e is Failure(failure) { failure } else { Failure.write_failed("{e}") })
    }

    none
  })

  if received is some(signal) { fail Failure.stopped(signal) }
  if problem is some(failure) { fail failure }
}

fn write(output: Output, film: Film, is_cancelable: Bool) {
  io.save_or_print(output.file?.path(), add => {
    writer.write(film, output.style, bytes => add_unless_canceled(bytes, add), is_cancelable)

    // Writing can take minutes, in which another file may have been given this name.
    refuse_loss(output)
  })
}

// A signal is only noticed at a wait, and drawing and writing the bands have none.
fn add_unless_canceled(bytes: [u8], add: fn([u8]) fails io.Error) {
  if not tasks.yield_now() { fail NoAnswer {} }
  add(bytes)
}
