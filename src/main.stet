// copperfilm BOARD FILM [--dpi N] [--mirror] [--marks FILE]
import cli
import io
import ./artwork
import ./board { Board }
import ./failure { Failure }
import ./film { Film }
import ./grid { Dpi, Grid }
import ./holes
import ./layout { Layout }
import ./messages
import ./outputs { Outputs }

// No file is written unless `refuse_loss` has let it pass.
claim before outputs.write(output, _, _) { outputs.refuse_loss(output) returned _ }
claim never uses files except [files.read, outputs.write]

// Nor unless it has been seen to fit its format.
claim before outputs.write(output, _, _) { outputs.refuse_large_tiff(output, _) returned _ }

// A film takes for granted that no hole breaks an edge.
claim before Film.new(_) { refuse_broken_edge returned _ }

// Turns a circuit board's artwork into a black-and-white film, as a PBM or a TIFF file.
data Options {
  board: cli.FileOrDash,  // the artwork, or - for standard input
  // where the film goes (a TIFF if it ends in .tif or .tiff), or - for standard output
  film: cli.FileOrDash,
  dpi: Dpi = 1200,   // dots per inch
  mirror: Bool,      // swap left and right
  marks: cli.File?,  // also write a copy with a ring around each place where nets touch
}

Options is cli.Cli { board as "BOARD", film as "FILM" }

fn read_board(source: cli.FileOrDash, grid: Grid) -> Board {
  var reading = artwork.Reading.new(grid.thinnest())
  {
    var input = io.reader_or_stdin(source.path())
    while input.next() is some(piece) { reading.add(piece) }
  } catch e {
    fail Failure.bad_input("{e}")
  }

  reading.finish() catch mistake {
    fail Failure.bad_input("line {mistake.line}: {mistake.problem.message}")
  }
}

fn refuse_broken_edge(placed: Layout) {
  fault = holes.first_fault(placed) else return
  fail Failure.bad_input(messages.broken_edge(placed.board, fault))
}

// Returns the exit code.
fn run(options: Options) -> u8 {
  grid = Grid { dpi: options.dpi }
  board = read_board(options.board, grid)
  placed = Layout.new(board, grid)
  refuse_broken_edge(placed)
  pictures = Outputs.new(options.film, options.marks, options.mirror)
  pictures.check(options.board, placed.film)

  film = Film.new(placed)
  messages.warn(board, film)
  messages.list_shorts(board, film)
  pictures.save(film)
  if film.shorts.is_empty() { 0 } else { 1 }
}

fn main() -> u8 {
  options = cli.read<Options>("copperfilm") catch e { return cli.report(e) }
  run(options) catch problem { problem.report() }
}
