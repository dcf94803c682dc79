// copperfilm BOARD
import cli
import io
import system
import ./artwork

// Checks a circuit board's artwork.
data Options { board: cli.FileOrDash }

Options is cli.Cli { board as "BOARD" }

fn report_error(exit_code: u8, message: Str) -> u8 {
  io.report(exit_code, "copperfilm: {system.unquoted_line(message)}")
}

fn main() -> u8 {
  options = cli.read<Options>("copperfilm") catch e { return cli.report(e) }
  text = io.reader_or_stdin(options.board.path()).read_all() catch e {
    return report_error(2, "{e}")
  }

  _ = artwork.parse(text, thinnest: 1) catch mistake {
    return report_error(2, "line {mistake.line}: {mistake.problem.message}")
  }

  0
}
