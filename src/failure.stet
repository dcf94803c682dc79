// The ways that a run can fail, and the exit code of each.
import io
import system
import unix { SignalKind }

// Each Text is the message for the user.
pub type Failure = bad_input(Text) | write_failed(Text) | stopped(SignalKind)

// Returns the exit code.
pub fn Failure.report(self) -> u8 {
  match self {
    :bad_input(message) => report_error(2, message)
    :write_failed(message) => report_error(3, message)
    :stopped(signal) => {
      // Shells expect a program to end by the signal that it received.
      Signals.exit_with_signal(signal)
      signal.exit_code()
    }
  }
}

fn report_error(exit_code: u8, message: Str) -> u8 {
  io.report(exit_code, "copperfilm: {system.unquoted_line(message)}")
}
