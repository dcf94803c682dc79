// These tests run the real main on a simulated machine.
import server/scenarios { CommandResult, run_command }

fn with_board(text: Str, scene: fn()) {
  scenarios.run(main, autostart: false, files: [("board", text)], scene)
}

test "a mistake is reported with its line" with scenarios {
  with_board("board 5 5\n\npad A circle 1 6,1\n", () => {
    stderr = "copperfilm: line 3: a point is outside the board\n"
    expect run_command("board") == CommandResult { exit_code: 2, stderr }
  })
}
