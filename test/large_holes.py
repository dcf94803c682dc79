#!/usr/bin/env python3
"""Runs the built program, $PROGRAM, on a large panel with a hole in every pad, and on huge holes."""
from subprocess import DEVNULL

import program
from boards import panel
from pictures import Picture


def check_drilled_panel():
    lines = panel(300, 200, is_drilled=True) + ["hole 0.6 0.9,127"]
    for pilot, is_hole_whole in [([], True), (["pilot 0.2"], False)]:
        run = program.run_on(lines + pilot, "-", "--dpi", 4800)
        film = Picture(run.output)
        assert (run.exit_code, run.messages) == (0, "")
        for row in range(1, 78):
            for column in range(1, 118):
                across = [film.is_black_at(column * 2.54 - dx, row * 2.54) for dx in [0, 0.2, 0.3]]
                assert across == [False, not is_hole_whole, True], (row, column)

        # The mounting hole, its clearance, and the plane beyond.
        assert [film.is_black_at(x, 127) for x in [0.9, 0.41, 0.38]] == [False, False, True]


def check_the_largest_holes():
    """Each is exactly two dots inside its edge, and a micrometer more breaks that."""
    broken = "copperfilm: line 2: the hole at 500.000,500.000 breaks the edge of the {}\n".format
    thin = "the hole at 500.000,500.000 leaves a thin ring in the A pad at 500.000,500.000"
    plane = "pad G circle 1 1,1 999,999\nfill G 0,0 1000,0 1000,1000 0,1000"
    parted = "the G pad at 999.000,999.000 isn't joined to the one at 1.000,1.000"
    for lines, expected in [
        (f"hole 999.996 500,500\n{plane}", (0, f"warning: {parted}\n")),
        (f"hole 999.997 500,500\n{plane}", (2, broken("board"))),
        ("hole 998.996 500,500\npad A circle 999 500,500\nring 1000", (0, f"warning: {thin}\n")),
        ("hole 998.997 500,500\npad A circle 999 500,500", (2, broken("A pad at 500.000,500.000"))),
    ]:
        run = program.run_on(["board 1000 1000", lines], "-", "--dpi", 25400, stdout=DEVNULL)
        assert (run.exit_code, run.messages) == expected, run


check_drilled_panel()
check_the_largest_holes()
