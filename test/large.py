#!/usr/bin/env python3
"""Runs the built program, $PROGRAM, on films of billions of dots, and at the limits of its input."""
from subprocess import DEVNULL

import program
from boards import panel
from pictures import Picture

REVERSED_BITS = bytes(int(f"{byte:08b}"[::-1], 2) for byte in range(256))


def check_panel():
    # One track fences off the bottom right corner, and a pad touches that track.
    lines = panel(300, 200) + ["track FENCE 0.2 298,200 300,198", "pad BAD circle 0.2 299,199"]
    run = program.run_on(lines, "-", "--dpi", 4800)
    film = Picture(run.output)
    assert (film.width, film.height) == (56693, 37796)
    assert run.exit_code == 1
    assert run.messages.startswith("short: FENCE touches BAD at 29"), run.messages
    assert run.messages.count("\n") == 1, run.messages
    assert film.is_black_at(0.1, 199.9) and not film.is_black_at(299.9, 199.9)

    # There's a ground pad at 254,127: its spoke, its gap, and the plane beyond.
    assert film.is_black_at(254.7, 127) and not film.is_black_at(254.5, 126.5)
    assert film.is_black_at(254.65, 126.35)

    mirror = Picture(program.run_on(lines, "-", "--dpi", 4800, "--mirror").output)
    padding = film.row_bytes * 8 - film.width
    for y in range(film.height):
        reflected = int.from_bytes(film.row(y).translate(REVERSED_BITS), "little") << padding
        assert int.from_bytes(mirror.row(y), "big") == reflected, f"row {y}"


def check_longest_sides():
    for point in ["{0},{1}".format, "{1},{0}".format]:
        lines = [
            "board " + point(1000, 1).replace(",", " "),
            "clearance 0.1",
            f"pad A circle 0.2 {point(1, 0.8)}",
            f"track B 0.1 {point(0, 0)} {point(1000, 1)}",
            f"fill A {point(0, 0)} {point(1000, 0)} {point(1000, 1)} {point(0, 1)}",
        ]
        run = program.run_on(lines, "-", "--dpi", 25400)
        film = Picture(run.output)
        assert (run.exit_code, run.messages) == (0, "")
        assert sorted([film.width, film.height]) == [1000, 1_000_000]

        # Across the middle: the stranded half, the track, its margin, and the half that has the pad.
        places = [map(float, point(500, across).split(",")) for across in [0.1, 0.5, 0.6, 0.9]]
        assert [film.is_black_at(*place) for place in places] == [False, True, False, True]


def check_warnings_on_the_largest_film():
    """A slanted track cuts the plane in two, and A's first pad is exactly 0.5 mm from it."""
    lines = [
        "board 1000 1000",
        "pad GND circle 1 999,1 1,999 999,999 1,1",
        "pad A circle 1 499.04,500.72 1000,500",
        "track CUT 0.4 125,0 875,1000",
        "fill GND 0,0 1000,0 1000,1000 0,1000",
    ]
    broken = [
        "warning: the GND pad at 1.000,999.000 isn't joined to the one at 999.000,1.000",
        "warning: the A pad at 1000.000,500.000 isn't joined to the one at 499.040,500.720",
    ]
    near = (
        "warning: the A pad at 499.040,500.720 is too near the CUT track from 125.000,0.000 to "
        "875.000,1000.000"
    )
    for spacing, warnings in [("0.5", broken), ("0.501", broken + [near])]:
        run = program.run_on(lines + [f"spacing {spacing}"], "-", "--dpi", 25400, stdout=DEVNULL)
        assert (run.exit_code, run.messages.splitlines()) == (0, warnings), run


def check_largest_film(is_drilled):
    """A trillion dots are too many to look at, but no sum or index may overflow on the way."""
    lines = panel(1000, 1000, is_drilled)
    run = program.run_on(lines, "-", "--dpi", 25400, "--mirror", stdout=DEVNULL)
    assert (run.exit_code, run.messages) == (0, ""), run


check_panel()
check_largest_film(is_drilled=False)
check_largest_film(is_drilled=True)
check_longest_sides()
check_warnings_on_the_largest_film()
