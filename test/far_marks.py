#!/usr/bin/env python3
"""Checks the marks of the built program, $PROGRAM, on large boards whose shorts are far apart."""
import math
import os
import tempfile
from pathlib import Path

import program
from pictures import Picture


def expect_marked(lines, dpi, places, film="/dev/null", marks="/dev/null", is_mirrored=False):
    """`places` has the shorts in the order that they're listed."""
    options = ["--dpi", dpi] + ["--mirror"] * is_mirrored
    with tempfile.TemporaryDirectory(dir=".") as folder:
        plain = program.run_on(lines, "/dev/null", *options, cwd=folder)
        shorts = [line.split()[-1] for line in plain.shorts()]
        assert shorts == places.split(), plain.messages

        found = program.run_on(lines, film, "--marks", marks, *options, cwd=folder)
        assert found == (1, b"", plain.messages), f"{lines[0]} at {dpi} dpi gave {found}"
        assert set(os.listdir(folder)) == {film, marks} - {"/dev/null"}
        if marks != "/dev/null":
            size = [math.ceil(int(mm) * dpi * 10 / 254) for mm in lines[0].split()[1:]]
            pictures = [Picture(Path(folder, name).read_bytes()) for name in [film, marks]]
            assert all([it.dpi, it.width, it.height] == [dpi, *size] for it in pictures)
            expect_rings(*pictures, [tuple(map(float, at.split(","))) for at in shorts], is_mirrored)


def expect_rings(film, marks, shorts, is_mirrored):
    """Looks at a dot in every tenth of a millimeter each way, as far as 4 mm from any short."""
    assert marks.header == film.header
    dot = 25.4 / film.dpi
    for short_x, _ in shorts:
        for x in range(int((short_x - 4) / dot), int((short_x + 4) / dot), int(0.1 / dot)):
            column = film.width - 1 - x if is_mirrored else x
            for y in range(0, film.height, int(0.1 / dot)):
                nearest = min(math.dist(((x + 0.5) * dot, (y + 0.5) * dot), at) for at in shorts)
                is_black = 2 < nearest <= 2.3 if 1.7 < nearest <= 2.6 else film.is_black(column, y)
                assert marks.is_black(column, y) == is_black, f"dot {x},{y} at {film.dpi} dpi"


def check_pads_on_a_long_track():
    expect_marked(
        ["board 200 12", "track S 0.4 1,5 199,5", "pad A circle 1.6 5,5.9 190,5.9 192.54,4.1"],
        9600,
        "192.539,4.849 4.997,5.148 189.999,5.148",
        film="film.pbm",
        marks="check.pbm",
    )
    expect_marked(
        ["board 400 12", "track S 0.4 1,5 399,5", "pad A circle 1.6 5,5.9 390,5.9 392.54,4.1"],
        4800,
        "392.535,4.847 5.000,5.148 389.995,5.148",
        film="film.tif",
        marks="check.tif",
        is_mirrored=True,
    )
    expect_marked(
        ["board 100 12", "track S 0.4 1,5 99,5", "pad A circle 1.6 5,5.9 90,5.9 92.54,4.1"],
        25400,
        "92.540,4.850 5.000,5.150 90.000,5.150",
    )
    expect_marked(
        ["board 1000 12", "track S 0.4 1,5 999,5", "pad A circle 1.6 7.46,4.1 10,5.9 995,5.9"],
        2400,
        "7.461,4.847 10.001,5.143 995.002,5.143",
        film="film.pbm",
        marks="check.pbm",
    )
    expect_marked(
        ["board 12 1000", "track S 0.4 5,1 5,999", "pad A circle 1.6 5.9,5 5.9,990 4.1,992.54"],
        25400,
        "5.150,5.000 5.150,990.000 4.850,992.540",
    )


def check_both_ends_of_the_widest_film():
    pads = [f"pad {net} rect 0.4 0.4 0.2,0.2 2,3 998,2 999.8,5.8" for net in "AB"]
    expect_marked(
        ["board 1000 6", *pads], 25400, "0.200,0.200 998.000,2.000 2.000,3.000 999.800,5.799"
    )


check_pads_on_a_long_track()
check_both_ends_of_the_widest_film()
