#!/usr/bin/env python3
"""Checks that the built program, $PROGRAM, is quick to mark tens of thousands of shorts."""
import os
import resource
import subprocess

MAX_SECONDS = 3


def expect_quick(name, lines, dpi, marks="/dev/null"):
    """Returns the shorts. CPU time on one core is the most that it can take on an idle machine."""
    command = [os.environ["PROGRAM"], "-", "/dev/null", "--dpi", str(dpi)]
    board = "\n".join(lines)
    plain = subprocess.run(command, input=board, capture_output=True, text=True)
    marked = subprocess.run(
        command + ["--marks", marks],
        input=board,
        capture_output=True,
        text=True,
        env=os.environ | {"STET_CORES": "1"},
        preexec_fn=lambda: resource.setrlimit(resource.RLIMIT_CPU, (MAX_SECONDS, MAX_SECONDS)),
    )
    assert marked.returncode >= 0, f"{name} took more than {MAX_SECONDS} s"
    assert (marked.returncode, marked.stderr) == (1, plain.stderr), name
    return [line for line in marked.stderr.splitlines() if line.startswith("short: ")]


def bus(count, step):
    tracks = [f"track D{i} 0.3 5,{5 + i * step:.3f} 95,{65 + i * step:.3f}" for i in range(count)]
    return ["board 100 80", *tracks]


def check_grazing_nets():
    assert len(expect_quick("a bus", bus(16, 0.368), 4800, marks="check.pbm")) == 67_918

    shorts = expect_quick("two tracks", bus(2, 0.362), 25400)
    assert len(shorts) == 29_947 and "short: D0 touches D1 at 94.919,65.127" in shorts

    places = [(x, y) for x in range(190) for y in range(190)]
    pads = [f"pad N{x}_{y} rect 0.5 0.5 {2 + x / 2},{2 + y / 2}" for x, y in places]
    assert len(expect_quick("a grid", ["board 100 100", *pads], 1200)) == 2 * 189 * (190 + 189)


check_grazing_nets()
