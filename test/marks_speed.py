#!/usr/bin/env python3
"""Checks that the built program, $PROGRAM, is quick to mark tens of thousands of shorts."""
import math
import os
import random
import resource

import program

MAX_SECONDS = 3


def expect_quick(name, lines, dpi, marks="/dev/null"):
    """Returns the shorts. CPU time on one core is the most that it can take on an idle machine."""
    plain = program.run_on(lines, "/dev/null", "--dpi", dpi)
    marked = program.run_on(
        lines, "/dev/null", "--dpi", dpi, "--marks", marks,
        env=os.environ | {"STET_CORES": "1"},
        preexec_fn=lambda: resource.setrlimit(resource.RLIMIT_CPU, (MAX_SECONDS, MAX_SECONDS)),
    )
    assert marked.exit_code >= 0, f"{name} took more than {MAX_SECONDS} s"
    assert (marked.exit_code, marked.messages) == (1, plain.messages), name
    return marked.shorts()


def bus(count, step):
    tracks = [f"track D{i} 0.3 5,{5 + i * step:.3f} 95,{65 + i * step:.3f}" for i in range(count)]
    return ["board 100 80", *tracks]


def check_grazing_nets():
    assert len(expect_quick("a bus", bus(16, 0.368), 4800, marks="check.pbm")) == 67_918

    shorts = expect_quick("two tracks", bus(2, 0.362), 25400)
    assert len(shorts) == 29_947 and "short: D0 touches D1 at 94.919,65.127" in shorts

    places = [(x, y) for x in range(190) for y in range(190)]
    pads = [f"pad N{x}_{y} rect 0.5 0.5 {2 + x / 2},{2 + y / 2}" for x, y in places]
    assert len(expect_quick("a grid", ["board 100 100", *pads], 1200)) == 2 * 189 * (190 + 189)


def check_any_crowd():
    """However the shorts lie, the time mustn't go by how many of their rings cross."""
    rng, count = random.Random(1), 30_000

    def around(angle, radius):
        return 25 + radius * math.cos(angle), 25 + radius * math.sin(angle)

    crowds = {
        "a pile": lambda t: (25, 25),
        "a cloud": lambda t: around(rng.uniform(0, 7), rng.uniform(0, 3)),
        "a field": lambda t: (rng.uniform(1, 49), rng.uniform(1, 49)),
        "a spiral": lambda t: around(25 * t, 24 * t),
    }
    for radius in [0.5, 1.7, 2, 2.3, 2.6, 20]:
        crowds[f"a circle of {radius} mm"] = lambda t, radius=radius: around(math.tau * t, radius)
    for degrees in [0, 0.1, 3, 45, 87, 90, 120]:
        angle = math.radians(degrees)
        crowds[f"a line at {degrees}°"] = lambda t, angle=angle: around(angle, 48 * t - 24)

    for name, place in crowds.items():
        # Each two nets have a short at each place, so a crowd with few places gets more nets.
        places = {"{:.2f},{:.2f}".format(*place(i / count)) for i in range(count)}
        nets = 2
        while len(places) * math.comb(nets, 2) < count:
            nets += 1
        points = " ".join(sorted(places))
        pads = [f"pad N{net} rect 0.004 0.004 {points}" for net in range(nets)]
        assert len(expect_quick(name, ["board 50 50", "spacing 0", *pads], 25400)) >= count


check_any_crowd()
check_grazing_nets()
