"""Prints a panel of 500 different boards, which is the load that README.md's times are for.

    python3 slow/panel.py apart|shared [drilled]

With `shared`, the whole panel has one ground net and one supply net. No two nets touch.
With `drilled`, every pad has a hole.
"""
import math
import random
import sys

PITCH = 2.54
COLUMNS, ROWS = 18, 14


def free_route(rng, free):
    """The grid points of a track of three pieces, or None if the attempt ran into something."""
    cell = rng.choice(sorted(free))
    corners, used, last = [cell], {cell}, (0, 0)
    for _ in range(3):
        turns = [(dx, dy) for dx in (-1, 0, 1) for dy in (-1, 0, 1)
                 if (dx, dy) not in [(0, 0), last] and dx * last[0] + dy * last[1] >= 0]
        last = dx, dy = rng.choice(turns)
        cell = (cell[0] + dx, cell[1] + dy)
        # A slanted piece also takes the middle of its square, so that no other crosses it.
        needed = {cell, (cell[0] - dx / 2, cell[1] - dy / 2)}
        if cell not in free or needed & used:
            return None
        used |= needed
        corners.append(cell)
    return corners, used


def board(rng, index, is_shared, is_drilled):
    left, top = index % 20 * 50, index // 20 * 40
    ground, supply = ("GND", "VCC") if is_shared else (f"GND{index}", f"VCC{index}")

    def at(x, y):
        return f"{left + x:.3f},{top + y:.3f}"

    def on_grid(cell):
        return at(cell[0] * PITCH, cell[1] * PITCH)

    def pad(net, cell):
        width, height = rng.randrange(8, 21) / 10, rng.randrange(8, 21) / 10
        shape = rng.choice([f"circle {width}", f"oval {width} {height}", f"rect {width} {height}"])
        hole = f"\nhole {min(width, height) - 0.5:.1f} {on_grid(cell)}" if is_drilled else ""
        return f"pad {net} {shape} {on_grid(cell)}{hole}"

    free = {(x, y) for x in range(1, COLUMNS + 1) for y in range(1, ROWS + 1)}
    taken, nets = set(), 0
    for _ in range(2000):
        route = free_route(rng, free) if nets < 45 else None
        if route and not route[1] & taken:
            corners, used = route
            free -= used
            taken |= used
            net = f"S{index}_{nets}"
            nets += 1
            yield pad(net, corners[0])
            yield pad(net, corners[-1])
            yield f"track {net} 0.25 " + " ".join(map(on_grid, corners))

    for count, cell in enumerate(rng.sample(sorted(free), 30)):
        yield pad(ground if count < 24 else supply, cell)

    yield f"fill {ground} {at(0, 0)} {at(50, 0)} {at(50, 40)} {at(0, 40)}"
    yield f"fill {supply} {at(30, 4)} {at(46, 4)} {at(46, 16)} {at(30, 16)}"
    for _ in range(3):
        x, y = rng.uniform(4, 46), rng.uniform(4, 36)
        angles = [corner * math.pi / 12 for corner in range(24)]
        yield "clear " + " ".join(at(x + 2 * math.cos(a), y + 2 * math.sin(a)) for a in angles)


rng = random.Random(1)
print("board 1000 1000\nclearance 0.2\nrelief 0.25 0.3")
for index in range(500):
    print("\n".join(board(rng, index, sys.argv[1] == "shared", sys.argv[2:] == ["drilled"])))
