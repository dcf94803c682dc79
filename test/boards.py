"""Boards that several scripts use, as lists of lines."""


def panel(width, height, is_drilled=False):
    """A ground plane with a pad every 2.54 mm, most with a bent track. No two nets touch."""
    lines = [f"board {width} {height}", "clearance 0.2", "relief 0.2 0.3"]
    shapes = ["circle 1.2"] * 3 + ["rect 1.1 1.1", "oval 1.3 1"]
    for row in range(1, int(height / 2.54)):
        for column in range(1, int(width / 2.54)):
            def at(dx, dy):
                return f"{column * 2.54 + dx:.2f},{row * 2.54 + dy:.2f}"

            kind = (row * 7 + column * 3) % 5
            net = f"N{row}_{column}" if kind else "GND"
            lines.append(f"pad {net} {shapes[kind]} {at(0, 0)}")
            if is_drilled:
                lines.append(f"hole 0.5 {at(0, 0)}")
            if kind:
                lines.append(f"track {net} 0.25 {at(0, 0)} {at(1.27, 1)} {at(1.27, 1.8)}")
    return lines + [f"fill GND 0,0 {width},0 {width},{height} 0,{height}"]
