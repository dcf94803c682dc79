#!/usr/bin/env python3
"""Runs the built program, $PROGRAM, on the largest TIFFs, and on TIFFs that are links and pipes."""
import os
from pathlib import Path

import program
from pictures import read_tiff_header


def check_largest(width, height, *options):
    """The rows take just 4,000,000,000 bytes, so they're compared with the PBM's as they come."""
    Path("board").write_text(
        f"board {width} {height}\npad A circle 2 4,5\ntrack B 1 0,{height} {width},9\n"
        f"fill A 0,0 {width},0 {width},{height} 0,{height}\n"
    )
    os.mkfifo("pipe.tif")
    runs = [program.start("board", film, "--dpi", 25400, *options) for film in ["-", "pipe.tif"]]
    with runs[0].stdout as pbm, open("pipe.tif", "rb") as tiff:
        fields = read_tiff_header(tiff)
        assert (fields[256], fields[257]) == ([width * 1000], [height * 1000])
        assert (fields[282], fields[283], fields[296]) == ([25400, 1], [25400, 1], [2])
        assert sum(fields[279]) == 4_000_000_000
        for _ in range(3):
            pbm.readline()
        for size in fields[279]:
            strip = tiff.read(size)
            assert len(strip) == size and strip == pbm.read(size)
        assert (tiff.read(), pbm.read()) == (b"", b"")
    assert [run.wait() for run in runs] == [0, 0]
    os.remove("pipe.tif")


def check_a_link_goes_by_its_own_name():
    """The last link leads to standard output, whose file is judged when it's partly written."""
    Path("board").write_text("board 50 50\npad A circle 2 4,5\n")
    for link, target, start in [
        ("link.tif", "film", b"II*\0"),
        ("link", "film.tif", b"P4"),
        ("printed.tif", "/dev/stdout", b"II*\0"),
    ]:
        os.symlink(target, link)
        with open("out", "wb") as out:
            assert program.run("board", link, stdout=out).exit_code == 0, link
        assert Path("out" if target == "/dev/stdout" else target).read_bytes().startswith(start), link


def check_the_longest_header_is_known_again():
    """The link's file is judged when it's partly written, and the other when it's whole."""
    Path("board").write_text("board 0.002 1000\n")
    os.symlink("/dev/stdout", "tall.link.tif")
    for film in ["tall.link.tif", "tall.tif", "tall.tif"]:
        with open("out", "wb") as out:
            assert program.run("board", film, "--dpi", 25400, stdout=out).exit_code == 0, film


check_a_link_goes_by_its_own_name()
check_the_longest_header_is_known_again()
check_largest(1000, 32)
check_largest(32, 1000, "--mirror")
