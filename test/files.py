#!/usr/bin/env python3
"""Checks what the built program, $PROGRAM, does to real files, which the simulated disk can't show."""
import contextlib
import itertools
import os
import random
import resource
import signal
import socket
import tempfile
import time
from pathlib import Path

import program

# The nets touch, so the film and the copy with marks differ.
BOARD = b"board 9 9\ntrack IN 0.4 0,3 9,3\ntrack OUT 0.4 2,0 2,9\n"
SHORT = "short: IN touches OUT at 2.000,3.000\n"
DPI = ["--dpi", 254]
OLD_FILM = b"P4\n# 254 dpi\n8 2\nUU"


@contextlib.contextmanager
def folder_with(files):
    with tempfile.TemporaryDirectory(dir=".") as name:
        folder = Path(name).resolve()
        for file, contents in files.items():
            (folder / file).write_bytes(contents)
        yield folder


def contents_of(folder):
    return {path.name: path.read_bytes() for path in folder.iterdir()}


def pictures():
    with folder_with({"board": BOARD}) as folder:
        program.run("board", "film", "--marks", "marks", *DPI, cwd=folder)
        made = contents_of(folder)
    assert made["film"] != made["marks"]
    return made["film"], made["marks"]


FILM, MARKS = pictures()

# The ways to reach a file from a shell. NAME.link is a link to NAME.
BY_NAME = ["{}", "./{}", "{}.link"]
AS_BOARD = BY_NAME + ["- < {}", "/dev/stdin < {}"]
AS_FILM = BY_NAME + ["- >> {}", "/dev/stdout >> {}"]


def check_no_output_replaces_another_file():
    """However each is named, the board is never changed, and the film is never the marked copy."""
    fresh = {"board": BOARD, "film": b"", "marks": b""}
    for film, marks, refusal, changed in [
        ("film", "marks", None, {"film": FILM, "marks": MARKS}),
        ("board", "marks", "FILM would overwrite BOARD", {}),
        ("film", "board", "--marks would overwrite BOARD", {}),
        ("film", "film", "--marks would overwrite FILM", {"film": FILM}),
    ]:
        for ways in itertools.product(AS_BOARD, AS_FILM, BY_NAME):
            line = "{} {} --marks {} --dpi 254".format(*ways).format("board", film, marks)
            with folder_with(fresh) as folder:
                for name in fresh:
                    (folder / f"{name}.link").symlink_to(name)
                run = program.run_in_shell(line, cwd=folder)
                found = {name: (folder / name).read_bytes() for name in fresh}

            assert found == fresh | changed, f"the files are wrong after {line}"
            message = f"copperfilm: {refusal}\n" if refusal else ""
            assert run.messages == (SHORT if changed else "") + message, (line, run)
            assert run.exit_code == (2 if refusal else 1), (line, run)


NOTES = b"my notes\n"


def run_beside_notes(arguments):
    """Returns the run, and the files that it changed."""
    fresh = {"board": BOARD, "notes": NOTES, "film": OLD_FILM}
    with folder_with(fresh) as folder:
        (folder / "notes.link").symlink_to("notes")
        run = program.run_in_shell(f"--dpi 254 {arguments}", cwd=folder)
        found = contents_of(folder)
    del found["notes.link"]
    return run, dict(found.items() - fresh.items())


def check_only_a_film_is_replaced():
    """However another file is named, it's kept, and neither output is written."""
    for name in [way.format("notes") for way in BY_NAME]:
        kept = f"{name} isn't a film, so it's kept"
        for arguments, refusal in [
            (f"board {name}", kept),
            (f"board {name} >> notes", kept),
            (f"board {name} --marks new", kept),
            (f"board film --marks {name}", kept),
            (f"board - --marks {name}", kept),
            (f"board notes --marks {name}", "--marks would overwrite FILM"),
            (f"board {name} --marks board", "--marks would overwrite BOARD"),
        ]:
            run, changed = run_beside_notes(arguments)
            assert not changed, f"{arguments} changed {sorted(changed)}"
            assert run == (2, b"", f"copperfilm: {refusal}\n"), run


def check_an_output_goes_where_it_is_redirected():
    for arguments, notes in [
        ("board - > notes", FILM),
        ("board - >> notes", NOTES + FILM),
        ("board /dev/stdout >> notes", NOTES + FILM),
        ("board /dev/fd/1 >> notes", NOTES + FILM),
        ("board /dev/stderr 2>> notes", NOTES + SHORT.encode() + FILM),
        ("board /dev/fd/3 3> notes", FILM),
        ("board /dev/null --marks /dev/stdout >> notes", NOTES + MARKS),
    ]:
        run, changed = run_beside_notes(arguments)
        assert (run.exit_code, changed) == (1, {"notes": notes}), run


def check_a_file_that_appears_during_a_run_is_kept():
    """The run can't get to the marks until its film, which is more than a pipe holds, is read."""
    with folder_with({"board": BOARD}) as folder:
        started = program.start("board", "-", "--marks", "notes", "--dpi", 25400, cwd=folder)
        started.stdout.read(1)
        (folder / "notes").write_bytes(NOTES)
        run = program.finish(started)
        assert contents_of(folder) == {"board": BOARD, "notes": NOTES}, "the notes were replaced"
        assert run.exit_code == 2 and run.messages.endswith("notes isn't a film, so it's kept\n")


def check_a_link_to_dev_null_fails():
    for outputs in [["link"], ["/dev/null", "--marks", "link"]]:
        with folder_with({"board": BOARD}) as folder:
            (folder / "link").symlink_to("/dev/null")
            run = program.run("board", *outputs, *DPI, cwd=folder)
        assert run.exit_code == 3 and run.messages.startswith(SHORT + 'copperfilm: "/dev/null'), run


def check_one_stream_can_be_input_and_output():
    ours, theirs = socket.socketpair()
    with ours:
        with theirs:
            ours.sendall(BOARD)
            ours.shutdown(socket.SHUT_WR)
            run = program.run("-", "-", *DPI, stdin=theirs, stdout=theirs)
        assert (run.exit_code, run.messages) == (1, SHORT), run
        assert ours.makefile("rb").read() == FILM


# At 9600 dpi its film has 4 GB, so there's time to stop the run while it's writing.
LARGE_BOARD = b"board 500 500\n"
SIGNALS = [signal.SIGHUP, signal.SIGINT, signal.SIGTERM]


def slow_board(track_count):
    """Its tracks cross each other in the top few rows, so its first band takes long to work out."""
    rng = random.Random(1)
    ends = [(rng.uniform(0, 200), rng.uniform(0, 200)) for _ in range(track_count)]
    tracks = [f"track A 0.006 {top:.3f},0 {bottom:.3f},10\n" for top, bottom in ends]
    return "".join(["board 200 80\n", *tracks]).encode()


@contextlib.contextmanager
def folder_to_keep(board):
    """It has the board and an old film, and has to be just the same afterward."""
    before = {"board": board, "output": OLD_FILM}
    with folder_with(before) as folder:
        yield folder
        assert sorted(os.listdir(folder)) == sorted(before), f"left behind: {os.listdir(folder)}"
        assert contents_of(folder) == before


def heed(kind):
    """For `preexec_fn`, since the tests may have been started with the signal ignored."""
    return lambda: signal.signal(kind, signal.SIG_DFL)


def cpu_seconds(started):
    fields = Path(f"/proc/{started.pid}/stat").read_text().rpartition(")")[2].split()
    return (int(fields[11]) + int(fields[12])) / os.sysconf("SC_CLK_TCK")


def stop_a_save(board, outputs, kind, delay=0):
    """Sends the signal `delay` seconds after the save's hidden file appears."""
    with folder_to_keep(board) as folder:
        names = set(os.listdir(folder))
        started = program.start("board", *outputs, "--dpi", 9600, cwd=folder, preexec_fn=heed(kind))
        while started.poll() is None and set(os.listdir(folder)) == names:
            time.sleep(0.001)
        time.sleep(delay)
        started.send_signal(kind)
        at_signal = cpu_seconds(started)
        os.waitid(os.P_PID, started.pid, os.WEXITED | os.WNOWAIT)
        ran_on = cpu_seconds(started) - at_signal
        run = program.finish(started)
        assert ran_on < 1, f"{outputs} worked for {ran_on:.1f} s after {kind.name}"
        assert run == (-kind, b"", ""), run


def run_out_of_room(outputs):
    with folder_to_keep(LARGE_BOARD) as folder:
        run = program.run(
            "board", *outputs, "--dpi", 9600,
            cwd=folder,
            preexec_fn=lambda: resource.setrlimit(resource.RLIMIT_FSIZE, (1 << 20, 1 << 20)),
        )
        assert run == (3, b"", "copperfilm: \"output\": it's too large\n"), run


def check_an_unfinished_save_leaves_nothing():
    for outputs in [["output"], ["/dev/null", "--marks", "output"]]:
        run_out_of_room(outputs)
        for kind in SIGNALS:
            stop_a_save(LARGE_BOARD, outputs, kind)


def check_a_slow_board_leaves_nothing():
    """The work has to be dropped, and not finished, or a slower board would outlast any wait."""
    for kind in SIGNALS:
        stop_a_save(slow_board(3000), ["/dev/null", "--marks", "output"], kind, delay=0.1)
        stop_a_save(slow_board(12_000), ["output"], kind, delay=0.1)


def check_a_signal_stops_the_writing():
    """A trillion dots can't go through a pipe before a program that ignores the signal is killed."""
    for output in ["-", "pipe"]:
        with folder_with({"board": b"board 1000 1000\n"}) as folder:
            os.mkfifo(folder / "pipe")
            started = program.start(
                "board", output, "--dpi", 25400, cwd=folder, preexec_fn=heed(signal.SIGINT)
            )
            with started.stdout if output == "-" else open(folder / output, "rb") as film:
                film.read(1 << 20)
                started.send_signal(signal.SIGINT)
                while film.read(1 << 20):
                    pass
            assert (started.stderr.read(), started.wait()) == (b"", -signal.SIGINT), output


check_an_unfinished_save_leaves_nothing()
check_a_slow_board_leaves_nothing()
check_a_signal_stops_the_writing()
check_one_stream_can_be_input_and_output()
check_no_output_replaces_another_file()
check_an_output_goes_where_it_is_redirected()
check_only_a_film_is_replaced()
check_a_file_that_appears_during_a_run_is_kept()
check_a_link_to_dev_null_fails()
