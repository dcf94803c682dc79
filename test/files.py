#!/usr/bin/env python3
"""Checks what the built program, $PROGRAM, does to real files, which the simulated disk can't show."""
import contextlib
import itertools
import os
import random
import resource
import signal
import socket
import subprocess
import tempfile
import time
from pathlib import Path

PROGRAM = os.environ["PROGRAM"]

# The nets touch, so the film and the copy with marks differ.
BOARD = b"board 9 9\ntrack IN 0.4 0,3 9,3\ntrack OUT 0.4 2,0 2,9\n"
SHORT = b"short: IN touches OUT at 2.000,3.000\n"
DPI = ["--dpi", "254"]
OLD_FILM = b"P4\n# 254 dpi\n8 2\nUU"


@contextlib.contextmanager
def folder_with(files):
    with tempfile.TemporaryDirectory(dir=".") as name:
        folder = Path(name).resolve()
        for file, contents in files.items():
            (folder / file).write_bytes(contents)
        yield folder


def contents_of(folder):
    return {path.name: path.read_bytes() for path in folder.iterdir()}


def pictures():
    with folder_with({"board": BOARD}) as folder:
        command = [PROGRAM, "board", "film", "--marks", "marks", *DPI]
        subprocess.run(command, cwd=folder, capture_output=True)
        made = contents_of(folder)
    assert made["film"] != made["marks"]
    return made["film"], made["marks"]


FILM, MARKS = pictures()

# The ways to reach a file from a shell. NAME.link is a link to NAME.
BY_NAME = ["{}", "./{}", "{}.link"]
AS_BOARD = BY_NAME + ["- < {}", "/dev/stdin < {}"]
AS_FILM = BY_NAME + ["- >> {}", "/dev/stdout >> {}"]


def check_no_output_replaces_another_file():
    """However each is named, the board is never changed, and the film is never the marked copy."""
    fresh = {"board": BOARD, "film": b"", "marks": b""}
    for film, marks, refusal, changed in [
        ("film", "marks", None, {"film": FILM, "marks": MARKS}),
        ("board", "marks", "FILM would overwrite BOARD", {}),
        ("film", "board", "--marks would overwrite BOARD", {}),
        ("film", "film", "--marks would overwrite FILM", {"film": FILM}),
    ]:
        for ways in itertools.product(AS_BOARD, AS_FILM, BY_NAME):
            line = '"$PROGRAM" {} {} --marks {} --dpi 254'.format(*ways).format("board", film, marks)
            with folder_with(fresh) as folder:
                for name in fresh:
                    (folder / f"{name}.link").symlink_to(name)
                run = subprocess.run(line, shell=True, cwd=folder, capture_output=True)
                found = {name: (folder / name).read_bytes() for name in fresh}

            assert found == fresh | changed, f"the files are wrong after {line}"
            message = f"copperfilm: {refusal}\n".encode() if refusal else b""
            assert run.stderr == (SHORT if changed else b"") + message, (line, run)
            assert run.returncode == (2 if refusal else 1), (line, run)


NOTES = b"my notes\n"


def run_beside_notes(arguments):
    """Returns the run, and the files that it changed."""
    fresh = {"board": BOARD, "notes": NOTES, "film": OLD_FILM}
    with folder_with(fresh) as folder:
        (folder / "notes.link").symlink_to("notes")
        line = f'"$PROGRAM" --dpi 254 {arguments}'
        run = subprocess.run(line, shell=True, cwd=folder, capture_output=True)
        found = contents_of(folder)
    del found["notes.link"]
    return run, dict(found.items() - fresh.items())


def check_only_a_film_is_replaced():
    """However another file is named, it's kept, and neither output is written."""
    for name in [way.format("notes") for way in BY_NAME]:
        kept = f"{name} isn't a film, so it's kept"
        for arguments, refusal in [
            (f"board {name}", kept),
            (f"board {name} >> notes", kept),
            (f"board {name} --marks new", kept),
            (f"board film --marks {name}", kept),
            (f"board - --marks {name}", kept),
            (f"board notes --marks {name}", "--marks would overwrite FILM"),
            (f"board {name} --marks board", "--marks would overwrite BOARD"),
        ]:
            run, changed = run_beside_notes(arguments)
            assert not changed, f"{arguments} changed {sorted(changed)}"
            assert (run.returncode, run.stdout) == (2, b""), run
            assert run.stderr.decode() == f"copperfilm: {refusal}\n", run


def check_an_output_goes_where_it_is_redirected():
    for arguments, notes in [
        ("board - > notes", FILM),
        ("board - >> notes", NOTES + FILM),
        ("board /dev/stdout >> notes", NOTES + FILM),
        ("board /dev/fd/1 >> notes", NOTES + FILM),
        ("board /dev/stderr 2>> notes", NOTES + SHORT + FILM),
        ("board /dev/fd/3 3> notes", FILM),
        ("board /dev/null --marks /dev/stdout >> notes", NOTES + MARKS),
    ]:
        run, changed = run_beside_notes(arguments)
        assert (run.returncode, changed) == (1, {"notes": notes}), run


def check_a_file_that_appears_during_a_run_is_kept():
    """The run can't get to the marks until its film, which is more than a pipe holds, is read."""
    with folder_with({"board": BOARD}) as folder:
        command = [PROGRAM, "board", "-", "--marks", "notes", "--dpi", "25400"]
        run = subprocess.Popen(command, cwd=folder, stdout=subprocess.PIPE, stderr=subprocess.PIPE)
        run.stdout.read(1)
        (folder / "notes").write_bytes(NOTES)
        _, messages = run.communicate()
        assert contents_of(folder) == {"board": BOARD, "notes": NOTES}, "the notes were replaced"
        assert run.returncode == 2 and messages.endswith(b"notes isn't a film, so it's kept\n")


def check_a_link_to_dev_null_fails():
    for outputs in [["link"], ["/dev/null", "--marks", "link"]]:
        with folder_with({"board": BOARD}) as folder:
            (folder / "link").symlink_to("/dev/null")
            run = subprocess.run([PROGRAM, "board", *outputs, *DPI], cwd=folder, capture_output=True)
        assert run.returncode == 3 and run.stderr.startswith(SHORT + b'copperfilm: "/dev/null'), run


def check_one_stream_can_be_input_and_output():
    ours, theirs = socket.socketpair()
    with ours:
        with theirs:
            ours.sendall(BOARD)
            ours.shutdown(socket.SHUT_WR)
            command = [PROGRAM, "-", "-", *DPI]
            run = subprocess.run(command, stdin=theirs, stdout=theirs, stderr=subprocess.PIPE)
        assert (run.returncode, run.stderr) == (1, SHORT), run
        assert ours.makefile("rb").read() == FILM


# At 9600 dpi its film has 4 GB, so there's time to stop the run while it's writing.
BEFORE = {"board": b"board 500 500\n", "output": OLD_FILM}


def start_large_run(folder, outputs, prepare):
    command = [PROGRAM, "board", *outputs, "--dpi", "9600"]
    return subprocess.Popen(command, cwd=folder, stderr=subprocess.PIPE, preexec_fn=prepare)


def expect_untouched(folder):
    assert sorted(os.listdir(folder)) == sorted(BEFORE), f"left behind: {os.listdir(folder)}"
    assert contents_of(folder) == BEFORE


def stop_while_writing(outputs, kind):
    with folder_with(BEFORE) as folder:
        # The tests may have been started with the signal ignored.
        run = start_large_run(folder, outputs, lambda: signal.signal(kind, signal.SIG_DFL))
        while run.poll() is None and len(os.listdir(folder)) == len(BEFORE):
            time.sleep(0.001)
        run.send_signal(kind)
        _, messages = run.communicate()
        assert (run.returncode, messages) == (-kind, b""), (run, messages)
        expect_untouched(folder)


def run_out_of_room(outputs):
    with folder_with(BEFORE) as folder:
        limit = (resource.RLIMIT_FSIZE, (1 << 20, 1 << 20))
        run = start_large_run(folder, outputs, lambda: resource.setrlimit(*limit))
        _, messages = run.communicate()
        assert (run.returncode, messages) == (3, b"copperfilm: \"output\": it's too large\n")
        expect_untouched(folder)


def check_an_unfinished_save_leaves_nothing():
    for outputs in [["output"], ["/dev/null", "--marks", "output"]]:
        run_out_of_room(outputs)
        for kind in [signal.SIGHUP, signal.SIGINT, signal.SIGTERM]:
            stop_while_writing(outputs, kind)


def slow_board(track_count):
    """Its tracks cross each other in the top few rows, so its first band takes long to work out."""
    rng = random.Random(1)
    ends = [(rng.uniform(0, 200), rng.uniform(0, 200)) for _ in range(track_count)]
    tracks = [f"track A 0.006 {top:.3f},0 {bottom:.3f},10\n" for top, bottom in ends]
    return "".join(["board 200 80\n", *tracks]).encode()


def cpu_seconds(run):
    fields = Path(f"/proc/{run.pid}/stat").read_text().rpartition(")")[2].split()
    return (int(fields[11]) + int(fields[12])) / os.sysconf("SC_CLK_TCK")


def stop_while_working(track_count, outputs, kind):
    before = BEFORE | {"board": slow_board(track_count)}
    with folder_with(before) as folder:
        run = start_large_run(folder, outputs, lambda: signal.signal(kind, signal.SIG_DFL))
        while run.poll() is None and len(os.listdir(folder)) == len(before):
            time.sleep(0.001)
        time.sleep(0.1)
        run.send_signal(kind)
        at_signal = cpu_seconds(run)
        os.waitid(os.P_PID, run.pid, os.WEXITED | os.WNOWAIT)
        ran_on = cpu_seconds(run) - at_signal
        _, messages = run.communicate()
        assert ran_on < 1, f"{outputs} worked for {ran_on:.1f} s after {kind.name}"
        assert contents_of(folder).keys() == before.keys(), f"left behind: {os.listdir(folder)}"
        assert contents_of(folder) == before
        assert (run.returncode, messages) == (-kind, b""), (run, messages)


def check_a_slow_board_leaves_nothing():
    """The work has to be dropped, and not finished, or a slower board would outlast any wait."""
    for kind in [signal.SIGHUP, signal.SIGINT, signal.SIGTERM]:
        stop_while_working(3000, ["/dev/null", "--marks", "output"], kind)
        stop_while_working(12_000, ["output"], kind)


def check_a_signal_stops_the_writing():
    """A trillion dots can't go through a pipe before a program that ignores the signal is killed."""
    for output in ["-", "pipe"]:
        with folder_with({"board": b"board 1000 1000\n"}) as folder:
            os.mkfifo(folder / "pipe")
            run = subprocess.Popen(
                [PROGRAM, "board", output, "--dpi", "25400"],
                cwd=folder,
                stdout=subprocess.PIPE,
                stderr=subprocess.PIPE,
                preexec_fn=lambda: signal.signal(signal.SIGINT, signal.SIG_DFL),
            )
            with run.stdout if output == "-" else open(folder / output, "rb") as film:
                film.read(1 << 20)
                run.send_signal(signal.SIGINT)
                while film.read(1 << 20):
                    pass
            assert (run.stderr.read(), run.wait()) == (b"", -signal.SIGINT), output


check_an_unfinished_save_leaves_nothing()
check_a_slow_board_leaves_nothing()
check_a_signal_stops_the_writing()
check_one_stream_can_be_input_and_output()
check_no_output_replaces_another_file()
check_an_output_goes_where_it_is_redirected()
check_only_a_film_is_replaced()
check_a_file_that_appears_during_a_run_is_kept()
check_a_link_to_dev_null_fails()
