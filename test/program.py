"""Starts the built program, $PROGRAM, for the scripts beside this."""
import os
import subprocess
from typing import NamedTuple


class Result(NamedTuple):
    exit_code: int  # It's negative if a signal ended the run.
    output: bytes | None  # It's None if standard output was sent elsewhere.
    messages: str

    def shorts(self):
        return [line for line in self.messages.splitlines() if line.startswith("short: ")]


def start(*arguments, **options):
    """`options` are Popen's. Unless they say otherwise, what the program prints goes to pipes."""
    return _open([os.environ["PROGRAM"], *map(str, arguments)], **options)


def finish(started, given=None):
    output, messages = started.communicate(given)
    return Result(started.returncode, output, messages.decode())


def run(*arguments, **options):
    return finish(start(*arguments, **options))


def run_on(lines, *arguments, **options):
    """Gives it the lines of a board on standard input. `arguments` are those after BOARD."""
    started = start("-", *arguments, stdin=subprocess.PIPE, **options)
    return finish(started, "\n".join(lines).encode())


def run_in_shell(arguments, **options):
    """`arguments` is one text, which may have redirections."""
    return finish(_open(f'"$PROGRAM" {arguments}', shell=True, **options))


def _open(command, **options):
    pipes = {"stdout": subprocess.PIPE, "stderr": subprocess.PIPE}
    return subprocess.Popen(command, **pipes | options)
