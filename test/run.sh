#!/bin/sh
# Tests the output and exit codes of the built program, $PROGRAM. It runs in an empty folder.
set -eu

# Runs a command, saves what it prints in the files out and err, and checks its exit code.
expect_exit() {
  expected_code=$1
  shift
  code=0
  "$@" > out 2> err || code=$?
  if [ "$code" != "$expected_code" ]; then
    echo "$*: expected exit code $expected_code, but got $code: $(cat err)"
    exit 1
  fi
}

expect_text() {
  grep -qF -- "$2" "$1" || { echo "expected '$2' in $1, but got: $(cat "$1")"; exit 1; }
}

printf 'board 1 0.2\npad A rect 0.2 0.2 0.2,0.1\n' > board
printf 'P4\n# 254 dpi\n10 2\n\140\000\140\000' > expected
expect_exit 0 "$PROGRAM" board film --dpi 254
cmp expected film
expect_exit 0 "$PROGRAM" - - --dpi 254 < board
cmp expected out

expect_exit 0 "$PROGRAM" "$(dirname "$0")/../examples/blinker.board" film --mirror
test ! -s err

# A file is kept even if it's reached through < or >.
cp board original
expect_exit 2 "$PROGRAM" - board --dpi 254 < board
cmp original board
expect_exit 2 "$PROGRAM" board - --dpi 254 --marks out
cmp expected out

expect_exit 2 "$PROGRAM" missing film
expect_text err 'no such file or folder'

expect_exit 0 "$PROGRAM" --help
expect_text out usage
