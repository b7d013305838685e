#!/bin/sh
# Tests the output and exit codes of the built program, $PROGRAM. It runs in an empty folder.
set -eu

# Runs a command, saves what it prints in the files out and err, and checks its exit code.
expect_exit() {
  expected_code=$1
  shift
  code=0
  "$@" > out 2> err || code=$?
  if [ "$code" != "$expected_code" ]; then
    echo "$*: expected exit code $expected_code, but got $code: $(cat err)"
    exit 1
  fi
}

expect_text() {
  grep -qF -- "$2" "$1" || { echo "expected '$2' in $1, but got: $(cat "$1")"; exit 1; }
}

printf '#.#.\n.#.#\n' > plain
expect_exit 0 "$PROGRAM" plain
expect_text out 'threading: 1 2 1 2'
expect_text out 'lift 2: 0x2'

# A named pipe's time changes with each write, and that isn't a save.
mkfifo pipe
(cat plain; sleep 0.3; cat plain) > pipe &
expect_exit 0 "$PROGRAM" pipe
wait
expect_text out 'pattern: 4 ends, 4 rows'

if [ -w /dev/full ]; then
  expect_exit 3 sh -c '"$PROGRAM" plain > /dev/full'
  expect_text err 'the output is incomplete'
fi

expect_exit 2 "$PROGRAM" missing
expect_text err 'no such file or folder'

expect_exit 0 "$PROGRAM" --help
expect_text out usage
