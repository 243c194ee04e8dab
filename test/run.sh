#!/bin/sh
# Tests the output and exit codes of the built program, $PROGRAM. It runs in an empty folder.
set -eu

# Runs a command, saves what it prints in the files out and err, and checks its exit code.
expect_exit() {
  expected_code=$1
  shift
  code=0
  "$@" > out 2> err || code=$?
  if [ "$code" != "$expected_code" ]; then
    echo "$*: expected exit code $expected_code, but got $code: $(cat err)"
    exit 1
  fi
}

expect_text() {
  grep -qF -- "$2" "$1" || { echo "expected '$2' in $1, but got: $(cat "$1")"; exit 1; }
}

echo 'step book undo unbook' > one.flow
expect_exit 0 "$PROGRAM" check one.flow
expect_text out accepted

expect_exit 0 "$PROGRAM" table - < one.flow
expect_text out 'undo book with unbook'

expect_exit 0 "$PROGRAM" trace one.flow cancel book:ok unbook:ok
expect_text out 'has ended as canceled'

printf 'step pay irreversible\nstep book undo unbook\n' > late.flow
expect_exit 1 "$PROGRAM" table late.flow
expect_text err 'late.flow:2: refused: book can fail for good'

expect_exit 2 "$PROGRAM" check missing
expect_text err 'no such file or folder'

expect_exit 0 "$PROGRAM" --help
expect_text out usage

to_full_disk() { "$@" > /dev/full; }
to_nowhere() { "$@" >&-; }

# Whatever a command prints, it says so if that's lost.
for arguments in 'check one.flow' 'table one.flow' 'trace one.flow ok' --help 'trace --help'; do
  expect_exit 2 to_full_disk "$PROGRAM" $arguments
  expect_text err 'the disk is full'
  expect_exit 2 to_nowhere "$PROGRAM" $arguments
  expect_text err 'standard output'
done
