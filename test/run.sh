#!/bin/sh
# Tests the output and exit codes of the built program, $PROGRAM. It runs in an empty folder.
set -eu

# Runs a command, saves what it prints in the files out and err, and checks its exit code.
expect_exit() {
  expected_code=$1
  shift
  code=0
  "$@" > out 2> err || code=$?
  if [ "$code" != "$expected_code" ]; then
    echo "$*: expected exit code $expected_code, but got $code: $(cat err)"
    exit 1
  fi
}

expect_text() {
  grep -qF -- "$2" "$1" || { echo "expected '$2' in $1, but got: $(cat "$1")"; exit 1; }
}

printf '3:2\n2:3\n' > in
expect_exit 0 "$PROGRAM" in --page 302x200 --gap 4
expect_text out 'Leftover margin: left 0, right 2, top 0, bottom 0'

expect_exit 2 "$PROGRAM" missing --page 302x200 --gap 4
expect_text err 'no such file or folder'

expect_exit 0 "$PROGRAM" --help
expect_text out usage
expect_text out '--level LENGTH'

code=0
"$PROGRAM" in --page 302x200 --gap 4 > /dev/full 2> err || code=$?
[ "$code" = 3 ] || { echo "expected exit code 3 for lost output, but got $code"; exit 1; }

# This takes about a second. The time limit is only there to catch needless work.
for _ in $(seq 20); do printf '3:2\n2:3\n4:5\n16:9\n1:1\n'; done > unmarked
expect_exit 0 timeout 45 "$PROGRAM" unmarked --page 300x300 --gap 5 --top 100
expect_text out '=== Layout 100:'
