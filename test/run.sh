#!/bin/sh
# Tests the output and exit codes of the built program, $PROGRAM. It runs in an empty folder.
set -eu

# Runs a command, saves what it prints in the files out and err, and checks its exit code.
expect_exit() {
  expected_code=$1
  shift
  code=0
  "$@" > out 2> err || code=$?
  if [ "$code" != "$expected_code" ]; then
    echo "$*: expected exit code $expected_code, but got $code: $(cat err)"
    exit 1
  fi
}

expect_text() {
  grep -qF -- "$2" "$1" || { echo "expected '$2' in $1, but got: $(cat "$1")"; exit 1; }
}

mkdir runs
printf '1 spawn 2 reader @ a.c:1\n1 write x @ a.c:2\n2 read x @ a.c:9\npass\n' > runs/good.log
printf '5 spawn 3 reader @ a.c:1\r\n3 read y @ a.c:9\r\nfail\r\n\377' > runs/bad.log
expect_exit 0 "$PROGRAM" runs
expect_text out 'separation 100.0%'
expect_text out 'A: main/reader reads an object at a.c:9'

if [ -w /dev/full ]; then
  expect_exit 3 sh -c '"$PROGRAM" runs > /dev/full'
  expect_text err 'output was lost'
fi

: > runs/empty.log
expect_exit 1 "$PROGRAM" runs
expect_text err 'runs/empty.log'

expect_exit 2 "$PROGRAM" missing
expect_text err 'no such file or folder'

expect_exit 0 "$PROGRAM" --help
expect_text out usage
