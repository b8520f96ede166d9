#!/bin/sh
# Tests the output and exit codes of the built program, $PROGRAM. It runs in an empty folder.
set -eu

# Runs a command, saves what it prints in the files out and err, and checks its exit code.
expect_exit() {
  expected_code=$1
  shift
  code=0
  "$@" > out 2> err || code=$?
  if [ "$code" != "$expected_code" ]; then
    echo "$*: expected exit code $expected_code, but got $code: $(cat err)"
    exit 1
  fi
}

expect_text() {
  grep -qF -- "$2" "$1" || { echo "expected '$2' in $1, but got: $(tail "$1")"; exit 1; }
}

printf 'item milk 1\ncourier ana 1\nat 0ms order alice: 1 milk, courier ana\n' > shop
expect_exit 0 "$PROGRAM" run shop
expect_text out 'order alice: committed at 40ms by coordinator-1'

printf 'loss 100%%\n' | cat - shop > storm
expect_exit 1 "$PROGRAM" run < storm
expect_text out '1 undecided'

printf '\377' > damaged
expect_exit 2 "$PROGRAM" run damaged
expect_text err "isn't UTF-8"

if [ -w /dev/full ]; then
  expect_exit 3 sh -c '"$PROGRAM" run shop > /dev/full'
fi

# The trace is far longer than a pipe holds, so its reader is gone before it ends.
"$PROGRAM" generate --orders 1000 > busy
{ "$PROGRAM" run --trace busy 2> err || echo "exit $?" > out; } | head -n 1 > /dev/null
expect_text out 'exit 141'
[ ! -s err ]

expect_exit 0 "$PROGRAM" --help
expect_text out usage
