#!/bin/sh
# Runs many orders with the most retries through the built program, $PROGRAM.
set -eu

# No order may have a block after one that committed, and each has to end in one of the three ways.
{ echo 'retry 10 100ms'; "$PROGRAM" generate --orders 100000; } > scenario
"$PROGRAM" run scenario > report
awk '
  function fail(why) { print why; failed = 1; exit 1 }

  $1 != "order" { next }
  { is_retry = $2 ~ /#/; if (NR > 1 && is_retry == is_over) fail("out of turn: " $0) }
  { is_over = / committed at |, sold out$|, no retries left$/; ended += is_over }

  END { if (!failed && ended != 100000) fail(ended " orders ended") }
' report

# Every attempt aborts here, and the last ones are placed after six weeks.
{
  printf 'retry 10 1h\nitem milk 5000\ncourier ana 5000\nat 0ms crash promotion\n'
  seq -f 'at 0ms order o%g: 1 milk, courier ana' 5000
} > scenario

"$PROGRAM" run scenario > report
last=$(tail -n 1 report)
[ "$last" = '0 committed, 5000 aborted, 0 undecided, 0 holds still open, 50000 retries' ] || {
  echo "$last"
  exit 1
}
