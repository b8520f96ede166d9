#!/bin/sh
# Runs 100,000 orders through the built program, $PROGRAM, and checks the printed report against the
# scenario: an order commits exactly when its three chosen votes are yes, and the stock that's gone is
# what the committed orders' baskets add up to.
set -eu

"$PROGRAM" generate --orders 100000 --acceptors 5 > scenario
"$PROGRAM" run scenario > report

awk '
  function fail(why) { print why; failed = 1; exit 1 }

  FILENAME == "report" && $1 == "order" { name = $2; outcome[name] = $3; orders++ }
  FILENAME == "report" && / chosen yes/ { yeses[name]++ }
  FILENAME == "report" && /^(item|courier|coupon) / {
    if ($5 != 0 || $3 - $4 != $6) fail("the stock does not add up: " $0)
    gone[$2] = $6
  }

  FILENAME == "scenario" && $3 == "order" {
    name = $4 ":"
    if (outcome[name] != (yeses[name] == 3 ? "committed" : "aborted")) fail("wrong outcome: " $0)
    if (outcome[name] == "aborted") next
    gsub(",", "")
    for (i = 7; i < NF; i += 2) gone[$(i + 1)] -= $i ~ /^[0-9]+$/ ? $i : 1
  }

  END {
    if (failed) exit 1
    if (orders != 100000) fail("the report has " orders " orders")
    for (name in gone) if (gone[name] != 0) fail(name " is off by " gone[name])
  }
' report scenario
