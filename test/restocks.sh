#!/bin/sh
# Runs many restocks, and the largest, through the built program, $PROGRAM.
set -eu

# Most of the goods come by van, a quarter of a second apart, while the services crash and restart.
{
  echo 'retry 3 100ms'
  "$PROGRAM" generate --orders 100000 | sed -E 's/^(item|courier|coupon) ([^ ]+) .*/\1 \2 1/'
  for name in 'item milk' 'item eggs' 'item rice' 'courier ana' 'courier ben' 'coupon SAVE5'; do
    seq -f "at %.0fms restock $name 2" 0 250 9999999
  done
} > scenario

"$PROGRAM" run scenario > report
awk '
  /^(item|courier|coupon) / { if ($3 != $4 + $5 + $6) { print; exit 1 } }
  /^(item|courier|coupon) / && $3 == 80001 && $6 > 1 { restocked++ }

  END { if (restocked != 6) { print restocked + 0 " names add up"; exit 1 } }
' report

# The depot takes a million restocks in as it restarts, and the last fills it to 2^56.
{
  printf 'item milk 0\nat 0ms crash depot\nat 365d restart depot\n'
  seq -f 'at %.0fms restock item milk 1' 999999
  echo 'at 1h restock item milk 72057594036927937'
} > scenario

"$PROGRAM" run --trace scenario > report
[ "$(grep -c '^31536000000ms  depot restocks milk by' report)" = 1000000 ]
grep -qx 'item milk  72057594037927936  72057594037927936     0     0' report || {
  tail report
  exit 1
}
