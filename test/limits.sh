#!/bin/sh
# The built program, $PROGRAM, has to finish a takeover with the most acceptors and coordinators.
# It also has to give up on an order among thousands of coordinators without a step for each pair.
set -eu

cat > scenario <<END
acceptors 65535
coordinators 65535
item milk 1
courier ana 1
at 0ms order alice: 1 milk, courier ana
at 15ms crash coordinator-1
END

"$PROGRAM" run scenario > report
grep -qx 'order alice: committed at 270ms by coordinator-2' report || { cat report; exit 1; }

cat > scenario <<END
coordinators 2000
item milk 1
courier ana 1
at 0ms crash acceptor-1
at 0ms crash acceptor-2
at 0ms order alice: 1 milk, courier ana
END

# The waiting alone takes 1.7 million steps, and one message for each pair would add 4 million.
steps=$("$PROGRAM" run --trace scenario | wc -l)
[ "$steps" -gt 1000000 ] && [ "$steps" -lt 3600000 ] || { echo "it took $steps steps"; exit 1; }

# Each attempt takes millions of years here, and puts the stop time off until the clock runs out.
{
  printf 'retry 10 1h\ncoordinators 65535\nacceptors 1\ndelay 365d 365d\nloss 60%%\n'
  for node in promotion depot courier; do echo "at 0ms crash $node"; done
  seq -f 'at 0ms crash coordinator-%g' 2 65535
  echo 'at 0ms order alice: 1 milk, courier ana'
} > scenario

"$PROGRAM" run scenario > report
grep -q '^order alice#11: aborted at [4-7][0-9]\{18\}ms' report || { cat report; exit 1; }
