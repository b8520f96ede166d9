#!/bin/sh
# The built program, $PROGRAM, has to finish a takeover with the most acceptors and coordinators.
set -eu

cat > scenario <<END
acceptors 65535
coordinators 65535
item milk 1
courier ana 1
at 0ms order alice: 1 milk, courier ana
at 15ms crash coordinator-1
END

"$PROGRAM" run scenario > report
grep -qx 'order alice: committed at 270ms by coordinator-2' report || { cat report; exit 1; }
