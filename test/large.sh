#!/bin/sh
# Runs the built program, $PROGRAM, on a wide bus and on a long history.
set -eu
models=$(dirname "$0")/../models

"$PROGRAM" "$models/round_robin.py" -n 1024 --runs 10 > out
grep -qF "PASS: the model gave the rule's grant in 19,223 cycles of 15 patterns." out
test "$(grep -c ' 1,023$' out)" = 1024

"$PROGRAM" "$models/round_robin.py" --runs 1 --cycles 1000000 > out
grep -qF "PASS: the model gave the rule's grant in 1,002,211 cycles of 7 patterns." out

# This model only goes wrong when all four assert, which first happens at the end of a long trace.
sed 's/if not self.latches:/if self.latches in (0, 15):/' "$models/round_robin.py" > drops.py
awk 'BEGIN { for (i = 0; i < 700000; i++) print "2 3"; print "0 1 2 3" }' > trace
code=0
"$PROGRAM" drops.py --script trace > found || code=$?
test "$code" = 1
grep -qF 'Found in cycle 700,001' found
grep -qF 'Shrunk to 1 cycle,' found

# This model wraps round one line early, which first shows after 1,023 busy cycles.
sed 's/(grant + 1) % len(requests)/(grant + 1) % (len(requests) - 1)/' "$models/round_robin.py" > wraps.py
code=0
"$PROGRAM" wraps.py -n 1024 > found || code=$?
test "$code" = 1
grep -qF 'Found in cycle 1,024' found
grep -qF 'Shrunk to 2 cycles' found

# A new process shows the same disagreement, at the end of the printed history, and needs no -n.
code=0
"$PROGRAM" wraps.py --script found > again || code=$?
test "$code" = 1
test "$(head -n 1 again)" = "$(head -n 1 found)"
grep -qF 'Found in cycle 2 of the script found.' again
