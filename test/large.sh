#!/bin/sh
# Runs the built program, $PROGRAM, on a wide bus and on a long history.
set -eu
models=$(dirname "$0")/../models

"$PROGRAM" "$models/round_robin.py" -n 1024 --runs 10 > out
grep -qF "PASS: the model gave the rule's grant in 17,168 cycles of 13 patterns." out
test "$(grep -c ' 1,023$' out)" = 1024

"$PROGRAM" "$models/round_robin.py" --runs 1 --cycles 1000000 > out
grep -qF "PASS: the model gave the rule's grant in 1,000,156 cycles of 5 patterns." out

# This model wraps round one line early, which first shows after 1,023 busy cycles.
sed 's/(grant + 1) % len(requests)/(grant + 1) % (len(requests) - 1)/' "$models/round_robin.py" > wraps.py
code=0
"$PROGRAM" wraps.py -n 1024 > found || code=$?
test "$code" = 1
grep -qF 'Found in cycle 1,024' found
grep -qF 'Shrunk to 2 cycles' found

# A new process shows the same disagreement, at the end of the printed history.
code=0
"$PROGRAM" wraps.py -n 1024 --script found > again || code=$?
test "$code" = 1
test "$(head -n 1 again)" = "$(head -n 1 found)"
grep -qF 'Found in cycle 2 of the script found.' again
