#!/bin/sh
# Runs the built program, $PROGRAM, on a wide bus and on a long history.
. "$(dirname "$0")/helpers.sh"

expect_exit 0 "$PROGRAM" "$models/round_robin.py" -n 1024 --runs 10
expect_text out "PASS: the model gave the rule's grant in 19,223 cycles of 15 patterns."
test "$(grep -c ' 1,023$' out)" = 1024

expect_exit 0 "$PROGRAM" "$models/round_robin.py" --runs 1 --cycles 1000000
expect_text out "PASS: the model gave the rule's grant in 1,002,211 cycles of 7 patterns."

# This model only goes wrong when all four assert, which first happens at the end of a long trace.
sed 's/if not self.latches:/if self.latches in (0, 15):/' "$models/round_robin.py" > drops.py
awk 'BEGIN { for (i = 0; i < 700000; i++) print "2 3"; print "0 1 2 3" }' > trace
expect_exit 1 "$PROGRAM" drops.py --script trace
expect_text out 'Found in cycle 700,001'
expect_text out 'Shrunk to 1 cycle,'

# This model wraps round one line early, which first shows after 1,023 busy cycles.
sed 's/(grant + 1) % len(requests)/(grant + 1) % (len(requests) - 1)/' "$models/round_robin.py" > wraps.py
expect_exit 1 "$PROGRAM" wraps.py -n 1024
expect_text out 'Found in cycle 1,024'
expect_text out 'Shrunk to 2 cycles'
expect_replay wraps.py 2
