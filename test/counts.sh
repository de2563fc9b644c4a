#!/bin/sh
# Runs the built program, $PROGRAM, on the largest count, and on a stretch that's too long for one.
. "$(dirname "$0")/helpers.sh"

echo '0 3 x1000000' > trace
expect_exit 0 "$PROGRAM" "$models/round_robin.py" --runs 0 --script trace
expect_text out "PASS: the model gave the rule's grant in 1,002,211 cycles of 7 patterns."
mv out folded
awk 'BEGIN { for (i = 0; i < 1000000; i++) print "0 3" }' > trace
expect_exit 0 "$PROGRAM" "$models/round_robin.py" --runs 0 --script trace
cmp folded out

# This model only goes wrong after more idle cycles than one line can stand for.
cat > wakes.py <<'END'
class Arbiter:
    def __init__(self, requesters):
        self.cycle = 0

    def step(self, requests):
        self.cycle += 1
        return 0 if self.cycle == 1000006 else None
END
printf '%s\n' '- x600000' '- x600000' > night
cat > expected <<'END'
# FAIL: the rule grants no one, but the model grants 0, whose request isn't asserted.
# Found in cycle 1,000,006 of the script night.
# Shrunk to 1,000,006 cycles, and confirmed on a fresh model.
# A shorter history may exist, since trying them all would take more than --effort allows.
requesters 4
- x1000000  # cycles 1 to 1000000: both grant no one
- x5        # cycles 1000001 to 1000005: both grant no one
-           # cycle 1000006: the rule grants no one, but the model grants 0, whose request isn't asserted
END
expect_report wakes.py --effort 0 --script night < expected

# A new process reads that report, and prints it again.
mv out night
expect_report wakes.py --effort 0 --script night < expected
