#!/bin/sh
# Runs the built program, $PROGRAM, on the largest count, and on a stretch that's too long for one.
set -eu
models=$(dirname "$0")/../models

echo '0 3 x1000000' > trace
"$PROGRAM" "$models/round_robin.py" --runs 0 --script trace > folded
grep -qF "PASS: the model gave the rule's grant in 1,002,211 cycles of 7 patterns." folded
awk 'BEGIN { for (i = 0; i < 1000000; i++) print "0 3" }' > trace
"$PROGRAM" "$models/round_robin.py" --runs 0 --script trace > written_out
cmp folded written_out

# This model only goes wrong after more idle cycles than one line can stand for.
cat > wakes.py <<'END'
class Arbiter:
    def __init__(self, requesters):
        self.cycle = 0

    def step(self, requests):
        self.cycle += 1
        return 0 if self.cycle == 1000006 else None
END
printf '%s\n' '- x600000' '- x600000' > night
code=0
"$PROGRAM" wakes.py --effort 0 --script night > found || code=$?
test "$code" = 1
cat > expected <<'END'
# FAIL: the rule grants no one, but the model grants 0, whose request isn't asserted.
# Found in cycle 1,000,006 of the script night.
# Shrunk to 1,000,006 cycles, and confirmed on a fresh model.
# A shorter history may exist, since trying them all would take more than --effort allows.
requesters 4
- x1000000  # cycles 1 to 1000000: both grant no one
- x5        # cycles 1000001 to 1000005: both grant no one
-           # cycle 1000006: the rule grants no one, but the model grants 0, whose request isn't asserted
END
diff expected found

# A new process reads that report, and prints it again.
mv found night
code=0
"$PROGRAM" wakes.py --effort 0 --script night > again || code=$?
test "$code" = 1
diff expected again
