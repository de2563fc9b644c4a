#!/bin/sh
# Runs the built program, $PROGRAM, at the longest latency and burst, on a wide bus.
set -eu

cat > slow.py <<'END'
class Arbiter:
    def __init__(self, n):
        self.n, self.pointer, self.owner, self.beats = n, n - 1, None, 0
        self.pipeline = [None] * 16

    def step(self, requests):
        if self.owner is None or not requests[self.owner] or self.beats == 256:
            ring = ((self.pointer + i) % self.n for i in range(self.n))
            self.owner, self.beats = next((i for i in ring if requests[i]), None), 0
            if self.owner is not None:
                self.pointer = (self.owner + 1) % self.n
        self.beats += 1
        self.pipeline.append(self.owner)
        return self.pipeline.pop(0)
END
"$PROGRAM" slow.py -n 1024 --latency 16 --burst 256 --first 1023 --runs 10 > out
grep -qF "PASS: the model gave the rule's grant in 542,213 cycles of 15 patterns." out
grep -qF "With latency 16, burst 256 and first 1023, that's at most 261,904 cycles." out
test "$(grep -c ' 1,023$' out)" = 1024

# Only the end of a whole burst tells this arbiter from an unlimited one.
code=0
"$PROGRAM" slow.py -n 3 --latency 16 --burst unlimited --first 2 > found || code=$?
test "$code" = 1
grep -qF 'Shrunk to 273 cycles,' found

# A new process shows the same disagreement, at the end of the printed history, with no option.
code=0
"$PROGRAM" slow.py --script found > again || code=$?
test "$code" = 1
test "$(head -n 1 again)" = "$(head -n 1 found)"
grep -qF 'Found in cycle 273 of the script found.' again

# At the default timing, a seed still gives the random runs that README.md shows.
"$PROGRAM" "$(dirname "$0")/../models/round_robin.py" > out
test "$(awk 'NR > 4 { printf "%s ", $2 }' out)" = '19,159 19,192 19,158 19,299 '
