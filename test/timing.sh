#!/bin/sh
# Runs the built program, $PROGRAM, at the longest latency and burst, on a wide bus.
. "$(dirname "$0")/helpers.sh"

cat > slow.py <<'END'
class Arbiter:
    def __init__(self, n):
        self.n, self.pointer, self.owner, self.beats = n, n - 1, None, 0
        self.pipeline = [None] * 16

    def step(self, requests):
        if self.owner is None or not requests[self.owner] or self.beats == 256:
            ring = ((self.pointer + i) % self.n for i in range(self.n))
            self.owner, self.beats = next((i for i in ring if requests[i]), None), 0
            if self.owner is not None:
                self.pointer = (self.owner + 1) % self.n
        self.beats += 1
        self.pipeline.append(self.owner)
        return self.pipeline.pop(0)
END
expect_exit 0 "$PROGRAM" slow.py -n 1024 --latency 16 --burst 256 --first 1023 --runs 10
expect_text out "PASS: the model gave the rule's grant in 542,213 cycles of 15 patterns."
expect_text out "With latency 16, burst 256 and first 1023, that's at most 261,904 cycles."
test "$(grep -c ' 1,023$' out)" = 1024

# Only the end of a whole burst tells this arbiter from an unlimited one.
expect_exit 1 "$PROGRAM" slow.py -n 3 --latency 16 --burst unlimited --first 2
expect_text out 'Shrunk to 273 cycles,'
expect_replay slow.py 273
