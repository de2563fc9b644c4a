#!/bin/sh
# Runs the built program, $PROGRAM, on faults that it finds late, and shrinks at the default effort.
. "$(dirname "$0")/helpers.sh"

# Takes a latency and a flaw. Prints a model that's right for that latency and bursts of 256, but
# runs the flaw before it returns.
model_with() {
  cat <<END
class Arbiter:
    def __init__(self, requesters):
        self.pointer, self.owner, self.left = 0, None, 0
        self.idle, self.pipeline = 0, [None] * $1

    def step(self, requests):
        n = len(requests)
        if self.owner is None or not requests[self.owner] or self.left == 0:
            ring = [(self.pointer + k) % n for k in range(n)]
            chosen = next((r for r in ring if requests[r]), None)
            self.owner, self.left = chosen, 256
        if self.owner is not None:
            self.pointer, self.left = (self.owner + 1) % n, self.left - 1
        self.idle = 0 if any(requests) else self.idle + 1
        self.pipeline.append(self.owner)
        grant = self.pipeline.pop(0)
        $2
        return grant
END
}

model_with 0 'if self.idle == 8: self.pointer = 0' > parks.py
expect_report parks.py -n 8 --burst 256 <<'END'
# FAIL: the rule grants 1, but the model grants 0 out of turn.
# Found in cycle 1,026 of the built-in script "long idle".
# Shrunk to 10 cycles, and confirmed on a fresh model.
# A shorter history may exist, since trying them all would take more than --effort allows.
# It would have more than 2 cycles.
requesters 8
latency 0
burst 256
first 0
0     # cycle 1: both grant 0
- x8  # cycles 2 to 9: both grant no one
0 1   # cycle 10: the rule grants 1, but the model grants 0 out of turn
END

model_with 1 'if grant is not None and not requests[grant]: grant = None' > gated.py

# Takes the width, its last requester, and the cycle in which that one's grant is dropped.
expect_two_cycles() {
  expect_report gated.py -n "$1" --latency 1 --burst 256 <<END
# FAIL: the rule grants $2, but the model grants no one.
# Found in cycle $3 of the built-in script "all hold".
# Shrunk to 2 cycles, and confirmed on a fresh model.
# No shorter history shows it.
requesters $1
latency 1
burst 256
first 0
$2  # cycle 1: both grant no one
-   # cycle 2: the rule grants $2, but the model grants no one
END
}
expect_two_cycles 16 15 8,193
expect_two_cycles 32 31 16,385
