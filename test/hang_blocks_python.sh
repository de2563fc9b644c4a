#!/bin/sh
# Runs the built program, $PROGRAM, on a model whose hang keeps Python from running anything else.
# It waits out several time limits, so it takes about 40 seconds.
. "$(dirname "$0")/helpers.sh"

# It's unfair on a busy bus. On an idle one, which only the shrinker gets to, it loops inside C.
cat > stuck.py <<'END'
from itertools import compress, cycle

class Arbiter:
    def __init__(self, requesters):
        self.lines = range(requesters)

    def step(self, requests):
        return next(compress(cycle(self.lines), cycle(requests)))
END
expect_exit 1 "$PROGRAM" stuck.py
expect_text out '# FAIL: the rule grants 1, but the model grants 0 out of turn.'
expect_text out '# Shrunk to 2 cycles, but a hang kept it from being confirmed.'
