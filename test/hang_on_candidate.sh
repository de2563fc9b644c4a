#!/bin/sh
# Runs the built program, $PROGRAM, on a model that hangs during shrinking, but lets Python run
# another beside it. It waits out the time limit and the exit, so it takes about 20 seconds.
. "$(dirname "$0")/helpers.sh"

cat > waits.py <<'END'
class Arbiter:
    def __init__(self, requesters):
        pass

    def step(self, requests):
        while not any(requests):
            pass
        return requests.index(True)
END
expect_exit 1 "$PROGRAM" waits.py
expect_text out '# Shrunk to 2 cycles, and confirmed on a fresh model.'
expect_text out '# A shorter history may exist, since the model hung on a candidate.'
