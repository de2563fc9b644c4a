#!/bin/sh
# Runs the built program, $PROGRAM, on a model that hangs before any disagreement is found. It waits
# out the time limit and the exit, so it takes about 20 seconds.
. "$(dirname "$0")/helpers.sh"

cat > hangs.py <<'END'
class Arbiter:
    def __init__(self, requesters):
        self.pointer = 0

    def step(self, requests):
        while not requests[self.pointer]:
            self.pointer = (self.pointer + 1) % len(requests)
        return self.pointer
END
printf '1\n-\n' > idle
expect_exit 2 "$PROGRAM" hangs.py --script idle
expect_text err "didn't answer in time, in cycle 2 of the script idle, whose requests are: -"
