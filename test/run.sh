#!/bin/sh
# Tests the output and exit codes of the built program, $PROGRAM.
. "$(dirname "$0")/helpers.sh"

cat > idle.py <<'END'
class Arbiter:
    def __init__(self, requesters):
        print("a model's own output")

    def step(self, requests):
        return None
END
echo 1 > one
expect_exit 1 "$PROGRAM" idle.py --script one
expect_text out '# FAIL: the rule grants 1, but the model grants no one.'

# What a model prints stays out of the report, so that the report still replays.
expect_text err "a model's own output"
mv out found
expect_exit 1 "$PROGRAM" idle.py --script found

# This one drops its grant in cycle 6, and kills its process when it's started again.
cat > dies.py <<'END'
import os, sys

class Arbiter:
    def __init__(self, requesters):
        if hasattr(sys, "has_started"):
            os._exit(0)
        sys.has_started, self.cycle = True, 0

    def step(self, requests):
        self.cycle += 1
        print("chatter\n" * 2000, end="and half a line", flush=True)
        return None if self.cycle == 6 else (self.cycle - 1) % 4
END
expect_exit 101 "$PROGRAM" dies.py
grep -qxF '# The model disagrees in cycle 6 of the built-in script "all hold". Shrinking now; --effort 0 skips that.' err

expect_exit 0 "$PROGRAM" --help
expect_text out usage
