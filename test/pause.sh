#!/bin/sh
# Pauses the built program, $PROGRAM, for longer than a model may take, as Ctrl-Z would.
set -eu
models=$(dirname "$0")/../models

# Copies a model, and has it nap at the start of this method, the nth time that's called.
with_nap() {
  cat "$models/$1.py" - <<END

import sys, time
def napping(self, argument, method=Arbiter.$2):
    sys.calls = getattr(sys, "calls", 0) + 1
    if sys.calls == $3:
        print("napping", flush=True)
        for _ in range(100): time.sleep(0.01)
    return method(self, argument)
Arbiter.$2 = napping
END
}

# Audits that model twice, and stops all of the second audit's processes during the nap.
expect_no_change() {
  name=$1-$2
  with_nap "$@" > "$name.py"
  code=0
  "$PROGRAM" "$name.py" > "$name.expected" 2> /dev/null || code=$?

  : > "$name.log"
  setsid "$PROGRAM" "$name.py" > "$name.out" 2> "$name.log" &
  audit=$!
  until grep -q napping "$name.log"; do
    kill -0 "$audit"
    sleep 0.1
  done
  kill -STOP "-$audit"
  sleep 12
  kill -CONT "-$audit"

  paused_code=0
  wait "$audit" || paused_code=$?
  diff "$name.expected" "$name.out"
  test "$paused_code" = "$code"
}

expect_no_change round_robin step 5000 &
in_a_cycle=$!
expect_no_change round_robin __init__ 3 &
at_a_start=$!
expect_no_change fixed_priority step 4 &
while_shrinking=$!

failed=0
for check in $in_a_cycle $at_a_start $while_shrinking; do wait "$check" || failed=1; done
exit $failed
