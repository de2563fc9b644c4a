#!/bin/sh
# Pauses the built program, $PROGRAM, for longer than a model may take, as Ctrl-Z would.
. "$(dirname "$0")/helpers.sh"

# Copies a model, and has it nap at the start of this method, the nth time that's called.
with_nap() {
  cat "$models/$1.py" - <<END

import sys, time
def napping(self, argument, method=Arbiter.$2):
    sys.calls = getattr(sys, "calls", 0) + 1
    if sys.calls == $3:
        print("napping", flush=True)
        for _ in range(100): time.sleep(0.01)
    return method(self, argument)
Arbiter.$2 = napping
END
}

# Takes an exit code, and the arguments of with_nap. Audits that model twice, and stops all of the
# second audit's processes during the nap. It has its own folder, since several run at once.
expect_no_change() {
  verdict=$1
  shift
  mkdir "$1-$2"
  cd "$1-$2"
  with_nap "$@" > naps.py
  expect_exit "$verdict" "$PROGRAM" naps.py
  mv out unpaused

  : > log
  setsid "$PROGRAM" naps.py > paused 2> log &
  audit=$!
  until grep -q napping log; do
    kill -0 "$audit"
    sleep 0.1
  done
  kill -STOP "-$audit"
  sleep 12
  kill -CONT "-$audit"

  expect_exit "$verdict" wait "$audit"
  diff unpaused paused
}

expect_no_change 0 round_robin step 5000 &
in_a_cycle=$!
expect_no_change 0 round_robin __init__ 3 &
at_a_start=$!
expect_no_change 1 fixed_priority step 4 &
while_shrinking=$!

failed=0
for check in $in_a_cycle $at_a_start $while_shrinking; do wait "$check" || failed=1; done
exit $failed
