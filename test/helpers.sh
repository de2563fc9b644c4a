# What the scripts share. Each starts in an empty folder, with the built program in $PROGRAM.
set -eu
project=$(cd "$(dirname "$0")/.." && pwd)
models=$project/models

# Runs a command, saves what it prints in the files out and err, and checks its exit code.
expect_exit() {
  expected_code=$1
  shift
  code=0
  "$@" < /dev/null > out 2> err || code=$?
  if [ "$code" != "$expected_code" ]; then
    echo "$*: expected exit code $expected_code, but got $code: $(cat err)"
    exit 1
  fi
}

expect_text() {
  grep -qF -- "$2" "$1" || { echo "expected '$2' in $1, but got: $(cat "$1")"; exit 1; }
}

# Audits a faulty model with these arguments, and compares the report with standard input.
expect_report() {
  expect_exit 1 "$PROGRAM" "$@"
  diff - out
}

# Takes a model and the length of the report that's in out. Given just that report, a new process
# has to show the same disagreement, in its last cycle.
expect_replay() {
  mv out found
  expect_exit 1 "$PROGRAM" "$1" --script found
  test "$(head -n 1 out)" = "$(head -n 1 found)"
  expect_text out "Found in cycle $2 of the script found."
}
