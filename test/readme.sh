#!/bin/sh
# Checks that the first audit in README.md runs as it's shown, with $PROGRAM for tmp/main.
. "$(dirname "$0")/helpers.sh"
ln -s "$models" models

# Prints the rest of the indented block that starts with this line.
shown_below() {
  awk -v first="    $1" '
    is_inside && /^[^ ]/ { exit }
    is_inside { print substr($0, 5) }
    $0 == first { is_inside = 1 }
  ' "$project/README.md"
}

# Takes an exit code and the arguments of an example.
expect_as_shown() {
  verdict=$1
  shift
  expect_exit "$verdict" "$PROGRAM" "$@"
  { cat err out; echo; } > printed
  shown_below "\$ tmp/main $*" | diff - printed
}

{ echo 'class Arbiter:'; shown_below 'class Arbiter:'; } > shown.py
expect_exit 0 "$PROGRAM" shown.py

# This also shows that a seed still gives the same random runs.
expect_as_shown 0 models/round_robin.py -n 4

expect_as_shown 1 models/parks_when_idle.py
expect_replay models/parks_when_idle.py 3
