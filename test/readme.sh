#!/bin/sh
# Runs README.md's examples in order, from an empty folder, and compares what they print with what
# it shows.
set -eu

readme="$(dirname "$0")/../README.md"

# Prints the lines of the fenced blocks of one kind.
blocks() {
  awk -v opening="\`\`\`$1" '/^```/ { inside = ($0 == opening); next } inside' "$readme"
}

piles() { "$PROGRAM" "$@"; }

blocks sh > examples
blocks text > shown
[ -s examples ]
. ./examples > printed 2>&1
diff shown printed
