#!/bin/sh
# Follows README.md as a new user would: adds the package to a program, releases each example there,
# and runs it.
set -eu

package=$PWD
work=$(mktemp -d)
trap 'rm -rf "$work"' EXIT

stet new "$work/app" tool empty
cd "$work/app"
stet add "$package" lab/pools

# Takes the example's number, and what it should print, which its comment has to show.
check_example() {
  awk -v wanted="$1" '/^```/ { shown = ($0 == "```stet" && ++seen == wanted); next } shown' \
    "$package/README.md" > src/main.stet
  grep -F "// $2" src/main.stet
  stet release
  test "$(out/main)" = "$2"
}

check_example 1 "[7, 207, 407, 607, 807]"
check_example 2 "[7, 207, 407, 607, 807] [12]"
check_example 3 "[2, 2, 0, 0]"
check_example 4 "1: bundle"
