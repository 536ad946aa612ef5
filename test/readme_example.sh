#!/bin/sh
# Follows README.md as a new user would: adds the package to a program, releases the example there,
# and runs it.
set -eu

package=$PWD
work=$(mktemp -d)
trap 'rm -rf "$work"' EXIT

stet new "$work/app" tool empty
cd "$work/app"
stet add "$package" lab/pools
sed -n '/^```stet$/,/^```$/p' "$package/README.md" | sed '/^```/d' > src/main.stet
stet release
test "$(out/main)" = "[7, 207, 407, 607, 807]"
