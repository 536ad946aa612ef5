#!/bin/sh
# Checks the calls that a program that imports this package can reach.
set -eu

package=$PWD
work=$(mktemp -d)
trap 'rm -rf "$work"' EXIT

stet new "$work/app" tool empty
cd "$work/app"
stet add "$package" lab/pools

# Exporting a type exports its pub methods, whichever module they're in. `must not panic` covers
# them all, but leaves a `require` to the caller, so none may have one.
stet doc lab/pools -v > doc.txt
if grep -E '^[^/]* require ' doc.txt; then exit 1; fi

# And an importer should reach just the calls in README.md's table.
sed -n 's/^| pub [a-z ]*fn \([A-Za-z_.]*\).*/\1/p' doc.txt > reachable.txt
printf 'Screening.%s\n' new first_round interpret | diff - reachable.txt

# Builds a program that prints this expression, with pools_per_item read from its argument.
build() {
  cat > src/main.stet <<STET
import lab/pools { Limits }

fn main() {
  [argument] = Env.args() else { return }
  pools_per_item = pools.Positive.of(argument.to_int() else return) else return
  limits = Limits { pools_per_item, max_pool_size: 10 }
  Console.print("{$1}")
}
STET
  stet build src/main.stet --dev -o program
}

huge=$((1 << 55))

build 'pools.Screening<Int>.new([1, 2, 3, 4], 1, limits).items'
test "$(./program 1)" = "[1, 2, 3, 4]"
./program $huge 2>&1 | grep 'too large'

for call in 'limits.fewest_pools(4)' 'limits.first_pool_count(4, 1, 0)'; do
  if build "$call"; then ./program $huge; fi
done
