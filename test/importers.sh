#!/bin/sh
# A program's release checks this package's `must not panic` again, for that program's own items.
# So this releases one that searches items of many types, and that mustn't panic itself.
set -eu

package=$PWD
work=$(mktemp -d)
trap 'rm -rf "$work"' EXIT

stet new "$work/app" tool empty
cd "$work/app"
stet add "$package" lab/pools
cat > src/main.stet <<'STET'
must not panic

import lab/pools { Limits, PoolResult, Screening }
import random

data Part { lot: Text, number: Int }
type Plugin = built_in | installed(Text)
type Well = Int where 1 <= it <= 96
type Dose = Decimal(2)

fn finds<Item: Key + Copy + Owned>(fault: Item, good: Item) -> Bool {
  limits = Limits { pools_per_item: 2, max_pool_size: 2 }
  screening = Screening<Item>.new([fault, good], 0, limits)
  var rng = random.new(1), results = List<PoolResult<Item>>()
  var round = screening.first_round(edit rng)
  while not round.is_empty() {
    for pool in round {
      outcome: pools.Outcome = if pool.has(fault) { :failed } else { :passed }
      results.push(PoolResult { members: pool, outcome })
    }

    round = screening.interpret(results).next_round
  }

  report = screening.interpret(results)
  report.faulty == [fault] and report.cleared == [good]
}

fn main() -> u8 {
  found = [
    finds<Text>("a", "b"),
    finds<u8>(255, 0),
    finds<Well>(1, 96),
    finds<Dose>(1.5, 1.05),
    finds<Int?>(none, 0),
    finds<List<u8>>([], [0]),
    finds<(Char, Int)>(('A', 1), ('A', 2)),
    finds<Part>(Part { lot: "a", number: 1 }, Part { lot: "b", number: 1 }),
    finds<Plugin>(:installed(""), :built_in),
  ]

  if found.has(false) { 1 } else { 0 }
}
STET

stet release > release.txt 2>&1 || { cat release.txt; exit 1; }
out/main

# A proof that's left to the importer is searched for again with each item type, which is slow and
# may fail. So no guard may rest on a claim, and this program, which has none, should prove none.
(cd "$package" && stet check -v pools.stet) > check.txt 2>&1
if grep 'counted:' check.txt || grep -E 'Proved +[0-9]+ claim' release.txt; then exit 1; fi

# Comparing an item whose type contains itself may run out of stack. So a program with such items is
# released only if it allows that.
release_with_bundles() {
  cat > src/main.stet <<STET
$1

import lab/pools { Limits, PoolResult, Screening }

type Plugin = single(Text) | bundle(List<Plugin>)

fn main() -> u8 {
  bundle: Plugin = :bundle([:single("git"), :single("diff")])
  limits = Limits { pools_per_item: 1, max_pool_size: 10 }
  screening = Screening<Plugin>.new([:single("git"), bundle], 1, limits)
  report = screening.interpret([PoolResult { members: [bundle], outcome: :failed }])
  if report.faulty is [:bundle(_)] { 0 } else { 1 }
}
STET
  stet release > release.txt 2>&1
}

if release_with_bundles 'must not panic'; then exit 1; fi
grep 'deps/lab.pools' release.txt | grep 'may run out of stack'
release_with_bundles 'must only panic explicitly' || { cat release.txt; exit 1; }
out/main
