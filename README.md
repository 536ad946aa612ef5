# pools

This Stet package finds a few faulty items among many, such as bad parts, water samples or plugins.
You test the items in groups, called pools, and a pool fails if any of its members is faulty. The
package chooses the pools, works out from your results which items are cleared and which are faulty,
and plans more tests for the rest. In the search below, five faults among a thousand items take
about 62 tests in about three rounds.

## Running a search
Add the package to your program with `stet add PATH/TO/THIS/FOLDER lab/pools`. Set up a `Screening`,
draw its first round and test each pool. Then give it all your results so far, and test the round
that it plans next. The search is over when that round is empty.

```stet
import lab/pools { Limits, PoolResult, Screening }
import random

// Your own test goes here.
fn has_fault(pool: [Int]) -> Bool { pool.any(part => part % 200 == 7) }

fn main() {
  parts = List.filled_by(1000, number => number)
  limits = Limits { pools_per_item: 4, max_pool_size: 100 }
  screening = Screening<Int>.new(parts, expected_faults: 5, limits: limits)

  var rng = random.new(1), results = List<PoolResult<Int>>()
  var round = screening.first_round(edit rng)
  while not round.is_empty() {
    for pool in round {
      outcome: pools.Outcome = if has_fault(pool) { :failed } else { :passed }
      results.push(PoolResult { members: pool, outcome })
    }

    round = screening.interpret(results).next_round
  }

  Console.print("{screening.interpret(results).faulty}")  // [7, 207, 407, 607, 807]
}
```

demo/main.stet is a longer example, which also handles a refusal. The package has three calls:

| Call | What it does |
|-|-|
| `Screening.new(items, expected_faults, limits, allowances, blanks)` | It checks your [setup](#choosing-a-setup). The last two arguments are optional. |
| `first_round(edit rng)` | It draws random pools that overlap. The same random numbers give the same pools. |
| `interpret(results)` | It returns a [report](#reading-a-report) on your results, or [refuses them](#when-results-are-refused). |

You keep the results, in any order. So you can leave out a pool that was spilled, or add tests of
your own. Each result counts as a test of its own, so don't list one twice.

## Choosing a setup
| Argument or limit | Type | What it means |
|-|-|-|
| `items` | A list | These are the things to search, such as numbers or names. [Most types will do](#what-can-be-an-item). |
| `expected_faults` | `Size` | This is your guess, from 0 up, and it only sizes the pools. A wrong guess costs tests, and never changes a verdict. |
| `limits.pools_per_item` | `Positive` | Each item enters this many pools in the first round. |
| `limits.max_pool_size` | `Positive` | No pool has more items than this. |
| `limits.max_pools` | `Positive`, optional | No round has more pools than this, which might be the wells of a plate. If a later round is full, some items wait for the next. |
| `allowances` | Two of `Allowance` | These say [how often your tests may be wrong](#tests-that-are-sometimes-wrong). Each is a whole number from 0 up, and is 0 if you leave it out. |
| `blanks` | `Blanks` | Each round ends with this many [blank controls](#blank-controls). It's from 0 to 100, and is 0 if you leave it out. |

Check a number from outside with `Size.of(n)`, `Positive.of(n)`, `Allowance.of(n)` or
`Blanks.of(n)`, since one that's out of range would panic in your code.

- **A `pools_per_item` of 3 or 4 suits most searches.** A higher number spends more tests up front,
  to save rounds. If `max_pool_size` is far below items ÷ expected faults, 1 or 2 is cheaper.
- **Pooling only pays while faults are rare.** The first round aims for half a fault in each pool.
  So it has 2 × `expected_faults` × `pools_per_item` pools before its blanks, or the nearest number
  that the limits allow with none empty. If you expect one item in 2 × `pools_per_item` to be
  faulty, such as one in 8 in the example, that's as many tests as there are items. Lower
  `pools_per_item`, or try each item by itself.
- **First-round pools can have the same members.** They do when each holds one item, or all of
  them. With `expected_faults: 0` and room for every item in a pool, they're all the same pool.

`Screening.new` can fail in three ways:

| Failure | What it means |
|-|-|
| `:duplicate_item` | An item is listed twice. You're given both positions of the first repeat. |
| `:too_few_pools` | The first round and its blanks can't fit in `max_pools`. You're given the least that would be accepted, and your `max_pools`. |
| `:too_large` | The first round would have over 2^56 members or pools. A smaller one may still not fit in memory. |

## Reading a report
The rules below use your two allowances, `false_passes` and `false_failures`. If you gave none, one
pass clears an item, and one failure can show that it's faulty. A position counts from 0, in your
list of results.

| Field | What it holds |
|-|-|
| `cleared` | An item is cleared when it's in more passed pools than `false_passes`. |
| `faulty` | An item is faulty when it's the sole uncleared member of more failed pools than `false_failures`. |
| `unresolved` | Every other item is unresolved. |
| `next_round` | These are the pools to test next. They include any retests that the allowances call for, which are pooled too. |
| `contradictions` | A contradiction is a failed pool whose members have each been in a pool that passed. It gives the position of the pool that `failed`, and those of the latest that `passed` with each member. The ones in a report are within the allowances, so the search can go on. |
| `overruled` | These are the positions of the results that the verdicts show to be wrong, in rising order: each passed pool with a faulty member, and each failed pool whose members are all cleared. Use them to check on your equipment. |

## When results are refused
`interpret` fails in two ways, and there are no verdicts until you put the results right.

**`:unknown_item`** means that a result names something that isn't one of the items. It gives the
position of the first such result and of that member, and it comes before any contradiction.

**`:contradictions`** means that your tests have erred more than you allowed. It lists every
contradiction, and `is_cause` is true of those that caused the refusal. Its message ends each of the
others with "(within the allowances)". A failed pool is a cause if it's empty. It's also one if its
members are all cleared, and one of them is in more such failed pools than `false_failures`. So with
no allowances, every contradiction is a cause. To go on:

1. If a blank failed, check every result of its round, and don't just remove the blank's. Any of the
   round's failures may be false. The refusal can't list one that contradicts nothing, and if you
   keep it, a good item may be blamed.
2. Retest each other cause's failed pool. Only if it fails again, retest the passes that it names.
3. Replace or remove the wrong results, since just adding the retests won't do. Then call
   `interpret` again. A contradiction names only the latest passes, so removing one may bring up
   another.

## Tests that are sometimes wrong
With no allowances, tests are taken at their word. A wrong result that contradicts no other can't be
noticed, and can give a wrong verdict. So can a fault that only shows when two items are together.
If your tests may err, say how often:

| Allowance | What it means |
|-|-|
| `false_passes` | No faulty item is in more passed pools than this. |
| `false_failures` | No item is in more failed pools with no faulty member than this. |

```stet
import lab/pools { Allowances, Limits, PoolResult, Screening }
import random

// This tester gets result 12 wrong.
fn fails_test(pool: [Int], position: Int) -> Bool {
  pool.any(part => part % 200 == 7) != (position == 12)
}

fn main() {
  parts = List.filled_by(1000, number => number)
  limits = Limits { pools_per_item: 4, max_pool_size: 100 }
  allowances = Allowances { false_passes: 1, false_failures: 1 }
  screening = Screening<Int>.new(parts, expected_faults: 5, limits: limits, allowances: allowances)

  var rng = random.new(1), results = List<PoolResult<Int>>()
  var round = screening.first_round(edit rng)
  while not round.is_empty() {
    for pool in round {
      outcome: pools.Outcome = if fails_test(pool, results.size) { :failed } else { :passed }
      results.push(PoolResult { members: pool, outcome })
    }

    round = screening.interpret(results).next_round
  }

  report = screening.interpret(results)
  Console.print("{report.faulty} {report.overruled}")  // [7, 207, 407, 607, 807] [12]
}
```

**The safe choice for `false_failures` is the number that you expect in the whole search.** Both
allowances count for each item, but with limits like these, most first-round pools share an item, so
two false failures usually count against the same one. Suppose that the only errors in this example
are failures of two good first-round pools. Of the 276 pairs, 211 are refused and 4 blame a good
item. With `false_failures: 2` they all come out right, for one or two more tests.

**Errors beyond the allowances can still go unnoticed.** If you allow one false pass and a faulty
item passes twice, it's cleared, and there may be no contradiction to warn you. Retests don't help
with a fault that your test misses every time.

**The allowances cost tests in the later rounds,** and don't change the first. False passes cost the
most, since every good item has to pass once more for each. These are averages for the search above,
with every result right:

| `false_passes` | `false_failures` | Tests | Rounds |
|-|-|-|-|
| 0 | 0 | 62 | 3.1 |
| 0 | 1 | 63 | 3.1 |
| 1 | 0 | 93 | 5.5 |
| 1 | 1 | 95 | 5.5 |
| 1 | 2 | 96 | 5.5 |
| 1 | 5 | 99 | 6.2 |
| 1 | 10 | 120 | 10.8 |
| 2 | 2 | 133 | 7.6 |

A larger `false_failures` costs little at first, since a faulty item fails several times anyway.
Beyond that, each one adds a round, and a test for each fault. It also leaves fewer refusals to warn
you if there are more false passes than you allowed.

## Blank controls
A blank is a pool with nothing in it, which fails only if something is contaminated. Test the blanks
like any other pool, and hand back their results with the rest.

```stet
import lab/pools { Limits, Screening }
import random

fn main() {
  limits = Limits { pools_per_item: 1, max_pool_size: 10 }
  screening = Screening<Int>.new([1, 2, 3, 4], expected_faults: 1, limits: limits, blanks: 2)

  var rng = random.new(1)
  Console.print("{screening.first_round(edit rng).map(pool => pool.size)}")  // [2, 2, 0, 0]
}
```

- **A blank that failed** is [refused](#when-results-are-refused) whatever the allowances, as a
  contradiction with no passes.
- **A blank that passed** changes no verdict and no plan. Its result takes up a position like any
  other, and you may leave it out.
- **Blanks count toward `max_pools`.** A plate of 96 with 2 blanks has 94 pools for the items.
- **Blanks alone don't make a round.** With no items the first round has no pools, and with nothing
  unresolved the next round has none.

## What can be an item
An item can be an integer, a Text or any other value that can be a Map's key and holds no borrow. So
it can't be a float or a Str.

A program that says `must not panic` can't be released if its items' type contains itself, as when a
plugin may be a bundle of plugins. Comparing or hashing one may run out of stack, which is so of any
such key in Stet. To keep that promise, search the items' positions in your list, or their names:

```stet
must not panic

import lab/pools { Limits, PoolResult, Screening }

type Plugin = single(Text) | bundle(List<Plugin>)

fn main() {
  plugins: List<Plugin> = [:single("spell"), :bundle([:single("git"), :single("diff")])]
  positions = List.filled_by(plugins.size, position => position)
  limits = Limits { pools_per_item: 1, max_pool_size: 10 }
  screening = Screening<Int>.new(positions, expected_faults: 1, limits: limits)

  report = screening.interpret([PoolResult { members: [1], outcome: :failed }])
  for position, plugin in plugins {
    if report.faulty.has(position) { Console.print("{position}: {plugin.name}") }  // 1: bundle
  }
}
```

Or keep the plugins as the items, and say `must only panic explicitly`, which allows running out of
stack.

## What's proved
The three calls never panic, short of running out of memory or stack. Nor does printing an error or
a contradiction.

**The rules above**
- A setup is refused in just the three cases that are listed, with the positions and numbers that
  are described there. The first round has the stated number of pools.
- A report's `cleared`, `faulty`, `unresolved` and `overruled` are exactly as its table says, and no
  item gets two verdicts.
- A report and a `:contradictions` refusal both list every contradiction once, with just the latest
  pass for each member.
- Results are refused exactly when they name an unknown item or have a cause, and `:unknown_item`
  names the first. `is_cause` follows its rule exactly, so a `:contradictions` refusal has at least
  one cause, and a report has none.

**The rounds**
- No pool is overfilled, and no round has more than `max_pools` pools, counting its blanks.
- Every round that has any pools ends with exactly the blanks that you asked for, and has no other
  empty pool. No round has only blanks.
- In the first round, every item enters exactly the requested number of distinct pools, and those
  pools' sizes differ by at most one.
- The next round has only unresolved items, each in one pool, and leaves none out unless it has
  reached `max_pools`. It's empty only when nothing is unresolved.
- After a pool fails, its members are next tested alone, or in pools at most half as large as its
  number of suspects. Those are its uncleared members, or all its members if one is declared faulty.

**The verdicts can be trusted**
- If your tests stay within the allowances, as tests that never err do, the results are accepted. No
  item that's really faulty is cleared, no good one is blamed, and no true result is overruled. †
- If no blank fails, and the whole search has at most `false_passes` false passes and
  `false_failures` false failures, your tests are within the allowances. †
- Results that no set of faults could give within the allowances are refused. †
- Without their causes' failed results, refused results would be accepted, if they name only your
  items. †
- Blanks that passed change no verdict, nor whether the results are refused. †

**Whole searches**
- Following the rounds comes to an end, with any limits and from any results about your items.
  Whatever your tests say, it ends with nothing unresolved or with a refusal. †
- If your tests stay within the allowances, a search ends with exactly the faulty items found, the
  rest cleared, and exactly the wrong results overruled. †
- After the first round, an item is tested at most 1 + log₂ `max_pool_size` + `false_passes` +
  `false_failures` times. Without `max_pools`, there are at most that many more rounds. †

**Only when both allowances are 0**
- An item stays unresolved only if the results could be true both with it faulty and with it good. †
- Apart from the blanks, no pool in the next round has an outcome that the results so far already
  decide. †
- A report's `contradictions` and `overruled` are empty. †

### Where the proofs stop
- The rules marked † are proved for items that are Texts, in proved.stet, proved_search.stet and
  truth.stet. The rest are proved for Texts and Ints, in pools.stet. Other types share the same
  code, but aren't checked. If you claim something of a call, your program proves what it needs for
  your own type.
- The proofs assume that the standard library and `random` work.
- The rules for whole searches suppose that you test every pool of each round, and pass all your
  results to `interpret`.
- Nothing is proved about time or memory. The first round holds `pools_per_item` copies of every
  item. Each `interpret` reads all the items and results, so a large search with a small `max_pools`
  does that many times.

## What's only tested
Tests check each of these, but no proof covers them.

- Searches typically take about as many tests and rounds as this page says, though only some of the
  table's figures are tested. The proved limit is the worst case.
- The first round is well mixed, and the same random numbers give the same pools, with any
  allowances. So they do with any blanks, if `max_pools` has room for both.
- A blank that passed doesn't change the next round.
- Later pools are as large as they may be, the items that need the smallest pools come first, and
  the last in that order wait. These are compared with a slow model.
- A search still finds every fault if you leave pools out or add tests of your own. This is tried
  with no allowances or blanks.
- True retests, in the order given above, mend a result in each refusal, so that the search goes on.
- Reordering results, or repeating or reordering their members, doesn't change the next round. With
  no allowances, nor does repeating a result.
- The errors are worded as described, and contradictions and their passes are listed in the results'
  order.
- The package offers no calls but those three.
- A program that imports the package can be released. This is tried with the examples above, with
  nine types of item, and under `must only panic explicitly` with one that contains itself.
- A search of a million items finds its 5,000 faults, with both allowances 0 or both 1, and with 100
  blanks. It takes a few seconds.
