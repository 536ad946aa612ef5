# pools

A Stet package that finds a few faulty items among many by testing them in groups, where a group
fails if any member is bad. It draws random overlapping pools, works out from your results which
items are cleared, certainly faulty or unresolved, and plans the next round. Five faults among a
thousand items take about 62 tests in about three rounds, with the limits below. It can also allow
for tests that are sometimes wrong, and put blank controls in each round.

## Using it
Add it to your program with `stet add PATH/TO/THIS/FOLDER lab/pools`.

```stet
import lab/pools { Limits, PoolResult, Screening }
import random

// Your own test goes here.
fn has_fault(pool: [Int]) -> Bool { pool.any(part => part % 200 == 7) }

fn main() {
  parts = List.filled_by(1000, number => number)
  limits = Limits { pools_per_item: 4, max_pool_size: 100 }
  screening = Screening<Int>.new(parts, expected_faults: 5, limits: limits)

  var rng = random.new(1), results = List<PoolResult<Int>>()
  var round = screening.first_round(edit rng)
  while not round.is_empty() {
    for pool in round {
      outcome: pools.Outcome = if has_fault(pool) { :failed } else { :passed }
      results.push(PoolResult { members: pool, outcome })
    }

    round = screening.interpret(results).next_round
  }

  Console.print("{screening.interpret(results).faulty}")  // [7, 207, 407, 607, 807]
}
```

An item can be an integer, a Text or any other value that can be a Map's key and holds no borrow. So
it can't be a float or a Str. If your program says `must not panic`, its type also can't
[contain itself](#items-that-contain-themselves). demo/main.stet is a longer example, which also
handles a contradiction.

| Call | What it does |
|-|-|
| `Screening.new(items, expected_faults, limits, allowances, blanks)` | Checks the setup. The allowances and the blanks are optional. It fails with `:duplicate_item`, with `:too_few_pools`, which says how many are needed, or with `:too_large` if the first round would have over 2^56 members or pools. |
| `first_round(edit rng)` | Draws the first pools. The same random numbers give the same pools. |
| `interpret(results)` | Takes all your results so far, and returns `cleared`, `faulty`, `unresolved`, `next_round`, `contradictions` and `overruled`. It fails with `:contradictions` if the results are beyond the allowances, or with `:unknown_item` if a result names something that isn't one of the items. |

| Limit | What it means |
|-|-|
| `pools_per_item` | How many pools each item enters in the first round. 3 or 4 suits most searches. A higher number spends more tests up front, to save rounds. If `max_pool_size` is far below items ÷ expected faults, 1 or 2 is cheaper. |
| `max_pool_size` | The most items in one pool. |
| `max_pools` | The most pools in one round, such as the wells of a plate. Blanks count toward it. It's optional. |

Each limit is a `Positive`, each allowance an `Allowance`, `blanks` a `Blanks`, and `expected_faults`
a `Size`. Check a number from outside with `Positive.of(n)`, `Allowance.of(n)`, `Blanks.of(n)` or
`Size.of(n)`, since one that's out of range would panic in your code.

- **The expected count only sizes the pools.** A wrong guess costs tests, and never changes a verdict.
- **Pooling only pays while faults are rare.** If you expect one item in 2 × `pools_per_item` to be
  faulty, such as one in 8 with the limits above, the first round alone has as many tests as there
  are items. Lower `pools_per_item`, or try each item by itself.
- **First-round pools can have the same members.** They do when each holds one item, or all of
  them. With `expected_faults: 0` and room for every item in a pool, they're all the same pool.
- **You keep the results.** Leave out a pool that was spilled, or add tests of your own.
- **A contradiction** gives the positions in your list of a `failed` pool, and of `passed` pools that
  cover all its members. With no allowances, any contradiction causes a refusal.
- **A refusal** lists every contradiction, and `is_cause` is true of those that caused it. Retest the
  causes' failed pools first, and the passes named with one only if it fails again. Then replace or
  remove the wrong results, and call `interpret` again. There are no verdicts until then. If a
  [blank](#blank-controls) failed, look at its whole round instead.
- **With no allowances, tests are taken at their word.** A wrong result that contradicts no other
  can't be noticed, and can give a wrong verdict. So can a fault that only shows when two items are
  together.

## Tests that are sometimes wrong
Say how often your tests may err, and the later rounds plan the retests. Each allowance is a whole
number from 0 up, and is 0 if you leave it out.

| Allowance | What it means |
|-|-|
| `false_passes` | The most passed pools that any one faulty item may be in. |
| `false_failures` | The most failed pools with no faulty member that any one item may be in. |

**The safe choice for `false_failures` is the number that you expect in the whole search.** Both
allowances count for each item, but with limits like the first example's, most first-round pools
share an item, so two false failures usually count against the same one. Give that example both
allowances 1, and fail two of its good first-round pools. Of the 276 pairs, 211 are refused and 4
blame a good item. With `false_failures: 2` they all come out right, for one or two more tests.

```stet
import lab/pools { Allowances, Limits, PoolResult, Screening }
import random

// This tester gets result 12 wrong.
fn fails_test(pool: [Int], position: Int) -> Bool {
  pool.any(part => part % 200 == 7) != (position == 12)
}

fn main() {
  parts = List.filled_by(1000, number => number)
  limits = Limits { pools_per_item: 4, max_pool_size: 100 }
  allowances = Allowances { false_passes: 1, false_failures: 1 }
  screening = Screening<Int>.new(parts, expected_faults: 5, limits: limits, allowances: allowances)

  var rng = random.new(1), results = List<PoolResult<Int>>()
  var round = screening.first_round(edit rng)
  while not round.is_empty() {
    for pool in round {
      outcome: pools.Outcome = if fails_test(pool, results.size) { :failed } else { :passed }
      results.push(PoolResult { members: pool, outcome })
    }

    round = screening.interpret(results).next_round
  }

  report = screening.interpret(results)
  Console.print("{report.faulty} {report.overruled}")  // [7, 207, 407, 607, 807] [12]
}
```

- **Verdicts take more evidence.** An item is cleared once it's in more passed pools than
  `false_passes`. It's faulty once it's the sole uncleared member of more failed pools than
  `false_failures`. Each result counts as a test of its own, so don't list one twice.
- **`contradictions`** lists the failed pools whose members have each been in a pool that passed.
  They needn't stop the search.
- **`overruled`** has the positions of the results that the verdicts show to be wrong, in rising
  order: each passed pool with a faulty member, and each failed pool whose members are all cleared.
  Use them to check on your equipment.
- **Results are refused** only if some item is in more failed pools whose members are all cleared
  than `false_failures`, or an empty pool failed. Those failed pools are the refusal's causes. Its
  message ends each of the other contradictions with "(within the allowances)".
- **Errors beyond the allowances can still go unnoticed.** If you allow one false pass and a faulty
  item passes twice, it's cleared, and there may be no contradiction to warn you. Retests don't help
  with a fault that your test misses every time.

The allowances don't change the first round, so their cost is all in the later ones. False passes
cost the most, since every good item has to pass once more for each. These are averages for the
search above, with every result right:

| `false_passes` | `false_failures` | Tests | Rounds |
|-|-|-|-|
| 0 | 0 | 62 | 3.1 |
| 0 | 1 | 63 | 3.1 |
| 1 | 0 | 93 | 5.5 |
| 1 | 1 | 95 | 5.5 |
| 1 | 2 | 96 | 5.5 |
| 1 | 5 | 99 | 6.2 |
| 1 | 10 | 120 | 10.8 |
| 2 | 2 | 133 | 7.6 |

A larger `false_failures` costs little at first, since a faulty item fails several times anyway.
Beyond that, each one adds a round, and a test for each fault. It also leaves fewer refusals to warn
you if there are more false passes than you allowed.

## Blank controls
A blank is a test with nothing in it, which fails only if something is contaminated. Ask for 0 to 100
of them, and each round ends with that many empty pools. If you leave `blanks` out, there are none.

```stet
import lab/pools { Limits, Screening }
import random

fn main() {
  limits = Limits { pools_per_item: 1, max_pool_size: 10 }
  screening = Screening<Int>.new([1, 2, 3, 4], expected_faults: 1, limits: limits, blanks: 2)

  var rng = random.new(1)
  Console.print("{screening.first_round(edit rng).map(pool => pool.size)}")  // [2, 2, 0, 0]
}
```

Test the blanks like any other pool, and hand back their results with the rest.

- **A blank that failed means that other results of its round may be false failures.** Look at them
  all, and don't just remove the blank's result. `interpret` refuses a failed blank, whatever the
  allowances, as a contradiction with no passes. But the refusal can't list a false failure that
  contradicts nothing, and if you keep one, a good item may be blamed.
- **A blank that passed** changes no verdict and no plan. Its result takes up a position like any
  other, and you may leave it out.
- **Blanks count toward `max_pools`.** A plate of 96 with 2 blanks has 94 pools for the items. If
  they need more in the first round, the setup fails with `:too_few_pools`, whose number includes the
  blanks. In a later round, some items wait.
- **Blanks alone don't make a round.** With no items the first round has no pools, and with nothing
  unresolved the next round has none.

## Items that contain themselves
A program that says `must not panic` can't be released if its items' type contains itself, as when a
plugin may be a bundle of plugins. Comparing or hashing one may run out of stack, which is so of any
such key in Stet. To keep that promise, search the items' positions in your list, or their names:

```stet
must not panic

import lab/pools { Limits, PoolResult, Screening }

type Plugin = single(Text) | bundle(List<Plugin>)

fn main() {
  plugins: List<Plugin> = [:single("spell"), :bundle([:single("git"), :single("diff")])]
  positions = List.filled_by(plugins.size, position => position)
  limits = Limits { pools_per_item: 1, max_pool_size: 10 }
  screening = Screening<Int>.new(positions, expected_faults: 1, limits: limits)

  report = screening.interpret([PoolResult { members: [1], outcome: :failed }])
  for position, plugin in plugins {
    if report.faulty.has(position) { Console.print("{position}: {plugin.name}") }  // 1: bundle
  }
}
```

Or keep the plugins as the items, and say `must only panic explicitly`, which allows running out of
stack.

## What's proved
`Screening.new`, `first_round` and `interpret` never panic, short of running out of memory or stack.
Nor does printing an error or a contradiction.

**The setup**
- A setup is refused only if it repeats an item, is too large, or can't fit in `max_pools` with its
  blanks. `:duplicate_item` gives both positions of the first repeat, and `:too_few_pools` gives your
  `max_pools` and the least that would be accepted.

**The rounds**
- No pool is overfilled, and no round has more than `max_pools` pools, counting its blanks.
- Every round that has any pools ends with exactly the blanks that you asked for, and has no other
  empty pool. No round has only blanks.
- In the first round, every item enters exactly the requested number of distinct pools, and those
  pools' sizes differ by at most one.
- Before its blanks, the first round has 2 × `expected_faults` × `pools_per_item` pools, or the
  nearest number that the limits allow with none empty.
- The next round has only unresolved items, each in one pool, and leaves none out unless it has
  reached `max_pools`. It's empty only when nothing is unresolved.
- After a pool fails, its members are next tested alone, or in pools at most half as large as its
  number of suspects. Those are its uncleared members, or all its members if one is declared faulty.

**The verdicts**
- An item is cleared exactly when it's in more passed pools than `false_passes`. It's declared faulty
  exactly when it's the sole uncleared member of more failed pools than `false_failures`. The rest
  are unresolved, and no item gets two verdicts.
- `overruled` has just the passed pools with a member that's declared faulty, and the failed pools
  whose members are all cleared, in rising order.
- If your tests stay within the allowances, as tests that never err do, the results are accepted. No
  item that's really faulty is cleared, no good one is blamed, and no true result is overruled. †
- If no blank fails, and the whole search has at most `false_passes` false passes and
  `false_failures` false failures, your tests are within the allowances. †
- Blanks that passed change no verdict, nor whether the results are refused. †

**Refusals and contradictions**
- If the results name something that isn't an item, you're given the position of the first such
  member, even if they also contradict each other.
- Results with a blank that failed are refused, since that's within no allowances.
- Results that no set of faults could give within the allowances are refused. †
- A `:contradictions` refusal and a report both list every contradiction once. Each names the latest
  pass for each member of its failed pool, and no other pass.
- A contradiction is marked as a cause exactly when its failed pool is empty, or has only cleared
  members, one of which is in more such failed pools than `false_failures`. A `:contradictions`
  refusal has at least one cause, and a report has none.
- Without their causes' failed results, refused results would be accepted, if they name only your
  items. †

**Whole searches**
- Following the rounds comes to an end, with any limits and from any results about your items.
  Whatever your tests say, it ends with nothing unresolved or with a refusal. †
- If your tests stay within the allowances, a search ends with exactly the faulty items found, the
  rest cleared, and exactly the wrong results overruled. †
- After the first round, an item is tested at most 1 + log₂ `max_pool_size` + `false_passes` +
  `false_failures` times. Without `max_pools`, there are at most that many more rounds. †

**Only when both allowances are 0**
- An item stays unresolved only if the results could be true both with it faulty and with it good. †
- Apart from the blanks, no pool in the next round has an outcome that the results so far already
  decide. †
- A report's `contradictions` and `overruled` are empty. †

### Where the proofs stop
- The rules marked † are proved for items that are Texts, in proved.stet. The rest are proved for
  Texts and Ints, in pools.stet. Other types share the same code, but aren't checked. If you claim
  something of a call, your program proves what it needs for your own type.
- The proofs assume that the standard library and `random` work.
- The rules for whole searches suppose that you test every pool of each round, and pass all your
  results to `interpret`. progress.stet has the reason why the rounds end.
- Nothing is proved about time or memory. The first round holds `pools_per_item` copies of every
  item, and `:too_large` doesn't mean that anything smaller fits in memory. Each `interpret` reads
  all the items and results, so a large search with a small `max_pools` does that many times.

## What's only tested
- How many tests and rounds a search typically takes. The proved limit is the worst case.
- That the first round is well mixed, and that the same random numbers give the same pools, with any
  allowances. So they do with any blanks, if `max_pools` has room for both.
- That a blank that passed doesn't change the next round.
- That later pools are as large as they may be, that the items that need the smallest pools come
  first, and that the last in that order wait. These are compared with a slow model.
- That a search still finds every fault if you leave pools out or add tests of your own. This is
  tried with no allowances or blanks.
- That true retests, in the order given above, mend a result in each refusal, so that the search
  goes on.
- That reordering results, or repeating or reordering their members, doesn't change the next round.
  With no allowances, nor does repeating a result.
- The errors' wording, and that contradictions and their passes are listed in the results' order.
- That `Screening.new`, `first_round` and `interpret` are the only calls that the package offers.
- That a program that imports the package can be released. This is tried with the examples above,
  with nine types of item, and under `must only panic explicitly` with one that contains itself.
- A search of a million items with 5,000 faults, which takes a few seconds, with both allowances 0
  or both 1, and with 100 blanks.
