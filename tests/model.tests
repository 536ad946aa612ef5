// Compares reports and refusals with a slow model that shares no code with the package.
//
// The model tries every set of faults, and keeps the ones that could have given the results. That
// decides whether they're refused and which items are cleared, and with no allowances which are
// faulty, without using any of the package's rules. For the rest it restates README.md's rules:
// those for contradictions, causes, overruled results, and faulty items when there are allowances.

import pools { Allowances, Contradiction, PoolResult, ResultsError, Screening }
import random
import ./helpers { failed, numbers, passed, roomy, screening_of }

const item_count = 5

// A set of items, with one bit for each.
type Mask = Int where 0 <= it < 32

fn has(mask: Int, item: Int) -> Bool { ((mask >> item) & 1) == 1 }
fn items_in(mask: Int) -> List<Int> { numbers(item_count).filter(item => has(mask, item)) }

// Whether a failed pool is a cause, in README.md's words.
fn is_cause(pool: Mask, tests: [(Mask, Bool)], allowances: Allowances) -> Bool {
  cleared = numbers(item_count).filter(item => {
    tests.count(((other, has_failed)) => not has_failed and has(other, item))
      > allowances.false_passes
  })

  false_failures = tests.filter(((other, has_failed)) => {
    has_failed and items_in(other).all(item => cleared.has(item))
  })

  is_too_many = items_in(pool).any(item => {
    false_failures.count(((other, _)) => has(other, item)) > allowances.false_failures
  })

  pool == 0 or (false_failures.has((pool, true)) and is_too_many)
}

// Goes back through the passes, and names each one that has a member that no later one had.
fn contradictions_in(tests: [(Mask, Bool)], allowances: Allowances) -> List<Contradiction> {
  var found = List<Contradiction>()
  for at, (pool, has_failed) in tests {
    var uncovered: Int = pool, passes = List<Size>()
    for other_at, (other, other_has_failed) in reverse tests {
      if not other_has_failed and (uncovered & other) != 0 {
        passes.insert(0, other_at)
        uncovered &= ~other
      }
    }

    if has_failed and uncovered == 0 {
      found.push(Contradiction {
        failed: at,
        passed: passes,
        is_cause: is_cause(pool, tests, allowances),
      })
    }
  }

  found
}

fn results_of(tests: [(Mask, Bool)]) -> List<PoolResult<Int>> {
  tests.map(((pool, has_failed)) => {
    if has_failed { failed(items_in(pool)) } else { passed(items_in(pool)) }
  })
}

fn compare_with_model(tests: [(Mask, Bool)]) {
  possible = numbers(32).filter(faults => {
    tests.all(((pool, has_failed)) => has_failed == ((pool & faults) != 0))
  })

  results = results_of(tests)
  screening = screening_of(numbers(item_count))
  if possible.is_empty() {
    found = contradictions_in(tests, Allowances {})
    expect screening.interpret(results) fails ResultsError.contradictions(found)
    return
  }

  var cleared = List<Int>(), faulty = List<Int>(), unresolved = List<Int>()
  for item in 0..item_count {
    blamed = possible.count(faults => has(faults, item))
    if blamed == 0 {
      cleared.push(item)
    } else if blamed == possible.size {
      faulty.push(item)
    } else {
      unresolved.push(item)
    }
  }

  report = screening.interpret(results)
  expect (report.cleared, report.faulty, report.unresolved) == (cleared, faulty, unresolved)
  expect report.contradictions.is_empty() and report.overruled.is_empty()
}

test "the verdicts on any results are exactly what's certain" (tests: List<(Mask, Bool)>) {
  compare_with_model(tests)
}

// Most results that are drawn at random contradict each other, so these come from real faults.
test "the verdicts on true results are exactly what's certain" (faults: Mask, pools: List<Mask>) {
  compare_with_model(pools.map(pool => (pool, (pool & faults) != 0)))
}

// Whether these faults could give the results, with no more errors than are allowed.
fn could_give(faults: Int, tests: [(Mask, Bool)], allowances: Allowances) -> Bool {
  not tests.has((0, true)) and numbers(item_count).all(item => {
    errors = tests.count(((pool, has_failed)) => {
      has(pool, item)
        and if has(faults, item) { not has_failed } else { has_failed and (pool & faults) == 0 }
    })

    errors <= if has(faults, item) { allowances.false_passes } else { allowances.false_failures }
  })
}

// Returns false if the results are refused.
fn compare_allowing(allowances: Allowances, tests: [(Mask, Bool)]) -> Bool {
  possible = numbers(32).filter(faults => could_give(faults, tests, allowances))
  screening = Screening<Int>.new(numbers(item_count), 1, roomy, allowances)
  results = results_of(tests)
  found = contradictions_in(tests, allowances)
  expect found.any(each_one => each_one.is_cause) == possible.is_empty()
  if possible.is_empty() {
    expect screening.interpret(results) fails ResultsError.contradictions(found)
    return false
  }

  // An item is cleared if it's in no possible set of faults.
  report = screening.interpret(results)
  cleared = screening.items.filter(item => not possible.any(faults => has(faults, item)))
  uncleared = possible.max() else panic("there's a possible set")

  // A faulty item is in them all. So may an unresolved one be, if a failure can't be false because
  // another member has used up its allowance. So this counts the failures as README.md does.
  faulty = screening.items.filter(item => {
    tests.count(((pool, has_failed)) => has_failed and (pool & uncleared) == 1 << item)
      > allowances.false_failures
  })

  expect faulty.all(item => possible.all(faults => has(faults, item)))
  expect report.cleared == cleared and report.faulty == faulty
  expect report.unresolved
    == screening.items.filter(item => not cleared.has(item) and not faulty.has(item))
  expect report.contradictions == found

  overruled = numbers(tests.size).filter(at => {
    members = results[at].members
    if tests[at].1 {
      members.all(item => cleared.has(item))
    } else {
      members.any(item => faulty.has(item))
    }
  })

  expect report.overruled.map(at => Int(at)) == overruled
  true
}

test "with allowances, the report is the model's, and every verdict is certain" (seed: u32) {
  var rng = random.new(seed)
  for _ in 0..10 {
    allowances = Allowances { false_passes: rng.below(3), false_failures: rng.below(3) }
    faults = rng.below(32) & rng.below(32)

    // Results are added until they're refused, and a fifth of them are wrong.
    var tests = List<(Mask, Bool)>()
    while tests.size < 20 and compare_allowing(allowances, tests) {
      pool: Mask = rng.below(32) & rng.below(32)
      tests.push((pool, ((pool & faults) != 0) != rng.chance(0.2)))
    }
  }
}

// The test above stops at the first refusal, so this one has results that are further beyond it.
test "with allowances, any results get the model's report, or its refusal and causes" (seed: u32) {
  var rng = random.new(seed)
  allowances = Allowances { false_passes: rng.below(3), false_failures: rng.below(3) }
  var tests = List<(Mask, Bool)>()
  for _ in 0..rng.below(30) { tests.push((rng.below(32) & rng.below(32), rng.chance(0.5))) }
  _ = compare_allowing(allowances, tests)
}
