// Compares the verdicts with a model that shares no rule with the code. It tries every set of
// faults, and keeps the ones that would have given the results.

import pools { Contradiction, ResultsError }
import ./helpers { failed, numbers, passed, screening_of }

const item_count = 5

// A set of items, with one bit for each.
type Mask = Int where 0 <= it < 32

fn has(mask: Int, item: Int) -> Bool { ((mask >> item) & 1) == 1 }
fn items_in(mask: Int) -> List<Int> { numbers(item_count).filter(item => has(mask, item)) }

// Goes back through the passes, and names each one that clears a member that no later one did.
fn contradictions_in(tests: [(Mask, Bool)]) -> List<Contradiction> {
  var found = List<Contradiction>()
  for at, (pool, has_failed) in tests {
    var uncleared: Int = pool, passes = List<Size>()
    for other_at, (other, other_has_failed) in reverse tests {
      if not other_has_failed and (uncleared & other) != 0 {
        passes.insert(0, other_at)
        uncleared &= ~other
      }
    }

    if has_failed and uncleared == 0 { found.push(Contradiction { failed: at, passed: passes }) }
  }

  found
}

fn compare_with_model(tests: [(Mask, Bool)]) {
  possible = numbers(32).filter(faults => {
    tests.all(((pool, has_failed)) => has_failed == ((pool & faults) != 0))
  })

  results = tests.map(((pool, has_failed)) => {
    if has_failed { failed(items_in(pool)) } else { passed(items_in(pool)) }
  })

  screening = screening_of(item_count)
  if possible.is_empty() {
    expect screening.interpret(results) fails ResultsError.contradictions(contradictions_in(tests))
    return
  }

  var cleared = List<Int>(), faulty = List<Int>(), unresolved = List<Int>()
  for item in 0..item_count {
    blamed = possible.count(faults => has(faults, item))
    if blamed == 0 {
      cleared.push(item)
    } else if blamed == possible.size {
      faulty.push(item)
    } else {
      unresolved.push(item)
    }
  }

  report = screening.interpret(results)
  expect (report.cleared, report.faulty, report.unresolved) == (cleared, faulty, unresolved)
}

test "the verdicts on any results are exactly what's certain" (tests: List<(Mask, Bool)>) {
  compare_with_model(tests)
}

// Most results that are drawn at random contradict each other, so these come from real faults.
test "the verdicts on true results are exactly what's certain" (faults: Mask, pools: List<Mask>) {
  compare_with_model(pools.map(pool => (pool, (pool & faults) != 0)))
}
