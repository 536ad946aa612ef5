// Whole searches that depart from the plan in the ways that README.md allows. The claims about
// whole searches don't cover these.

import pools { PoolResult }
import random
import ./generated { any_screening }
import ./helpers { failed, passed, true_result }

const item_count = 40

test "a search with spilled pools and extra tests still finds every fault" (seed: u32) {
  var rng = random.new(seed)
  screening = any_screening(edit rng, item_count)
  faults = rng.sample(screening.items, rng.below(10)).sorted()
  var results = List<PoolResult<Int>>(), round = screening.first_round(edit rng)
  var later_tests = Map<Int, Int>()
  while not round.is_empty() {
    for pool in round {
      if rng.chance(0.5) { results.push(true_result(pool, faults)) }
    }

    results.push(true_result(rng.sample(screening.items, rng.below(item_count)), faults))
    round = screening.interpret(results).next_round

    // One planned pool is always tested, so this limit also shows that the search ends.
    if rng.choice(round) is some(pool) {
      results.push(true_result(pool, faults))
      for item in pool { later_tests.increment(item) }
      expect later_tests.all((_, count) => 1 << (count - 1) <= screening.limits.max_pool_size)
    }
  }

  report = screening.interpret(results)
  expect report.faulty == faults
  expect report.cleared == screening.items.filter(item => not faults.has(item))
}

test "testing a contradiction's pools again mends a result, and the search goes on" (seed: u32) {
  var rng = random.new(seed)
  screening = any_screening(edit rng, item_count)
  faults = rng.sample(screening.items, rng.below(10)).sorted()

  // These two can't both be right, so every run has a contradiction to mend.
  var results: List<PoolResult<Int>> = [passed([0]), failed([0])]
  var round = screening.first_round(edit rng)
  loop {
    for pool in take round {
      result = true_result(pool, faults)
      wrong = if result.outcome is :passed { failed(pool) } else { passed(pool) }
      results.push(if rng.chance(0.1) { wrong } else { result })
    }

    round = []
    report = screening.interpret(results) catch :contradictions(found) {
      for each_one in found {
        named = each_one.passed + [each_one.failed]
        expect named.any(at => results[at] != true_result(results[at].members, faults))
      }

      for at in found.flat_map(each_one => each_one.passed + [each_one.failed]) {
        results[at] = true_result(results[at].members, faults)
      }

      continue
    }

    if report.next_round.is_empty() {
      expect report.unresolved.is_empty()

      // A wrong result that contradicts no other is the only way to a wrong verdict.
      if results.all(result => result == true_result(result.members, faults)) {
        expect report.faulty == faults
      }

      return
    }

    round = report.next_round
  }
}
