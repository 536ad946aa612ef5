// Whole searches that depart from the plan in the ways that README.md allows. The claims about
// whole searches don't cover these.

import pools { PoolResult }
import random
import ./generated { any_screening }
import ./helpers { true_result }

const item_count = 40

test "a search with spilled pools and extra tests still finds every fault" (seed: u32) {
  var rng = random.new(seed)
  screening = any_screening(edit rng, item_count)
  faults = rng.sample(screening.items, rng.below(10)).sorted()
  var results = List<PoolResult<Int>>(), round = screening.first_round(edit rng)
  var later_tests = Map<Int, Int>()
  while not round.is_empty() {
    for pool in round {
      if rng.chance(0.5) { results.push(true_result(pool, faults)) }
    }

    results.push(true_result(rng.sample(screening.items, rng.below(item_count)), faults))
    round = screening.interpret(results).next_round

    // One planned pool is always tested, so this limit also shows that the search ends.
    if rng.choice(round) is some(pool) {
      results.push(true_result(pool, faults))
      for item in pool { later_tests.increment(item) }
      expect later_tests.all((_, count) => 1 << (count - 1) <= screening.limits.max_pool_size)
    }
  }

  report = screening.interpret(results)
  expect report.faulty == faults
  expect report.cleared == screening.items.filter(item => not faults.has(item))
}
