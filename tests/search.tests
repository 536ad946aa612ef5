// A whole search finds exactly the faults if the tester stays within the allowances, and comes to
// an end whatever the tester says.

import pools { Limits, PoolResult, Screening }
import random
import ./generated { any_screening }
import ./helpers { numbers, one_of_each, roomy, thousand_items, true_result }
import ./tester { search }

test "every set of faults among eight items is found" {
  limits = Limits {
    pools_per_item: each(1, 2),
    max_pool_size: each(6, 8),
    max_pools: each(none, 3),
  }

  screening = Screening<Int>.new(numbers(8), each(0, 2), limits)
  for mask in 0..256 {
    faults = numbers(8).filter(item => ((mask >> item) & 1) == 1)
    done = search(screening, faults, mask)
    expect done.report.faulty == faults
    expect done.report.cleared == numbers(8).filter(item => not faults.has(item))

    // Pools of 8 are halved to 4, 2 and 1.
    if limits.max_pools is none { expect done.rounds.size <= 4 }
  }
}

test "every fault among 300 items is found, however few pools a round may have" {
  limits = Limits { pools_per_item: 1, max_pool_size: 300, max_pools: each(1, 2, 7) }
  var rng = random.new(0)
  faults = rng.sample(numbers(300), each(0, 1, 10, 300)).sorted()
  done = search(Screening<Int>.new(numbers(300), each(0, 10), limits), faults)
  expect done.report.faulty == faults
  expect done.report.cleared == numbers(300).filter(item => not faults.has(item))
}

test "a wrong guess at the number of faults only costs tests" {
  var rng = random.new(0)
  faults = rng.sample(numbers(1000), each(0, 1, 50, 1000)).sorted()
  done = search(Screening<Int>.new(numbers(1000), each(0, 5, 500), roomy), faults)
  expect done.report.faulty == faults and done.report.unresolved.is_empty()

  // Pools of 1,000 are halved nine times.
  expect done.rounds.size <= 10
}

test "any one wrong result, in any round, is overruled, and the five faults are found" {
  set_time_limit(120s)
  seed = each(1..=3)
  screening = thousand_items(one_of_each)
  var rng = random.new(-seed)
  faults = rng.sample(screening.items, 5).sorted()
  for mistake in 0..search(screening, faults, seed).results.size {
    report = search(screening, faults, seed, (at, _, _) => at == mistake).report
    expect report.faulty == faults and report.cleared.size == 995
    expect report.overruled == [mistake]
  }
}

test "a tester who errs as often as is allowed still finds exactly the faults" (seed: u32) {
  var rng = random.new(seed)
  screening = any_screening(edit rng, item_count: 24, most_errors: 3, most_blanks: 4)
  faults = rng.sample(screening.items, rng.below(8)).sorted()
  eagerness = if rng.chance(0.5) { 1.0 } else { 0.3 }
  var errors = List.filled(screening.items.size, 0)
  done = search(screening, faults, seed, (_, pool, has_fault) => {
    charged = pool.filter(item => faults.has(item) == has_fault)
    allowed = if has_fault {
      screening.allowances.false_passes
    } else {
      screening.allowances.false_failures
    }

    // A blank that failed would be beyond any allowances.
    errs =
      not pool.is_empty() and charged.all(item => errors[item] < allowed) and rng.chance(eagerness)
    if errs {
      for item in charged { errors[item] += 1 }
    }

    errs
  })

  expect done.report.faulty == faults
  expect done.report.cleared == screening.items.filter(item => not faults.has(item))
  expect done.report.overruled == done.wrong
}

test "errors beyond the allowances can go unnoticed" {
  screening =
    Screening<Int>.new([0], 1, Limits { pools_per_item: 1, max_pool_size: 1 }, one_of_each)
  report = search(screening, [0], errs: (_, _, _) => true).report
  expect report.cleared == [0] and report.contradictions.is_empty() and report.overruled.is_empty()
}

test "with no allowances, a tester who answers at random is done in four rounds" (seed: u32) {
  screening = Screening<Int>.new(numbers(32), 2, Limits { pools_per_item: 2, max_pool_size: 8 })
  var rng = random.new(seed)
  done = search(screening, [], seed, (_, _, _) => rng.chance(0.8)) catch :contradictions(_) {
    return
  }

  expect done.rounds.size <= 4
}

test "a tester who answers at random gets an end or a refusal, within the limits" (seed: u32) {
  var rng = random.new(seed)
  screening = any_screening(edit rng, item_count: 24, most_errors: 3, most_blanks: 4)
  failure_rate = rng.float()
  _ = search(
    screening,
    [],
    seed,
    (_, pool, _) => rng.chance(if pool.is_empty() { 0.02 } else { failure_rate }),
  ) catch :contradictions(found) {
    expect not found.is_empty()
  }
}

// This tester departs from the plan as README.md allows, which the claims about whole searches
// don't cover.
test "a search with spilled pools and extra tests still finds every fault" (seed: u32) {
  var rng = random.new(seed)
  screening = any_screening(edit rng, item_count: 40)
  faults = rng.sample(screening.items, rng.below(10)).sorted()
  var results = List<PoolResult<Int>>(), round = screening.first_round(edit rng)
  var later_tests = Map<Int, Int>()
  while not round.is_empty() {
    for pool in round {
      if rng.chance(0.5) { results.push(true_result(pool, faults)) }
    }

    results.push(true_result(rng.sample(screening.items, rng.below(screening.items.size)), faults))
    round = screening.interpret(results).next_round

    // One planned pool is always tested, so this limit also shows that the search ends.
    if rng.choice(round) is some(pool) {
      results.push(true_result(pool, faults))
      for item in pool { later_tests.increment(item) }
      expect later_tests.all((_, count) => 1 << (count - 1) <= screening.limits.max_pool_size)
    }
  }

  report = screening.interpret(results)
  expect report.faulty == faults
  expect report.cleared == screening.items.filter(item => not faults.has(item))
}
