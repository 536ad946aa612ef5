// Whole searches, in which a simulated tester runs each round that the package plans.

import pools { Limits, Screening }
import random
import ./helpers { numbers, roomy }
import ./tester { search }

test "every set of faults among eight items is found" {
  limits = Limits {
    pools_per_item: each(1, 2),
    max_pool_size: each(6, 8),
    max_pools: each(none, 3),
  }

  screening = Screening<Int>.new(numbers(8), each(0, 2), limits)
  for mask in 0..256 {
    faults = numbers(8).filter(item => ((mask >> item) & 1) == 1)
    done = search(screening, faults, mask)
    expect done.report.faulty == faults
    expect done.report.cleared == numbers(8).filter(item => not faults.has(item))

    // Pools of 8 are halved to 4, 2 and 1.
    if limits.max_pools is none { expect done.rounds.size <= 4 }
  }
}

test "every fault among 300 items is found, however few pools a round may have" {
  limits = Limits { pools_per_item: 1, max_pool_size: 300, max_pools: each(1, 2, 7) }
  var rng = random.new(0)
  faults = rng.sample(numbers(300), each(0, 1, 10, 300)).sorted()
  done = search(Screening<Int>.new(numbers(300), each(0, 10), limits), faults)
  expect done.report.faulty == faults
  expect done.report.cleared == numbers(300).filter(item => not faults.has(item))
}

test "a plate of 24 pools finds five faults among a thousand" {
  screening = Screening<Int>.new(numbers(1000), 5, Limits { ..roomy, max_pools: 24 })
  var rng = random.new(0), tests = 0, rounds = 0
  for seed in 1..=50 {
    faults = rng.sample(numbers(1000), 5).sorted()
    done = search(screening, faults, seed)
    expect done.report.faulty == faults and done.report.unresolved.is_empty()
    tests += done.results.size
    rounds += done.rounds.size
  }

  // The long-run mean is 63 tests, in about five rounds.
  expect tests <= 66 * 50 and rounds <= 260
}

test "five faults among a thousand take about 62 tests in about three rounds" {
  screening = Screening<Int>.new(numbers(1000), 5, roomy)
  var rng = random.new(0), tests = 0, rounds = 0
  for seed in 1..=100 {
    faults = rng.sample(numbers(1000), 5).sorted()
    done = search(screening, faults, seed)
    expect done.report.faulty == faults
    tests += done.results.size
    rounds += done.rounds.size
  }

  // The long-run mean is 61.5 tests, and a mean of 100 searches strays from it by about 0.5.
  expect tests <= 63 * 100 and rounds <= 350
}

test "a wrong guess at the number of faults only costs tests" {
  var rng = random.new(0)
  faults = rng.sample(numbers(1000), each(0, 1, 50, 1000)).sorted()
  done = search(Screening<Int>.new(numbers(1000), each(0, 5, 500), roomy), faults)
  expect done.report.faulty == faults and done.report.unresolved.is_empty()

  // Pools of 1,000 are halved nine times.
  expect done.rounds.size <= 10
}

test "with no allowances, a tester who answers at random is done in four rounds" (seed: u32) {
  screening = Screening<Int>.new(numbers(32), 2, Limits { pools_per_item: 2, max_pool_size: 8 })
  var rng = random.new(seed)
  done = search(screening, [], seed, (_, _, _) => rng.chance(0.8)) catch :contradictions(_) {
    return
  }

  expect done.rounds.size <= 4
}
