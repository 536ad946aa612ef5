// The first round's pools. blanks.tests has the blanks that end it.

import pools { Allowances, Limits, Screening }
import random
import ./helpers { first_round_of, numbers, roomy, thousand_items }

test "a first round keeps to any limits that can be met, and the others are refused" {
  item_count = each(0, 1, 2, 7, 12)
  limits = Limits {
    pools_per_item: each(1..=3),
    max_pool_size: each(1, 2, 5, Int.max_value()),
    max_pools: each(none, 1, 2, 3, 5, 18),
  }

  items = numbers(item_count)
  expected_faults = each(0, 1, 20)
  if limits.max_pools is some(most) and item_count > 0 {
    room = most * min(limits.max_pool_size, item_count)
    if room < item_count * limits.pools_per_item {
      expect Screening<Int>.new(items, expected_faults, limits) fails :too_few_pools(_, _)
      return
    }
  }

  var rng = random.new(1)
  round = Screening<Int>.new(items, expected_faults, limits).first_round(edit rng)
  expect items.all(item => round.count(pool => pool.has(item)) == limits.pools_per_item)
  expect round.sum(pool => pool.size) == item_count * limits.pools_per_item
  expect round.all(pool => 1 <= pool.size <= limits.max_pool_size)
  if limits.max_pools is some(most) { expect round.size <= most }
}

fn first_round_from(seed: Int) -> List<List<Int>> {
  first_round_of(Screening<Int>.new(numbers(1000), 5, roomy), seed)
}

test "the caller's random numbers decide the pools, and the order of their members" {
  expect first_round_from(1) == first_round_from(1)
  expect first_round_from(1).map(pool => pool.sorted())
    != first_round_from(2).map(pool => pool.sorted())
  expect not first_round_from(1).any(pool => pool.is_sorted())
}

test "the first round has a test for every item once one in 2 × pools_per_item may be faulty" {
  var rng = random.new(1)
  expect Screening<Int>.new(numbers(1000), 124, roomy).first_round(edit rng).size < 1000
  expect Screening<Int>.new(numbers(1000), 125, roomy).first_round(edit rng).size == 1000
}

test "pools have the same members if each holds all the items, or just one" {
  var rng = random.new(1)
  expect Screening<Int>.new(numbers(10), 0, roomy).first_round(edit rng).map(pool => pool.sorted())
    == List.filled(4, numbers(10))
  expect Screening<Int>.new(numbers(2), 1, roomy).first_round(edit rng).sorted()
    == [[0], [0], [0], [0], [1], [1], [1], [1]]
}

test "the allowances don't change the first round" {
  allowances = Allowances { false_passes: each(0, 1, 9), false_failures: each(0, 1, 9) }
  expect first_round_of(thousand_items(allowances)) == first_round_of(thousand_items())
}
