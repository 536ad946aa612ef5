import pools { Limits, Screening, SetupError }
import random
import ./helpers { first_round_of, numbers, roomy }

test "a first round keeps to any limits that can be met, and the others are refused" {
  item_count = each(0, 1, 2, 7, 12)
  limits = Limits {
    pools_per_item: each(1..=3),
    max_pool_size: each(1, 2, 5, Int.max_value()),
    max_pools: each(none, 1, 2, 3, 5, 18),
  }

  items = numbers(item_count)
  expected_faults = each(0, 1, 20)
  if limits.max_pools is some(most) and item_count > 0 {
    room = most * min(limits.max_pool_size, item_count)
    if room < item_count * limits.pools_per_item {
      expect Screening<Int>.new(items, expected_faults, limits) fails :too_few_pools(_, _)
      return
    }
  }

  var rng = random.new(1)
  round = Screening<Int>.new(items, expected_faults, limits).first_round(edit rng)
  expect items.all(item => round.count(pool => pool.has(item)) == limits.pools_per_item)
  expect round.sum(pool => pool.size) == item_count * limits.pools_per_item
  expect round.all(pool => 1 <= pool.size <= limits.max_pool_size)
  if limits.max_pools is some(most) { expect round.size <= most }
}

fn first_round_from(seed: Int) -> List<List<Int>> {
  first_round_of(Screening<Int>.new(numbers(1000), 5, roomy), seed)
}

test "the caller's random numbers decide the pools, and the order of their members" {
  expect first_round_from(1) == first_round_from(1)
  expect first_round_from(1).map(pool => pool.sorted())
    != first_round_from(2).map(pool => pool.sorted())
  expect not first_round_from(1).any(pool => pool.is_sorted())
}

test "the first round has a test for every item once one in 2 × pools_per_item may be faulty" {
  var rng = random.new(1)
  expect Screening<Int>.new(numbers(1000), 124, roomy).first_round(edit rng).size < 1000
  expect Screening<Int>.new(numbers(1000), 125, roomy).first_round(edit rng).size == 1000
}

test "pools have the same members if each holds all the items, or just one" {
  var rng = random.new(1)
  expect Screening<Int>.new(numbers(10), 0, roomy).first_round(edit rng).map(pool => pool.sorted())
    == List.filled(4, numbers(10))
  expect Screening<Int>.new(numbers(2), 1, roomy).first_round(edit rng).sorted()
    == [[0], [0], [0], [0], [1], [1], [1], [1]]
}

test "a refusal says how many pools are needed" {
  limits = Limits { pools_per_item: 3, max_pool_size: 32, max_pools: 93 }
  expect Screening<Int>.new(numbers(1000), 5, limits) fails :too_few_pools(94, 93)
}

test "the number of pools that a refusal asks for is the least that's accepted" {
  items = numbers(each(1, 2, 7, 12))
  limits = Limits { pools_per_item: each(2..=4), max_pool_size: each(1, 2, 5, 12, 100) }
  needed = numbers(49).first_where(most => {
    most * min(limits.max_pool_size, items.size) >= items.size * limits.pools_per_item
  }) else panic("48 pools have room for any of these")

  for allowed in 1..needed {
    expect Screening<Int>.new(items, 1, Limits {
      ..limits,
      max_pools: allowed,
    }) fails SetupError.too_few_pools(needed, allowed)
  }

  expect Screening<Int>.new(items, 1, Limits { ..limits, max_pools: needed }) succeeds
}

test "an item can't be listed twice" {
  expect Screening<Text>.new(["a", "b", "c", "b"], 1, roomy) fails :duplicate_item(1, 3)
}

test "the first repeat is the one that's reported, wherever it is" {
  second = each(1..5)
  first = each(0..second)
  var items = numbers(5) + [0]
  items[second] = first
  expect Screening<Int>.new(items, 1, roomy) fails SetupError.duplicate_item(first, second)
}

test "a repeat is reported before a size that's too large, and that before too few pools" {
  limits = Limits { pools_per_item: 1 << 56, max_pool_size: 1, max_pools: 1 }
  expect Screening<Int>.new([1, 1], 1, limits) fails :duplicate_item(0, 1)
  expect Screening<Int>.new([1, 2], 1, limits) fails :too_large
}

test "a design too large to count is refused" {
  limits = Limits { ..roomy, pools_per_item: each(1 << 56, Int.max_value()) }
  expect Screening<Int>.new([1, 2], 1, limits) fails :too_large
}

test "setup errors read as sentences" {
  expect "{SetupError.duplicate_item(1, 3)}" == "the items at 1 and 3 are the same"
  expect "{SetupError.too_few_pools(94, 93)}"
    == "the first round needs 94 pools, but max_pools is 93"
  expect "{SetupError.too_large}"
    == "the number of items times pools_per_item is too large for any list"
}
