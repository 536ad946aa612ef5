// The numbers that a setup takes, and which setups are refused.

import pools { Allowance, Allowances, Blanks, Limits, Positive, Screening, SetupError }
import ./helpers { first_round_of, numbers, one_pool_each, roomy, screening_of }
import ./letters { failed, letters, passed }

// README.md's limit on the first round's members, and on its pools.
const largest_round = 1 << 56

test "a limit is any whole number from 1 up" {
  expect Positive.of(each(0, -1)) is none
  expect Positive.of(1) == 1
}

test "an allowance is any whole number from 0 up, and 0 if it's left out" {
  expect Allowances {} == Allowances { false_passes: 0, false_failures: 0 }
  expect Allowance.of(-1) is none
  screening =
    screening_of(letters("A"), false_passes: Int.max_value(), false_failures: Int.max_value())
  expect screening.interpret([passed("A"), failed("A")]).next_round == [['A']]
}

test "the blanks are a whole number from 0 to 100, and 0 if they're left out" {
  expect Screening<Int>.new([1], 1, one_pool_each).blanks == 0
  expect Blanks.of(each(0, 100)) is not none
  expect Blanks.of(each(-1, 101)) is none
}

test "an item can't be listed twice" {
  expect Screening<Text>.new(["a", "b", "c", "b"], 1, roomy) fails :duplicate_item(1, 3)
}

test "the first repeat is the one that's reported, wherever it is" {
  second = each(1..5)
  first = each(0..second)
  var items = numbers(5) + [0]
  items[second] = first
  expect Screening<Int>.new(items, 1, roomy) fails SetupError.duplicate_item(first, second)
}

test "a design too large to count is refused" {
  limits = Limits { ..roomy, pools_per_item: each(largest_round, Int.max_value()) }
  expect Screening<Int>.new([1, 2], 1, limits) fails :too_large
}

test "a round that the blanks make too large to count is refused" {
  limits = Limits {
    pools_per_item: largest_round - 99,
    max_pool_size: 1,
    max_pools: each(none, largest_round),
  }

  expect Screening<Int>.new([1], 1, limits, blanks: 99) succeeds
  expect Screening<Int>.new([1], 1, limits, blanks: 100) fails :too_large
}

test "a refusal says how many pools are needed" {
  limits = Limits { pools_per_item: 3, max_pool_size: 32, max_pools: 93 }
  expect Screening<Int>.new(numbers(1000), 5, limits) fails :too_few_pools(94, 93)
}

test "the number of pools that a refusal asks for is the least that's accepted" {
  items = numbers(each(1, 2, 7, 12))
  limits = Limits { pools_per_item: each(2..=4), max_pool_size: each(1, 2, 5, 12, 100) }
  needed = numbers(49).first_where(most => {
    most * min(limits.max_pool_size, items.size) >= items.size * limits.pools_per_item
  }) else panic("48 pools have room for any of these")

  for allowed in 1..needed {
    expect Screening<Int>.new(items, 1, Limits {
      ..limits,
      max_pools: allowed,
    }) fails SetupError.too_few_pools(needed, allowed)
  }

  expect Screening<Int>.new(items, 1, Limits { ..limits, max_pools: needed }) succeeds
}

test "a setup with no room for the blanks is refused, and told the least that's accepted" {
  blanks = each(1, 2, 100)

  // The items need three pools, either to fit or to be in three each.
  (items, limits) = each(
    (numbers(25), one_pool_each),
    (numbers(2), Limits { pools_per_item: 3, max_pool_size: 10 }),
  )

  needed = 3 + blanks
  for allowed in 1..needed {
    tight = Limits { ..limits, max_pools: allowed }
    expect Screening<Int>.new(items, 1, tight, blanks: blanks) fails SetupError.too_few_pools(
      needed, allowed,
    )
  }

  enough = Limits { ..limits, max_pools: needed }
  expect first_round_of(Screening<Int>.new(items, 1, enough, blanks: blanks)).size == needed
}

test "a repeat is reported before a size that's too large, and that before too few pools" {
  limits = Limits { pools_per_item: largest_round, max_pool_size: 1, max_pools: 1 }
  expect Screening<Int>.new([1, 1], 1, limits) fails :duplicate_item(0, 1)
  expect Screening<Int>.new([1, 2], 1, limits) fails :too_large
}

test "setup errors read as sentences" {
  expect "{SetupError.duplicate_item(1, 3)}" == "the items at 1 and 3 are the same"
  expect "{SetupError.too_few_pools(94, 93)}"
    == "the first round needs 94 pools, but max_pools is 93"
  expect "{SetupError.too_large}"
    == "the number of items times pools_per_item is too large for any list"
}
