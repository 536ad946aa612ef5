// Blanks are the empty pools that end each round.

import pools { Blanks, Contradiction, Limits, Report, Screening, SetupError }
import ./helpers {
  example_faults, first_round_of, numbers, one_pool_each, screening_of, thousand_items,
}
import ./letters { failed, letters, passed }
import ./tester { search }

test "the first round ends with the blanks, and is otherwise the same" {
  without = first_round_of(screening_of(letters("ABCD"), blanks: 0))
  expect without.map(pool => pool.size) == [2, 2]
  blanks = each(1, 2, 100)
  expect first_round_of(screening_of(letters("ABCD"), blanks: blanks))
    == without + List.filled(blanks, List<Char>())
}

test "the blanks are a whole number from 0 to 100, and 0 if they're left out" {
  expect Screening<Int>.new([1], 1, one_pool_each).blanks == 0
  expect Blanks.of(each(0, 100)) is not none
  expect Blanks.of(each(-1, 101)) is none
}

test "with no items there's no first round, so the blanks need no room" {
  limits = Limits { ..one_pool_each, max_pools: each(none, 1, 2, 3) }
  expect first_round_of(Screening<Int>.new([], 1, limits, blanks: 2)).is_empty()
}

test "a full plate gives up pools of items to make room for the blanks" {
  limits = Limits { pools_per_item: 4, max_pool_size: 250, max_pools: 24 }
  round = first_round_of(Screening<Int>.new(numbers(1000), 5, limits, blanks: 4))
  expect round.map(pool => pool.size) == List.filled(20, 200) + [0, 0, 0, 0]
  expect numbers(1000).all(item => round.count(pool => pool.has(item)) == 4)
}

test "blanks leave the other pools alone if the plate has room for both" {
  limits = Limits { pools_per_item: 4, max_pool_size: 100 }
  without = first_round_of(Screening<Int>.new(numbers(1000), 6, limits))
  plate = Limits { ..limits, max_pools: each(50, 96) }
  expect first_round_of(Screening<Int>.new(numbers(1000), 6, plate, blanks: 2))
    == without + [[], []]
}

test "a setup with no room for the blanks is refused, and told the least that's accepted" {
  blanks = each(1, 2, 100)

  // The items need three pools, either to fit or to be in three each.
  (items, limits) = each(
    (numbers(25), one_pool_each),
    (numbers(2), Limits { pools_per_item: 3, max_pool_size: 10 }),
  )

  needed = 3 + blanks
  for allowed in 1..needed {
    tight = Limits { ..limits, max_pools: allowed }
    expect Screening<Int>.new(items, 1, tight, blanks: blanks) fails SetupError.too_few_pools(
      needed, allowed,
    )
  }

  enough = Limits { ..limits, max_pools: needed }
  expect first_round_of(Screening<Int>.new(items, 1, enough, blanks: blanks)).size == needed
}

test "a round that the blanks make too large to count is refused" {
  limits = Limits {
    pools_per_item: (1 << 56) - 99,
    max_pool_size: 1,
    max_pools: each(none, 1 << 56),
  }

  expect Screening<Int>.new([1], 1, limits, blanks: 99) succeeds
  expect Screening<Int>.new([1], 1, limits, blanks: 100) fails :too_large
}

test "a later round ends with the blanks, until nothing is unresolved" {
  screening = screening_of(letters("ABCD"), blanks: 2)
  first = [passed("AB"), failed("CD"), passed(""), passed("")]
  expect screening.interpret(first) == Report<Char> {
    cleared: ['A', 'B'],
    faulty: [],
    unresolved: ['C', 'D'],
    next_round: [['C'], ['D'], [], []],
  }

  expect screening.interpret(first + [passed("C"), failed("D"), passed(""), passed("")])
    == Report<Char> { cleared: ['A', 'B', 'C'], faulty: ['D'], unresolved: [], next_round: [] }
}

test "the blanks' results may be left out" {
  screening = screening_of(letters("ABCD"), blanks: 2)
  report = screening.interpret([passed("AB"), failed("CD")])
  expect report == screening.interpret([passed("AB"), failed("CD"), passed(""), passed("")])
  expect report.next_round == [['C'], ['D'], [], []]
}

test "with no items there's no next round either" {
  limits = Limits { ..one_pool_each, max_pools: each(none, 1, 2, 3) }
  expect Screening<Int>.new([], 1, limits, blanks: 2).interpret([])
    == Report<Int> { cleared: [], faulty: [], unresolved: [], next_round: [] }
}

test "a blank's result takes up a position" {
  screening = screening_of(letters("AB"), false_failures: 1, blanks: 1)
  first = [passed("A"), failed("AB"), passed("")]
  expect screening.interpret(first)
    == Report<Char> { cleared: ['A'], faulty: [], unresolved: ['B'], next_round: [['B'], []] }

  expect screening.interpret(first + [passed("B"), passed("")]) == Report<Char> {
    cleared: ['A', 'B'],
    faulty: [],
    unresolved: [],
    next_round: [],
    contradictions: [Contradiction { failed: 1, passed: [0, 3] }],
    overruled: [1],
  }
}

test "if a later round is full, items wait and the blanks don't" {
  limits = Limits { ..one_pool_each, max_pools: 3 }
  screening = screening_of(letters("ABCD"), blanks: 2, limits: limits)
  expect screening.interpret([passed("AB"), failed("CD")]).next_round == [['C'], [], []]
}

test "a blank adds one pool to each round of README.md's first search" {
  (blanks, sizes) = each((0, [40, 13, 6]), (1, [41, 14, 7]))
  done = search(thousand_items(blanks: blanks), example_faults)
  expect done.rounds == sizes and done.report.faulty == example_faults
}
