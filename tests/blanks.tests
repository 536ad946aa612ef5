// Blanks end each round, and those that pass change nothing. refusals.tests has those that fail,
// and setup.tests has the plates with no room for them.

import pools { Contradiction, Limits, Report, Screening }
import random
import ./generated { any_screening, any_true_results }
import ./helpers {
  example_faults, first_round_of, numbers, one_pool_each, result_of, screening_of, thousand_items,
}
import ./letters { failed, letters, passed }
import ./tester { search }

test "the first round ends with the blanks, and is otherwise the same" {
  without = first_round_of(screening_of(letters("ABCD"), blanks: 0))
  expect without.map(pool => pool.size) == [2, 2]
  blanks = each(1, 2, 100)
  expect first_round_of(screening_of(letters("ABCD"), blanks: blanks))
    == without + List.filled(blanks, List<Char>())
}

test "with no items there's no first round, so the blanks need no room" {
  limits = Limits { ..one_pool_each, max_pools: each(none, 1, 2, 3) }
  expect first_round_of(Screening<Int>.new([], 1, limits, blanks: 2)).is_empty()
}

test "a full plate gives up pools of items to make room for the blanks" {
  limits = Limits { pools_per_item: 4, max_pool_size: 250, max_pools: 24 }
  round = first_round_of(Screening<Int>.new(numbers(1000), 5, limits, blanks: 4))
  expect round.map(pool => pool.size) == List.filled(20, 200) + [0, 0, 0, 0]
  expect numbers(1000).all(item => round.count(pool => pool.has(item)) == 4)
}

test "blanks leave the other pools alone if the plate has room for both" {
  limits = Limits { pools_per_item: 4, max_pool_size: 100 }
  without = first_round_of(Screening<Int>.new(numbers(1000), 6, limits))
  plate = Limits { ..limits, max_pools: each(50, 96) }
  expect first_round_of(Screening<Int>.new(numbers(1000), 6, plate, blanks: 2))
    == without + [[], []]
}

test "a later round ends with the blanks, until nothing is unresolved" {
  screening = screening_of(letters("ABCD"), blanks: 2)
  first = [passed("AB"), failed("CD"), passed(""), passed("")]
  expect screening.interpret(first) == Report<Char> {
    cleared: ['A', 'B'],
    faulty: [],
    unresolved: ['C', 'D'],
    next_round: [['C'], ['D'], [], []],
  }

  expect screening.interpret(first + [passed("C"), failed("D"), passed(""), passed("")])
    == Report<Char> { cleared: ['A', 'B', 'C'], faulty: ['D'], unresolved: [], next_round: [] }
}

test "the blanks' results may be left out" {
  screening = screening_of(letters("ABCD"), blanks: 2)
  report = screening.interpret([passed("AB"), failed("CD")])
  expect report == screening.interpret([passed("AB"), failed("CD"), passed(""), passed("")])
  expect report.next_round == [['C'], ['D'], [], []]
}

test "with no items there's no next round either" {
  limits = Limits { ..one_pool_each, max_pools: each(none, 1, 2, 3) }
  expect Screening<Int>.new([], 1, limits, blanks: 2).interpret([])
    == Report<Int> { cleared: [], faulty: [], unresolved: [], next_round: [] }
}

test "with no items, a blank that passed gives an empty report" {
  expect screening_of(letters(""), blanks: 2).interpret([passed("")])
    == Report<Char> { cleared: [], faulty: [], unresolved: [], next_round: [] }
}

test "a blank's result takes up a position" {
  screening = screening_of(letters("AB"), false_failures: 1, blanks: 1)
  first = [passed("A"), failed("AB"), passed("")]
  expect screening.interpret(first)
    == Report<Char> { cleared: ['A'], faulty: [], unresolved: ['B'], next_round: [['B'], []] }

  expect screening.interpret(first + [passed("B"), passed("")]) == Report<Char> {
    cleared: ['A', 'B'],
    faulty: [],
    unresolved: [],
    next_round: [],
    contradictions: [Contradiction { failed: 1, passed: [0, 3] }],
    overruled: [1],
  }
}

test "if a later round is full, items wait and the blanks don't" {
  limits = Limits { ..one_pool_each, max_pools: 3 }
  screening = screening_of(letters("ABCD"), blanks: 2, limits: limits)
  expect screening.interpret([passed("AB"), failed("CD")]).next_round == [['C'], [], []]
}

test "a blank adds one pool to each round of README.md's first search" {
  (blanks, sizes) = each((0, [40, 13, 6]), (1, [41, 14, 7]))
  done = search(thousand_items(blanks: blanks), example_faults)
  expect done.rounds == sizes and done.report.faulty == example_faults
}

test "blanks that passed change no verdict and no plan, wherever they come" (seed: u32) {
  var rng = random.new(seed)
  for _ in 0..20 {
    screening = any_screening(edit rng, item_count: 24, most_errors: 1, most_blanks: 4)

    // The second lot is of other faults, so it may contradict the first.
    var results =
      any_true_results(edit rng, screening.items) + any_true_results(edit rng, screening.items)
    results.retain(pool => not pool.members.is_empty())
    var with_blanks = copy results
    for _ in 0..rng.between(1, 5) {
      with_blanks.insert(rng.below(with_blanks.size + 1), result_of<Int>([], has_failed: false))
    }

    report = screening.interpret(results) catch :contradictions(_) {
      expect screening.interpret(with_blanks) fails :contradictions(_)
      continue
    }

    other = screening.interpret(with_blanks)
    expect Report { ..other, contradictions: report.contradictions, overruled: report.overruled }
      == report
    expect other.overruled.map(at => with_blanks[at]) == report.overruled.map(at => results[at])
  }
}
