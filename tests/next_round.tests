// Examples of the rules for later rounds. plan_model.tests checks them on results that are drawn at
// random.

import pools { Limits, Screening }
import ./helpers { failed, numbers, passed, roomy, screening_of }

test "nothing is planned once everything is resolved" {
  expect screening_of(numbers(2)).interpret([passed([0]), failed([0, 1])]).next_round.is_empty()
}

test "the suspects in a failed pool are split in half, leaving out its cleared members" {
  results = [failed(numbers(12)), passed([0, 2, 4, 6, 8, 10])]
  expect screening_of(numbers(12)).interpret(results).next_round == [[1, 3, 5], [7, 9, 11]]
}

test "a member that's listed twice is one suspect" {
  failure = each(failed([0, 1]), failed([0, 1, 0, 1]), failed([0, 1, 2, 3, 0, 1]))
  expect screening_of(numbers(4)).interpret([passed([2, 3]), failure]).next_round == [[0], [1]]
}

test "a member that's listed twice counts once in a failure that a known fault explains" {
  failure = each(failed([0, 1, 2]), failed([0, 1, 2, 2]), failed([0, 0, 1, 2]))
  results = [failed([2]), passed([3, 4, 5, 6, 7]), failure]
  expect screening_of(numbers(8)).interpret(results).next_round == [[0], [1]]
}

test "likely faults are tested alone and first, and unlikely ones together" {
  results = [failed([6, 7]), failed(numbers(12))]
  expect screening_of(numbers(12)).interpret(results).next_round
    == [[6], [7], [0, 1, 2, 3, 4, 5], [8, 9, 10, 11]]
}

test "a failure that a known fault explains doesn't make the other members suspects" {
  results = [failed(numbers(12)), passed([4, 5, 6, 7, 8, 9, 10, 11])]
  expect screening_of(numbers(12)).interpret(results).next_round == [[0, 1], [2, 3]]
  expect screening_of(numbers(12)).interpret(results + [failed([0])]).next_round == [[1, 2, 3]]
}

// Items 1 to 3 are no likelier to be faulty than untested ones.
test "a small failure that's explained still comes ahead of a larger one that isn't" {
  results = [failed([0]), failed([0, 1, 2, 3]), failed([10, 11, 12, 13, 14, 15, 16, 17])]
  expect screening_of(numbers(100), limits: roomy).interpret(results).next_round.first_items(3)
    == [[1, 2], [3, 10], [11, 12, 13, 14]]
}

test "untested items are pooled by the faults expected, or found if that's more" {
  screening = Screening<Int>.new(numbers(12), 2, roomy)
  expect screening.interpret([]).next_round.map(pool => pool.size) == [3, 3, 3, 3]
  report = screening.interpret([failed([0]), failed([1]), failed([2])])
  expect report.next_round.map(pool => pool.size) == [2, 2, 2, 2, 1]
}

test "the limits hold in later rounds too, and the least suspect items wait" {
  limits = Limits { pools_per_item: 1, max_pool_size: 4, max_pools: 3 }
  report = Screening<Int>.new(numbers(12), 1, limits).interpret([failed([10, 11])])
  expect report.next_round == [[10], [11], [0, 1, 2, 3]]
}
