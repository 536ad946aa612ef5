// After a refusal, retests mend the wrong results, and the search goes on.

import pools { Contradiction, PoolResult, Report, ResultsError, Screening }
import random
import ./generated { any_screening }
import ./helpers {
  cause, example_faults, failed, first_round_of, numbers, one_of_each, passed, screening_of,
  thousand_items, true_result,
}
import ./tester { test_round }

// Runs a whole search that follows any earlier results. Each refusal is given to `mend`, which
// edits the results. Returns the last report, and the results that it's on.
fn search_and_mend(
  screening: Screening<Int>,
  faults: [Int],
  seed: Int,
  earlier: [PoolResult<Int>],
  errs: fn(Int, [Int], Bool) -> Bool,
  mend: fn(edit List<PoolResult<Int>>, [Contradiction]),
) -> (Report<Int>, List<PoolResult<Int>>) {
  var results = copy earlier
  _ = test_round(screening, first_round_of(screening, seed), faults, edit results, errs)
  loop {
    report = screening.interpret(results) catch :contradictions(found) {
      mend(edit results, found)
      continue
    }

    expect report.next_round.is_empty() == report.unresolved.is_empty()
    if report.next_round.is_empty() { return (report, results) }
    _ = test_round(screening, report.next_round, faults, edit results, errs)
  }
}

// Returns whether the retest changed the result.
fn retest(edit results: List<PoolResult<Int>>, at: Size, faults: [Int]) -> Bool {
  again = true_result(results[at].members, faults)
  replace(edit results[at], again) != again
}

test "README.md's first search goes on once just its refusal's two causes are mended" {
  var refusals = 0
  (report, _) = search_and_mend(
    thousand_items(one_of_each),
    example_faults,
    seed: 1,
    earlier: [],
    errs: (at, _, _) => at == 0 or at == 10,
    mend: (edit results, found) => {
      refusals += 1
      causes = found.filter(each_one => each_one.is_cause).map(each_one => each_one.failed)
      expect results.size == 91 and causes == [0, 10]
      for at in causes { results[at] = passed(results[at].members) }
    },
  )

  expect refusals == 1 and report.faulty == example_faults
}

test "retesting as README.md says mends a result in each refusal, so a search ends" (seed: u32) {
  var rng = random.new(seed)
  screening = any_screening(edit rng, item_count: 24, most_errors: 3, most_blanks: 4)
  faults = rng.sample(screening.items, rng.below(8))
  _ = search_and_mend(
    screening,
    faults,
    seed,
    earlier: [],
    errs: (_, _, _) => rng.chance(0.3),
    mend: (edit results, found) => {
      var mended = 0
      for each_cause in found.filter(each_one => each_one.is_cause) {
        if retest(edit results, each_cause.failed, faults) {
          mended += 1
          continue
        }

        for at in each_cause.passed { mended += Int(retest(edit results, at, faults)) }
      }

      expect mended >= 1
    },
  )
}

test "each contradiction names a wrong result, and the search goes on once they're mended" (
  seed: u32,
) {
  var rng = random.new(seed)
  screening = any_screening(edit rng, item_count: 40)
  faults = rng.sample(screening.items, rng.below(10)).sorted()
  (report, mended) = search_and_mend(
    screening,
    faults,
    seed,
    // These two can't both be right, so every run has a contradiction to mend.
    earlier: [passed([0]), failed([0])],
    errs: (_, _, _) => rng.chance(0.1),
    mend: (edit results, found) => {
      for each_one in found {
        named = each_one.passed + [each_one.failed]
        expect named.any(at => results[at] != true_result(results[at].members, faults))
      }

      for at in found.flat_map(each_one => each_one.passed + [each_one.failed]) {
        _ = retest(edit results, at, faults)
      }
    },
  )

  // A wrong result that contradicts no other is the only way to a wrong verdict.
  if mended.all(result => result == true_result(result.members, faults)) {
    expect report.faulty == faults
  }
}

test "a retest lifts a refusal if it replaces the wrong result, and not if it's added" {
  screening = screening_of(numbers(2))
  var results = [passed([0, 1]), failed([0]), passed([0]), passed([0]), passed([0])]
  expect screening.interpret(results) fails ResultsError.contradictions([cause(1, [4])])

  results[1] = passed([0])
  expect screening.interpret(results)
    == Report<Int> { cleared: [0, 1], faulty: [], unresolved: [], next_round: [] }
}
