// Whole searches with allowances, in which the tester may be wrong.

import pools { Allowances, Limits, Report, Screening }
import random
import ./generated { any_screening }
import ./helpers { example_faults, first_round_of, numbers, one_of_each, thousand_items }
import ./tester { search }

test "the allowances don't change the first round" {
  allowances = Allowances { false_passes: each(0, 1, 9), false_failures: each(0, 1, 9) }
  expect first_round_of(thousand_items(allowances)) == first_round_of(thousand_items())
}

test "any one wrong result, in any round, is overruled, and the five faults are found" {
  set_time_limit(120s)
  seed = each(1..=3)
  screening = thousand_items(one_of_each)
  var rng = random.new(-seed)
  faults = rng.sample(screening.items, 5).sorted()
  for mistake in 0..search(screening, faults, seed).results.size {
    report = search(screening, faults, seed, (at, _, _) => at == mistake).report
    expect report.faulty == faults and report.cleared.size == 995
    expect report.overruled == [mistake]
  }
}

// The long-run means are 94.7 and 63.0 tests.
test "retests are pooled, so they cost less than searching twice" {
  set_time_limit(120s)
  (allowances, most) = each((one_of_each, 100), (Allowances { false_failures: 1 }, 66))
  screening = thousand_items(allowances)
  var rng = random.new(0), tests = 0
  for seed in 1..=200 {
    faults = rng.sample(screening.items, 5).sorted()
    done = search(screening, faults, seed)
    expect done.report.faulty == faults and done.report.cleared.size == 995
    expect done.report.contradictions.is_empty() and done.report.overruled.is_empty()
    tests += done.results.size
  }

  expect tests <= most * 200
}

// Fails two of the good first-round pools in README.md's first search.
fn failing_falsely(allowances: Allowances, first: Int, second: Int) -> Report<Int> {
  screening = thousand_items(allowances)
  search(screening, example_faults, errs: (at, _, _) => at == first or at == second).report
}

test "two false failures can blame a good item, unless both are allowed for" {
  expect failing_falsely(one_of_each, 5, 27).faulty == [6] + example_faults
  report = failing_falsely(Allowances { false_passes: 1, false_failures: 2 }, 5, 27)
  expect report.faulty == example_faults and report.overruled == [5, 27]
}

test "most first-round pools share an item, so most pairs of false failures need 2 allowed" {
  set_time_limit(120s)
  (false_failures, outcomes) = each((1, (61, 4, 211)), (2, (276, 0, 0)))
  allowances = Allowances { false_passes: 1, false_failures }
  var right = 0, wrong = 0, refused = 0
  round = first_round_of(thousand_items(allowances))
  good = numbers(round.size).filter(at => not round[at].any(item => example_faults.has(item)))
  for index, second in good {
    for first in good[..index] {
      report = failing_falsely(allowances, first, second) catch :contradictions(_) {
        refused += 1
        continue
      }

      if report.faulty == example_faults { right += 1 } else { wrong += 1 }
    }
  }

  expect (right, wrong, refused) == outcomes
}

// The long-run means are 95.8, 98.8 and 119.7 tests.
test "a few more false failures are cheap to allow for, and many aren't" {
  set_time_limit(120s)
  (false_failures, mean) = each((2, 96), (5, 99), (10, 120))
  screening = thousand_items(Allowances { false_passes: 1, false_failures })
  var rng = random.new(0), tests = 0
  for seed in 1..=100 {
    tests += search(screening, rng.sample(screening.items, 5), seed).results.size
  }

  expect (mean - 2) * 100 <= tests <= (mean + 2) * 100
}

test "a tester who errs as often as is allowed still finds exactly the faults" (seed: u32) {
  var rng = random.new(seed)
  screening = any_screening(edit rng, item_count: 24, most_errors: 3, most_blanks: 4)
  faults = rng.sample(screening.items, rng.below(8)).sorted()
  eagerness = if rng.chance(0.5) { 1.0 } else { 0.3 }
  var errors = List.filled(screening.items.size, 0)
  done = search(screening, faults, seed, (_, pool, has_fault) => {
    charged = pool.filter(item => faults.has(item) == has_fault)
    allowed = if has_fault {
      screening.allowances.false_passes
    } else {
      screening.allowances.false_failures
    }

    // A blank that failed would be beyond any allowances.
    errs =
      not pool.is_empty() and charged.all(item => errors[item] < allowed) and rng.chance(eagerness)
    if errs {
      for item in charged { errors[item] += 1 }
    }

    errs
  })

  expect done.report.faulty == faults
  expect done.report.cleared == screening.items.filter(item => not faults.has(item))
  expect done.report.overruled == done.wrong
}

test "a tester who answers at random gets an end or a refusal, within the limits" (seed: u32) {
  var rng = random.new(seed)
  screening = any_screening(edit rng, item_count: 24, most_errors: 3, most_blanks: 4)
  failure_rate = rng.float()
  _ = search(
    screening,
    [],
    seed,
    (_, pool, _) => rng.chance(if pool.is_empty() { 0.02 } else { failure_rate }),
  ) catch :contradictions(found) {
    expect not found.is_empty()
  }
}

test "errors beyond the allowances can go unnoticed" {
  screening =
    Screening<Int>.new([0], 1, Limits { pools_per_item: 1, max_pool_size: 1 }, one_of_each)
  report = search(screening, [0], errs: (_, _, _) => true).report
  expect report.cleared == [0] and report.contradictions.is_empty() and report.overruled.is_empty()
}
