// What searches of a thousand items cost, and the other figures behind README.md's advice.

import pools { Allowances, Limits, Report, Screening }
import random
import ./helpers { example_faults, first_round_of, numbers, one_of_each, roomy, thousand_items }
import ./tester { search }

test "five faults among a thousand take about 62 tests in about three rounds" {
  screening = Screening<Int>.new(numbers(1000), 5, roomy)
  var rng = random.new(0), tests = 0, rounds = 0
  for seed in 1..=100 {
    faults = rng.sample(numbers(1000), 5).sorted()
    done = search(screening, faults, seed)
    expect done.report.faulty == faults
    tests += done.results.size
    rounds += done.rounds.size
  }

  // The long-run mean is 61.5 tests, and a mean of 100 searches strays from it by about 0.5.
  expect tests <= 63 * 100 and rounds <= 350
}

test "a plate of 24 pools finds five faults among a thousand" {
  screening = Screening<Int>.new(numbers(1000), 5, Limits { ..roomy, max_pools: 24 })
  var rng = random.new(0), tests = 0, rounds = 0
  for seed in 1..=50 {
    faults = rng.sample(numbers(1000), 5).sorted()
    done = search(screening, faults, seed)
    expect done.report.faulty == faults and done.report.unresolved.is_empty()
    tests += done.results.size
    rounds += done.rounds.size
  }

  // The long-run mean is 63 tests, in about five rounds.
  expect tests <= 66 * 50 and rounds <= 260
}

// The long-run means are 94.7 and 63.0 tests.
test "retests are pooled, so they cost less than searching twice" {
  set_time_limit(120s)
  (allowances, most) = each((one_of_each, 100), (Allowances { false_failures: 1 }, 66))
  screening = thousand_items(allowances)
  var rng = random.new(0), tests = 0
  for seed in 1..=200 {
    faults = rng.sample(screening.items, 5).sorted()
    done = search(screening, faults, seed)
    expect done.report.faulty == faults and done.report.cleared.size == 995
    expect done.report.contradictions.is_empty() and done.report.overruled.is_empty()
    tests += done.results.size
  }

  expect tests <= most * 200
}

// The long-run means are 95.8, 98.8 and 119.7 tests.
test "a few more false failures are cheap to allow for, and many aren't" {
  set_time_limit(120s)
  (false_failures, mean) = each((2, 96), (5, 99), (10, 120))
  screening = thousand_items(Allowances { false_passes: 1, false_failures })
  var rng = random.new(0), tests = 0
  for seed in 1..=100 {
    tests += search(screening, rng.sample(screening.items, 5), seed).results.size
  }

  expect (mean - 2) * 100 <= tests <= (mean + 2) * 100
}

// Fails two of the good first-round pools in README.md's first search.
fn failing_falsely(allowances: Allowances, first: Int, second: Int) -> Report<Int> {
  screening = thousand_items(allowances)
  search(screening, example_faults, errs: (at, _, _) => at == first or at == second).report
}

test "two false failures can blame a good item, unless both are allowed for" {
  expect failing_falsely(one_of_each, 5, 27).faulty == [6] + example_faults
  report = failing_falsely(Allowances { false_passes: 1, false_failures: 2 }, 5, 27)
  expect report.faulty == example_faults and report.overruled == [5, 27]
}

test "most first-round pools share an item, so most pairs of false failures need 2 allowed" {
  set_time_limit(120s)
  (false_failures, outcomes) = each((1, (61, 4, 211)), (2, (276, 0, 0)))
  allowances = Allowances { false_passes: 1, false_failures }
  var right = 0, wrong = 0, refused = 0
  round = first_round_of(thousand_items(allowances))
  good = numbers(round.size).filter(at => not round[at].any(item => example_faults.has(item)))
  for index, second in good {
    for first in good[..index] {
      report = failing_falsely(allowances, first, second) catch :contradictions(_) {
        refused += 1
        continue
      }

      if report.faulty == example_faults { right += 1 } else { wrong += 1 }
    }
  }

  expect (right, wrong, refused) == outcomes
}
