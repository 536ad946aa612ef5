// Claims about a whole search, in which a simulated tester runs each round that the package plans.
// progress.stet has the reason why the rounds end. Callers can't import this module.

// `claim terminates` would count a panic as an end.
must not panic

import random { Rng }
import ./evidence {
  is_cleared, is_convicted, is_impossible, is_overruled, is_unresolved, names_only,
}
import ./lemmas { the_rules_are_sound }
import ./pools { PoolResult, Report, ResultsError, Screening }
import ./progress {
  a_round_makes_progress, makes_progress, most_tests, tests_left, times_tested, total_tests_left,
}
import ./truth { is_explained_by, is_true, stays_within, true_results_stay_within }

// A whole search finds every fault, clears everything else and overrules just the wrong results, so
// long as its tester stays within the allowances. One who makes no mistakes always does.
pub fn a_search_survives_allowed_errors(
  screening: Screening<Text>,
  faults: [Text],
  mistakes: [Int],
  edit rng: Rng,
) -> ProofOnly<Bool> {
  claim terminates
  claim succeeds and result

  first = run_tests(screening.first_round(edit rng), 0, faults, mistakes)
  search = follow_rounds(screening, first, faults, mistakes)
  proof true_results_stay_within(first + search.added, screening.allowances, faults)
  proof_only(
    if stays_within(first + search.added, screening.allowances, faults) {
      search.report is some(report)
        and finds_exactly(report, screening.items, faults)
        and overrules_exactly(report, first + search.added, faults)
    } else {
      not mistakes.is_empty()
    }
  )
}

spec fn finds_exactly(report: Report<Text>, items: [Text], faults: [Text]) -> Bool {
  report.faulty == items.filter(item => faults.has(item))
    and report.cleared == items.filter(item => not faults.has(item))
}

spec fn overrules_exactly(
  report: Report<Text>,
  results: [PoolResult<Text>],
  faults: [Text],
) -> Bool {
  every at, pool in results { report.overruled.has(at) != is_true(pool, faults) }
}

// There's no report if the search ended with a refusal.
pub data Search { report: Report<Text>?, added: List<PoolResult<Text>>, rounds: Int }

// Runs the rounds that `interpret` plans, starting from any results. The tester gets the outcome
// wrong for the results whose positions are in `mistakes`, so this covers every possible tester.
pub fn follow_rounds(
  screening: Screening<Text>,
  earlier: [PoolResult<Text>],
  faults: [Text],
  mistakes: [Int],
) -> Search fails ResultsError {
  spec items = screening.items
  spec allowances = screening.allowances
  spec largest = screening.limits.max_pool_size

  proved require names_only(earlier, screening.items)

  claim terminates
  claim succeeds
  claim if succeeds and result.report is some(report) { report.unresolved.is_empty() }
  claim if succeeds and mistakes.is_empty() { is_explained_by(result.added, faults) }
  claim if succeeds and stays_within(earlier + result.added, allowances, faults) {
    result.report is some(report)
      and finds_exactly(report, items, faults)
      and overrules_exactly(report, earlier + result.added, faults)
  }

  claim if succeeds {
    every item in items {
      times_tested(result.added, item) <= most_tests(allowances, largest)
    }
  }

  claim if succeeds and screening.limits.max_pools is none {
    result.rounds <= most_tests(allowances, largest)
  }

  var results = copy earlier, added = List<PoolResult<Text>>(), rounds = 0
  loop {
    decreases total_tests_left(results, allowances, items, largest)
    invariant results == earlier + added
    invariant every item in items {
      times_tested(added, item) + tests_left(results, allowances, item, largest)
        <= most_tests(allowances, largest)
    }

    invariant if screening.limits.max_pools is none {
      every item in items {
        if is_unresolved(results, allowances, item) {
          rounds + tests_left(results, allowances, item, largest) <= most_tests(allowances, largest)
        }
      }
    }

    later = run_next_round(screening, results, faults, mistakes) catch :contradictions(_) {
      return Search { report: none, added, rounds }
    }

    if later.is_empty() { break }
    results.extend(later)
    added.extend(later)
    rounds += 1
  }

  Search { report: last_report(screening, results, faults), added, rounds }
}

fn run_next_round(
  screening: Screening<Text>,
  results: [PoolResult<Text>],
  faults: [Text],
  mistakes: [Int],
) -> List<PoolResult<Text>> fails ResultsError {
  spec items = screening.items
  spec allowances = screening.allowances
  spec largest = screening.limits.max_pool_size

  proved require names_only(results, screening.items)

  claim if fails {
    fails :contradictions(_) and not stays_within(results, allowances, faults)
  }

  claim if succeeds {
    names_only(result, items) and not is_impossible(results, allowances)
  }

  claim if succeeds and mistakes.is_empty() { is_explained_by(result, faults) }
  claim if succeeds {
    result.is_empty() == every item in items { not is_unresolved(results, allowances, item) }
  }

  claim if succeeds and not result.is_empty() {
    makes_progress(results, result, allowances, items, largest)
  }

  claim if succeeds and screening.limits.max_pools is none {
    every item in items {
      if is_unresolved(results, allowances, item) { times_tested(result, item) == 1 }
    }
  }

  proof if stays_within(results, allowances, faults) {
    the_rules_are_sound(results, allowances, faults)
  }

  round = screening.interpret(results).next_round
  later = run_tests(round, results.size, faults, mistakes)
  prove every item in items {
    times_tested(later, item) == round.count(pool => pool.has(item))
  }

  proof if not later.is_empty() {
    a_round_makes_progress(results, later, allowances, items, largest)
  }

  later
}

fn last_report(
  screening: Screening<Text>,
  results: [PoolResult<Text>],
  faults: [Text],
) -> Report<Text> fails ResultsError {
  spec allowances = screening.allowances

  proved require names_only(results, screening.items),
    not is_impossible(results, screening.allowances)
  proved require every item in screening.items {
    not is_unresolved(results, screening.allowances, item)
  }

  claim succeeds and result.unresolved.is_empty()
  claim if stays_within(results, allowances, faults) {
    succeeds
      and finds_exactly(result, screening.items, faults)
      and overrules_exactly(result, results, faults)
  }

  report = screening.interpret(results)
  proof if stays_within(results, allowances, faults) {
    the_rules_are_sound(results, allowances, faults)
    prove every item in screening.items {
      is_convicted(results, allowances, item) == faults.has(item)
        and is_cleared(results, allowances, item) != faults.has(item)
    }

    prove every pool in results {
      is_overruled(results, allowances, pool) != is_true(pool, faults)
    }
  }

  report
}

fn run_tests(
  round: [List<Text>],
  first_position: Size,
  faults: [Text],
  mistakes: [Int],
) -> List<PoolResult<Text>> {
  claim result.map(pool => pool.members) == round
  claim if mistakes.is_empty() { is_explained_by(result, faults) }

  List.filled_by(round.size, at => {
    has_failed = round[at].any(item => faults.has(item)) != mistakes.has(first_position + at)
    PoolResult { members: round[at], outcome: if has_failed { :failed } else { :passed } }
  })
}
