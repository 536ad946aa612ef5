// Claims about the harm that must never happen. Those on public functions are worded in terms of
// which items are really faulty, and not the decoder's rules. Callers can't import this module.

// `claim terminates` would count a panic as an end.
must not panic

import random { Rng }
import ./evidence { is_cleared, is_convicted, is_unresolved, names_only }
import ./pools { PoolResult, Report, ResultsError, Screening }
import ./progress {
  a_round_makes_progress, a_suspect_is_left_out, exact, halvings, makes_progress, tests_left,
  times_tested, total_tests_left,
}

// Whether a tester who never errs would give these results, if these were the faulty items.
spec fn is_explained_by(results: [PoolResult<Text>], faults: [Text]) -> Bool {
  every pool in results {
    (pool.outcome is :failed) == any member in pool.members { faults.has(member) }
  }
}

// True results are never refused, no faulty item is cleared, and no good item is blamed.
pub fn true_results_give_true_verdicts(
  screening: Screening<Text>,
  results: [PoolResult<Text>],
  faults: [Text],
) -> Bool {
  proved require names_only(results, screening.items), is_explained_by(results, faults)

  claim succeeds and result

  report = screening.interpret(results)
  report.cleared.all(item => not faults.has(item)) and report.faulty.all(item => faults.has(item))
}

// Results are accepted only if they could all be true. The items that aren't cleared would do as
// the faults.
pub fn accepted_results_could_be_true(
  screening: Screening<Text>,
  results: [PoolResult<Text>],
) -> ProofOnly<Bool> {
  claim if succeeds { result }

  report = screening.interpret(results)
  faults = screening.items.filter(item => not report.cleared.has(item))
  proof_only(is_explained_by(results, faults))
}

// Every item gets exactly one verdict.
pub fn no_item_is_lost(
  screening: Screening<Text>,
  results: [PoolResult<Text>],
  item: Text,
) -> Bool {
  claim if succeeds { result }

  report = screening.interpret(results)
  Int(report.cleared.has(item)) + Int(report.faulty.has(item)) + Int(report.unresolved.has(item))
    == Int(screening.items.has(item))
}

// An item stays unresolved only if the results could be true both with it faulty and with it good.
pub fn unresolved_items_are_in_doubt(
  screening: Screening<Text>,
  results: [PoolResult<Text>],
  item: Text,
) -> ProofOnly<Bool> {
  claim if succeeds { result }

  report = screening.interpret(results)
  with_it = screening.items.filter(other => not report.cleared.has(other))
  without_it = with_it.filter(other => other != item)
  prove every pool in results {
    every member in pool.members { with_it.has(member) != is_cleared(results, exact, member) }
  }

  prove is_explained_by(results, with_it)
  prove if report.unresolved.has(item) { is_unresolved(results, exact, item) and with_it.has(item) }
  prove if report.unresolved.has(item) { is_explained_by(results, without_it) }
  proof_only(
    if report.unresolved.has(item) {
      with_it.has(item)
        and is_explained_by(results, with_it)
        and is_explained_by(results, without_it)
    }
  )
}

// No test is planned whose outcome is already known. Some set of faults that would give these
// results would fail the pool, and another would pass it.
pub fn no_test_is_wasted(
  screening: Screening<Text>,
  results: [PoolResult<Text>],
  pool: [Text],
) -> ProofOnly<Bool> {
  claim if succeeds { result }

  report = screening.interpret(results)
  failing = screening.items.filter(item => not report.cleared.has(item))
  passing = failing.filter(item => not pool.has(item))
  prove if report.next_round.has(pool) {
    pool.size >= 1 and every item in pool { report.unresolved.has(item) }
  }

  prove every item in report.unresolved { failing.has(item) }
  prove if report.next_round.has(pool) { failing.has(pool[0]) }
  prove if report.next_round.has(pool) {
    every earlier in results {
      if earlier.outcome is :failed {
        any member in earlier.members {
          not is_cleared(results, exact, member) and not pool.has(member)
        }
      }
    }
  } by {
    a_suspect_is_left_out(results, pool)
  }

  prove every earlier in results {
    every member in earlier.members { failing.has(member) != is_cleared(results, exact, member) }
  }

  prove is_explained_by(results, failing)
  prove if report.next_round.has(pool) { is_explained_by(results, passing) }

  proof_only(
    if report.next_round.has(pool) {
      (any member in pool { failing.has(member) })
        and is_explained_by(results, failing)
        and is_explained_by(results, passing)
    }
  )
}

// A whole search with a tester who never errs finds every fault, and clears everything else.
pub fn a_search_finds_every_fault(
  screening: Screening<Text>,
  faults: [Text],
  edit rng: Rng,
) -> Report<Text> {
  claim terminates
  claim succeeds and finds_exactly(result, screening.items, faults)

  results = run_tests(screening.first_round(edit rng), 0, faults, [])
  follow_rounds(screening, results, faults, []).report
}

spec fn finds_exactly(report: Report<Text>, items: [Text], faults: [Text]) -> Bool {
  report.faulty == items.filter(item => faults.has(item))
    and report.cleared == items.filter(item => not faults.has(item))
}

pub data Search { report: Report<Text>, added: List<PoolResult<Text>>, rounds: Int }

// Runs the rounds that `interpret` plans, starting from any results. The tester gets the outcome
// wrong for the results whose positions are in `mistakes`, so this covers every possible tester.
pub fn follow_rounds(
  screening: Screening<Text>,
  earlier: [PoolResult<Text>],
  faults: [Text],
  mistakes: [Int],
) -> Search fails ResultsError {
  spec items = screening.items
  spec largest = screening.limits.max_pool_size
  spec is_true = mistakes.is_empty() and is_explained_by(earlier, faults)

  proved require names_only(earlier, screening.items)

  claim terminates
  claim if fails { fails :contradictions(_) }
  claim if succeeds { result.report.unresolved.is_empty() }
  claim if is_true { succeeds and finds_exactly(result.report, items, faults) }
  claim if succeeds {
    every item in items { times_tested(result.added, item) <= halvings(largest) }
  }

  claim if succeeds and screening.limits.max_pools is none { result.rounds <= halvings(largest) }

  var results = copy earlier, added = List<PoolResult<Text>>(), rounds = 0
  loop {
    decreases total_tests_left(results, items, largest)
    invariant if is_true { is_explained_by(results, faults) }
    invariant every item in items {
      times_tested(added, item) + tests_left(results, item, largest) <= halvings(largest)
    }

    invariant if screening.limits.max_pools is none {
      every item in items {
        if is_unresolved(results, exact, item) {
          rounds + tests_left(results, item, largest) <= halvings(largest)
        }
      }
    }

    later = run_next_round(screening, results, faults, mistakes)
    if later.is_empty() { break }
    results.extend(later)
    added.extend(later)
    rounds += 1
  }

  Search { report: last_report(screening, results, faults), added, rounds }
}

fn run_next_round(
  screening: Screening<Text>,
  results: [PoolResult<Text>],
  faults: [Text],
  mistakes: [Int],
) -> List<PoolResult<Text>> fails ResultsError {
  spec items = screening.items
  spec largest = screening.limits.max_pool_size

  proved require names_only(results, screening.items)

  claim if fails {
    fails :contradictions(_) and not is_explained_by(results, faults)
  }

  claim if succeeds { names_only(result, items) }
  claim if succeeds and mistakes.is_empty() { is_explained_by(result, faults) }
  claim if succeeds {
    result.is_empty() == every item in items { not is_unresolved(results, exact, item) }
  }

  claim if succeeds and not result.is_empty() { makes_progress(results, result, items, largest) }
  claim if succeeds and screening.limits.max_pools is none {
    every item in items {
      if is_unresolved(results, exact, item) { times_tested(result, item) == 1 }
    }
  }

  round = screening.interpret(results).next_round
  later = run_tests(round, results.size, faults, mistakes)
  prove every item in items {
    times_tested(later, item) == round.count(pool => pool.has(item))
  }

  proof if not later.is_empty() { a_round_makes_progress(results, later, items, largest) }
  later
}

fn last_report(
  screening: Screening<Text>,
  results: [PoolResult<Text>],
  faults: [Text],
) -> Report<Text> fails ResultsError {
  proved require names_only(results, screening.items)
  proved require every item in screening.items { not is_unresolved(results, exact, item) }

  claim if fails { fails :contradictions(_) }
  claim if succeeds { result.unresolved.is_empty() }
  claim if is_explained_by(results, faults) {
    succeeds and finds_exactly(result, screening.items, faults)
  }

  report = screening.interpret(results)
  prove if is_explained_by(results, faults) {
    every item in screening.items {
      is_convicted(results, exact, item) == faults.has(item)
        and is_cleared(results, exact, item) != faults.has(item)
    }
  }

  report
}

fn run_tests(
  round: [List<Text>],
  first_position: Size,
  faults: [Text],
  mistakes: [Int],
) -> List<PoolResult<Text>> {
  claim result.map(pool => pool.members) == round
  claim if mistakes.is_empty() { is_explained_by(result, faults) }

  List.filled_by(round.size, at => {
    has_failed = round[at].any(item => faults.has(item)) != mistakes.has(first_position + at)
    PoolResult { members: round[at], outcome: if has_failed { :failed } else { :passed } }
  })
}
