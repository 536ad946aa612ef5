// Claims about the harm that a call of `interpret` must never do. They're mostly worded in terms of
// which items are really faulty, and not the decoder's rules. Callers can't import this module.

// A claim says nothing about a call that panics.
must not panic

import ./decode { Verdicts }
import ./evidence {
  accuses, causes_refusal, is_cleared, is_contradicted, is_unresolved, names_only,
  no_failure_is_false, times_failed_falsely,
}
import ./lemmas {
  a_suspect_is_left_out, is_passed_blank, passed_blanks_are_no_evidence, the_rest_are_possible,
  the_rules_are_sound,
}
import ./pools { PoolResult, Screening }

// Importing this has its claims proved along with these.
import ./proved_search
import ./truth {
  allows_no_errors, is_explained_by, is_true, stays_within, true_results_stay_within,
  wrong_failures,
}

// Results that are within the allowances are never refused. No faulty item is cleared, no good item
// is blamed, and no true result is overruled.
pub fn allowed_errors_do_no_harm(
  screening: Screening<Text>,
  results: [PoolResult<Text>],
  faults: [Text],
) -> ProofOnly<Bool> {
  proved require names_only(results, screening.items)
  proved require stays_within(results, screening.allowances, faults)

  claim succeeds and result

  proof the_rules_are_sound(results, screening.allowances, faults)
  report = screening.interpret(results)
  proof_only(
    (every item in report.cleared { not faults.has(item) })
      and (every item in report.faulty { faults.has(item) })
      and every at in report.overruled { at < results.size and not is_true(results[at], faults) }
  )
}

// Results are accepted only if some set of faults could give them within the allowances. The items
// that aren't cleared would do. If no errors are allowed, the results could then all be true.
pub fn accepted_results_are_possible(
  screening: Screening<Text>,
  results: [PoolResult<Text>],
) -> ProofOnly<Bool> {
  spec allowances = screening.allowances

  claim if succeeds { result }

  report = screening.interpret(results)
  faults = screening.items.filter(item => not report.cleared.has(item))
  prove every pool in results {
    every member in pool.members {
      faults.has(member) != is_cleared(results, allowances, member)
    }
  }

  prove every item: Text {
    wrong_failures(results, faults, item) == times_failed_falsely(results, allowances, item)
  }

  prove stays_within(results, allowances, faults)
  proof true_results_stay_within(results, allowances, faults)
  proof_only(
    stays_within(results, allowances, faults)
      and if allows_no_errors(allowances) { is_explained_by(results, faults) }
  )
}

// If no errors are allowed, any contradiction is a refusal.
pub fn exact_reports_list_no_errors(
  screening: Screening<Text>,
  results: [PoolResult<Text>],
) -> Bool {
  claim if succeeds and allows_no_errors(screening.allowances) { result }

  report = screening.interpret(results)

  // With no false passes, a contradiction's members are all cleared, so it would be a false
  // failure.
  proof if allows_no_errors(screening.allowances) {
    no_failure_is_false(results, screening.allowances)
    prove every pool in results { not is_contradicted(results, pool) }
  }

  report.contradictions.is_empty() and report.overruled.is_empty()
}

// A refusal's causes are all that stands in the way: without their failed results, the rest would
// be accepted.
pub fn the_causes_explain_a_refusal(screening: Screening<Text>, results: [PoolResult<Text>]) {
  spec allowances = screening.allowances

  proved require names_only(results, screening.items)

  claim succeeds

  _ = screening.interpret(results) catch :contradictions(found) {
    var rest = List<PoolResult<Text>>()
    for at, pool in results {
      invariant rest
        == results[..at].filter(earlier => not causes_refusal(results, allowances, earlier))

      if not found.any(each => each.is_cause and each.failed == at) { rest.push(pool) }
    }

    proof the_rest_are_possible(results, rest, allowances)
    _ = screening.interpret(rest)
  }
}

// Every item gets exactly one verdict.
pub fn no_item_is_lost(
  screening: Screening<Text>,
  results: [PoolResult<Text>],
  item: Text,
) -> Bool {
  claim if succeeds { result }

  report = screening.interpret(results)
  Int(report.cleared.has(item)) + Int(report.faulty.has(item)) + Int(report.unresolved.has(item))
    == Int(screening.items.has(item))
}

// Taking out the blanks that passed, wherever they are, changes neither the verdicts nor whether
// the results are refused. So adding some doesn't either.
pub fn passed_blanks_change_no_verdict(
  screening: Screening<Text>,
  results: [PoolResult<Text>],
) -> Bool {
  claim result

  rest = results.filter(pool => not is_passed_blank(pool))
  proof passed_blanks_are_no_evidence(results, rest, screening.allowances)
  verdicts_on(screening, rest) == verdicts_on(screening, results)
}

// Returns none if the results are refused.
fn verdicts_on(screening: Screening<Text>, results: [PoolResult<Text>]) -> Verdicts<Text>? {
  report = screening.interpret(results) catch _ { return none }
  Verdicts { cleared: report.cleared, faulty: report.faulty, unresolved: report.unresolved }
}

// If no errors are allowed, an item stays unresolved only if the results could be true both with it
// faulty and with it good.
pub fn unresolved_items_are_in_doubt(
  screening: Screening<Text>,
  results: [PoolResult<Text>],
  item: Text,
) -> ProofOnly<Bool> {
  spec allowances = screening.allowances

  proved require allows_no_errors(screening.allowances)

  claim if succeeds { result }

  report = screening.interpret(results)
  proof no_failure_is_false(results, allowances)
  with_it = screening.items.filter(other => not report.cleared.has(other))
  without_it = with_it.filter(other => other != item)
  prove every pool in results {
    every member in pool.members {
      with_it.has(member) != is_cleared(results, allowances, member)
    }
  }

  prove is_explained_by(results, with_it)
  prove if report.unresolved.has(item) {
    is_unresolved(results, allowances, item) and with_it.has(item)
  }

  prove if report.unresolved.has(item) {
    every pool in results { not accuses(results, allowances, pool, item) }
  }

  prove if report.unresolved.has(item) { is_explained_by(results, without_it) }
  proof_only(
    if report.unresolved.has(item) {
      with_it.has(item)
        and is_explained_by(results, with_it)
        and is_explained_by(results, without_it)
    }
  )
}

// If no errors are allowed, no test is planned whose outcome is already known, apart from the
// blanks. Some set of faults that would give these results would fail the pool, and another would
// pass it.
pub fn no_test_is_wasted(
  screening: Screening<Text>,
  results: [PoolResult<Text>],
  pool: [Text],
) -> ProofOnly<Bool> {
  spec allowances = screening.allowances

  proved require allows_no_errors(screening.allowances)
  proved require screening.blanks == 0 or not pool.is_empty()

  claim if succeeds { result }

  report = screening.interpret(results)
  proof no_failure_is_false(results, allowances)
  failing = screening.items.filter(item => not report.cleared.has(item))
  passing = failing.filter(item => not pool.has(item))
  prove if report.next_round.has(pool) {
    pool.size >= 1 and every item in pool { report.unresolved.has(item) }
  }

  prove every item in report.unresolved { failing.has(item) }
  prove if report.next_round.has(pool) { failing.has(pool[0]) }
  prove if report.next_round.has(pool) {
    every earlier in results {
      if earlier.outcome is :failed {
        any member in earlier.members {
          not is_cleared(results, allowances, member) and not pool.has(member)
        }
      }
    }
  } by {
    a_suspect_is_left_out(results, allowances, pool)
  }

  prove every earlier in results {
    every member in earlier.members {
      failing.has(member) != is_cleared(results, allowances, member)
    }
  }

  prove is_explained_by(results, failing)
  prove if report.next_round.has(pool) { is_explained_by(results, passing) }

  proof_only(
    if report.next_round.has(pool) {
      (any member in pool { failing.has(member) })
        and is_explained_by(results, failing)
        and is_explained_by(results, passing)
    }
  )
}
