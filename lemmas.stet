// The lemmas behind the claims in proved.stet and proved_search.stet. Each is about the rules in
// evidence.stet or follow_up.stet, and not about a call of the package.

import ./evidence {
  Allowances, PoolResult, accuses, causes_refusal, is_cleared, is_convicted, is_false_failure,
  is_impossible, is_unresolved, suspects_in, times_accused, times_failed_falsely, times_passed,
}
import ./follow_up { narrows }
import ./truth { stays_within, wrong_failures }

// What the decoder's rules come to, if the tester stays within the allowances.
pub proof fn the_rules_are_sound(
  results: [PoolResult<Text>],
  allowances: Allowances,
  faults: [Text],
) {
  require stays_within(results, allowances, faults)

  claim every fault in faults { not is_cleared(results, allowances, fault) }
  claim every item: Text {
    if is_convicted(results, allowances, item) { faults.has(item) }
  }

  claim not is_impossible(results, allowances)

  // A real fault has too few passes to be cleared.
  prove every fault in faults { not is_cleared(results, allowances, fault) }

  // So a failure that accuses a good item is really wrong.
  prove every item: Text {
    if not faults.has(item) {
      results.count(pool => accuses(results, allowances, pool, item))
        <= wrong_failures(results, faults, item)
    }
  }

  // And so is one whose members are all cleared.
  prove every item: Text {
    times_failed_falsely(results, allowances, item) <= wrong_failures(results, faults, item)
  }
}

pub proof fn the_rest_are_possible(
  results: [PoolResult<Text>],
  rest: [PoolResult<Text>],
  allowances: Allowances,
) {
  require rest == results.filter(pool => not causes_refusal(results, allowances, pool))

  claim not is_impossible(rest, allowances)

  // Only failures are taken out, so the same items are cleared.
  prove every item: Text { times_passed(rest, item) == times_passed(results, item) }

  // No item gains a false failure, and one that had too many loses them all.
  prove every item: Text {
    times_failed_falsely(rest, allowances, item) <= times_failed_falsely(results, allowances, item)
  }

  prove every item: Text {
    if times_failed_falsely(results, allowances, item) > allowances.false_failures {
      times_failed_falsely(rest, allowances, item) == 0
    }
  }
}

pub fn is_passed_blank(pool: PoolResult<Text>) -> Bool {
  pool.outcome is :passed and pool.members.is_empty()
}

// Every count that the verdicts rest on is of pools that hold some item.
pub proof fn passed_blanks_are_no_evidence(
  results: [PoolResult<Text>],
  rest: [PoolResult<Text>],
  allowances: Allowances,
) {
  require rest == results.filter(pool => not is_passed_blank(pool))

  claim every item: Text {
    is_cleared(rest, allowances, item) == is_cleared(results, allowances, item)
  }

  claim every item: Text {
    is_convicted(rest, allowances, item) == is_convicted(results, allowances, item)
  }

  claim is_impossible(rest, allowances) == is_impossible(results, allowances)

  prove every item: Text { times_passed(rest, item) == times_passed(results, item) }

  prove every item: Text {
    times_accused(rest, allowances, item) == times_accused(results, allowances, item)
  }

  prove every item: Text {
    times_failed_falsely(rest, allowances, item) == times_failed_falsely(results, allowances, item)
  }
}

// If no failure may be false, a planned pool never holds all the uncleared members of a failed one.
// So it could pass.
pub proof fn a_suspect_is_left_out(
  results: [PoolResult<Text>],
  allowances: Allowances,
  planned: [Text],
) {
  require allowances.false_failures == 0
  require narrows(planned, results, allowances),
    every item in planned { is_unresolved(results, allowances, item) }
  require every pool in results { not is_false_failure(results, allowances, pool) }

  claim every pool in results {
    if pool.outcome is :failed {
      any member in pool.members {
        not is_cleared(results, allowances, member) and not planned.has(member)
      }
    }
  }

  prove every pool in results {
    if pool.outcome is :failed {
      any member in pool.members {
        not is_cleared(results, allowances, member) and not planned.has(member)
      }
    }
  } by {
    suspects = suspects_in(results, allowances, pool)
    if every member in pool.members {
      is_cleared(results, allowances, member) or planned.has(member)
    } {
      prove not any member in pool.members { is_convicted(results, allowances, member) }
      prove suspects.size >= 2
      pigeonhole(suspects, item => item, planned)
    }
  }
}
