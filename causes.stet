// Decides which contradictions are beyond the allowances, and so are the causes of a refusal.
//
// It only counts false failures, since too many false passes can't be seen directly. They clear a
// faulty item, whose failures then look false.

import ./decode { has_failed_falsely }
import ./evidence {
  Allowances, PoolResult, causes_refusal, is_contradicted, is_false_failure, times_failed_falsely,
}
import ./tally { Tallies, add_result, are_passes_in, count_for }

pub type Causes = every_contradiction | failures_at(Set<Size>)

// Takes the position of a contradiction's failed result.
internal fn Causes.has(self, failed: Size) -> Bool {
  match self {
    :every_contradiction => true
    :failures_at(positions) => positions.has(failed)
  }
}

pub spec fn are_causes_in<Item: Key + Copy + Owned>(
  causes: Causes,
  results: [PoolResult<Item>],
  allowances: Allowances,
) -> Bool {
  every at, pool in results {
    if is_contradicted(results, pool) {
      causes.has(at) == causes_refusal(results, allowances, pool)
    }
  }
}

internal fn find<Item: Key + Copy + Owned>(
  results: [PoolResult<Item>],
  passes: Tallies<Item>,
  allowances: Allowances,
) -> Causes {
  proved require are_passes_in(passes, results)

  claim are_causes_in(result, results, allowances)

  // With no allowances, one contradiction is too many, so they needn't be counted.
  if allowances == Allowances {} { return :every_contradiction }

  false_failures = false_failures_in(results, passes, allowances)
  var positions = Set<Size>()
  for at, pool in results {
    invariant every earlier in positions { earlier < at }

    // The causes among the results so far have been found.
    invariant every earlier in 0..at {
      positions.has(earlier) == causes_refusal(results, allowances, results[earlier])
    }

    if not false_failures.positions.has(at) { continue }
    if is_beyond_allowances(pool.members, false_failures.tallies, allowances) { positions.add(at) }
  }

  :failures_at(positions)
}

// Takes the members of a false failure. No allowance covers one that has none.
fn is_beyond_allowances<Item: Key + Copy + Owned>(
  members: [Item],
  false_failures: Tallies<Item>,
  allowances: Allowances,
) -> Bool {
  members.is_empty()
    or members.any(member => count_for(false_failures, member) > allowances.false_failures)
}

// Where the false failures are in the results, and how many of them each item is in.
data FalseFailures<Item: Key + Copy + Owned> { positions: Set<Size>, tallies: Tallies<Item> }

fn false_failures_in<Item: Key + Copy + Owned>(
  results: [PoolResult<Item>],
  passes: Tallies<Item>,
  allowances: Allowances,
) -> FalseFailures<Item> {
  proved require are_passes_in(passes, results)

  claim every at, pool in results {
    result.positions.has(at) == is_false_failure(results, allowances, pool)
  }

  claim every item: Item {
    count_for(result.tallies, item) == times_failed_falsely(results, allowances, item)
  }

  var positions = Set<Size>(), tallies = Tallies<Item>()
  for at, pool in results {
    invariant every earlier in positions { earlier < at }
    invariant every earlier in 0..at {
      positions.has(earlier) == is_false_failure(results, allowances, results[earlier])
    }

    invariant every _, tally in tallies { tally.latest < at }
    invariant every item: Item {
      count_for(tallies, item) == results[..at].count(
        earlier => is_false_failure(results, allowances, earlier) and earlier.members.has(item)
      )
    }

    if has_failed_falsely(pool, passes, allowances) {
      positions.add(at)
      add_result(edit tallies, pool.members, at)
    }
  }

  FalseFailures { positions, tallies }
}
