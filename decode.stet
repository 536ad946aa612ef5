// Works out which items are cleared, faulty and unresolved, and which results that overrules. The
// verdicts rest on the results and the allowances, and never on the expected number of faults.

import ./evidence {
  Allowances, PoolResult, accuses, is_cleared, is_convicted, is_overruled, is_unresolved,
  times_accused,
}
import ./tally { Tallies, add_result, are_passes_in, count_for }

pub data Verdicts<Item: Key + Copy + Owned> {
  cleared: List<Item>,
  faulty: List<Item>,
  unresolved: List<Item>,
}

internal fn verdicts<Item: Key + Copy + Owned>(
  items: [Item],
  results: [PoolResult<Item>],
  passes: Tallies<Item>,
  allowances: Allowances,
) -> Verdicts<Item> {
  proved require are_passes_in(passes, results)

  claim result.cleared == items.filter(item => is_cleared(results, allowances, item))
  claim result.faulty == items.filter(item => is_convicted(results, allowances, item))
  claim result.unresolved == items.filter(item => is_unresolved(results, allowances, item))

  accusations = accusations_in(results, passes, allowances)

  // Only an uncleared item is ever accused, so the order of the tests below doesn't matter.
  prove every item: Item {
    if is_cleared(results, allowances, item) { times_accused(results, allowances, item) == 0 }
  }

  var cleared = List<Item>(), faulty = List<Item>(), unresolved = List<Item>()
  for item in items {
    if has_passed_enough(passes, allowances, item) {
      cleared.push(item)
    } else if count_for(accusations, item) > allowances.false_failures {
      faulty.push(item)
    } else {
      unresolved.push(item)
    }
  }

  Verdicts { cleared, faulty, unresolved }
}

fn has_passed_enough<Item: Key + Copy + Owned>(
  passes: Tallies<Item>,
  allowances: Allowances,
  item: Item,
) -> Bool {
  count_for(passes, item) > allowances.false_passes
}

// Counts the failed pools in which each item is the sole uncleared member.
fn accusations_in<Item: Key + Copy + Owned>(
  results: [PoolResult<Item>],
  passes: Tallies<Item>,
  allowances: Allowances,
) -> Tallies<Item> {
  proved require are_passes_in(passes, results)

  claim every item: Item {
    count_for(result, item) == times_accused(results, allowances, item)
  }

  var accusations = Tallies<Item>()
  for at, pool in results {
    invariant every item: Item {
      count_for(accusations, item)
        == results[..at].count(earlier => accuses(results, allowances, earlier, item))
    }

    if pool.outcome is :failed and sole_uncleared(pool.members, passes, allowances) is some(item) {
      add_result(edit accusations, [item], at)
    }
  }

  accusations
}

// A member that's listed twice is still one item.
fn sole_uncleared<Item: Key + Copy + Owned>(
  members: [Item],
  passes: Tallies<Item>,
  allowances: Allowances,
) -> Item? {
  claim every item: Item {
    (result == item)
      == (members.has(item)
        and not has_passed_enough(passes, allowances, item)
        and every other in members {
          other == item or has_passed_enough(passes, allowances, other)
        })
  }

  suspect = try members.first_where(member => not has_passed_enough(passes, allowances, member))
  is_alone =
    members.all(member => member == suspect or has_passed_enough(passes, allowances, member))
  if is_alone { suspect } else { none }
}

// Whether the pool failed, though every one of its members is cleared.
internal fn has_failed_falsely<Item: Key + Copy + Owned>(
  pool: PoolResult<Item>,
  passes: Tallies<Item>,
  allowances: Allowances,
) -> Bool {
  pool.outcome is :failed
    and pool.members.all(member => has_passed_enough(passes, allowances, member))
}

// Returns the positions of the results that the verdicts show to be wrong.
internal fn overruled<Item: Key + Copy + Owned>(
  results: [PoolResult<Item>],
  passes: Tallies<Item>,
  allowances: Allowances,
  faulty: [Item],
) -> List<Size> {
  proved require are_passes_in(passes, results)
  proved require every pool in results {
    every member in pool.members {
      faulty.has(member) == is_convicted(results, allowances, member)
    }
  }

  claim are_all_overruled(results, allowances, result)

  faults = Set.of(faulty)
  var positions = List<Size>()
  for at, pool in results {
    is_wrong = match pool.outcome {
      :passed => pool.members.any(member => faults.has(member))
      :failed => has_failed_falsely(pool, passes, allowances)
    }

    if is_wrong { positions.push(at) }
  }

  positions
}

// Whether these are just the positions of the overruled results, in rising order.
pub spec fn are_all_overruled<Item: Key + Copy + Owned>(
  results: [PoolResult<Item>],
  allowances: Allowances,
  positions: [Size],
) -> Bool {
  (every at in positions { at < results.size })
    and (every i in 1..positions.size { positions[i - 1] < positions[i] })
    and every at, pool in results { positions.has(at) == is_overruled(results, allowances, pool) }
}
