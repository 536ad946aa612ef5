// The results of tests, and the words in which the claims state what follows from them.

pub type Outcome = passed | failed

pub data PoolResult<Item: Key + Copy + Owned> { members: List<Item>, outcome: Outcome }

pub type Allowance = Int where it >= 0

// How often the tests may be wrong. Both count for each item, but most first-round pools share an
// item, so the safe choice is the number of errors that's expected in the whole search.
pub data Allowances {
  // The most passed pools that any one faulty item may be in.
  false_passes: Allowance = 0,

  // The most failed pools with no faulty member that any one item may be in.
  false_failures: Allowance = 0,
}

pub spec fn names_only<Item: Key + Copy + Owned>(
  results: [PoolResult<Item>],
  items: [Item],
) -> Bool {
  every pool in results {
    every member in pool.members { items.has(member) }
  }
}

// Whether results[position].members[member] is the first member that isn't one of the items.
pub spec fn is_first_unknown<Item: Key + Copy + Owned>(
  results: [PoolResult<Item>],
  items: [Item],
  position: Int,
  member: Int,
) -> Bool {
  0 <= position < results.size
    and names_only(results[..position], items)
    and results[position].members.find_where(item => not items.has(item)) == member
}

pub spec fn is_latest_pass<Item: Key + Copy + Owned>(
  results: [PoolResult<Item>],
  at: Int,
  item: Item,
) -> Bool {
  is_pass_of(results, at, item)
    and every later in at + 1..results.size { not is_pass_of(results, later, item) }
}

// Whether results[at] passed with the item in it. That alone may not be enough to clear the item.
pub spec fn is_pass_of<Item: Key + Copy + Owned>(
  results: [PoolResult<Item>],
  at: Int,
  item: Item,
) -> Bool {
  0 <= at < results.size and results[at].outcome is :passed and results[at].members.has(item)
}

pub spec fn times_passed<Item: Key + Copy + Owned>(results: [PoolResult<Item>], item: Item) -> Int {
  results.count(pool => pool.outcome is :passed and pool.members.has(item))
}

pub spec fn is_cleared<Item: Key + Copy + Owned>(
  results: [PoolResult<Item>],
  allowances: Allowances,
  item: Item,
) -> Bool {
  times_passed(results, item) > allowances.false_passes
}

// Whether the pool failed, with the item as its sole uncleared member.
pub spec fn accuses<Item: Key + Copy + Owned>(
  results: [PoolResult<Item>],
  allowances: Allowances,
  pool: PoolResult<Item>,
  item: Item,
) -> Bool {
  pool.outcome is :failed
    and pool.members.has(item)
    and not is_cleared(results, allowances, item)
    and every other in pool.members { other == item or is_cleared(results, allowances, other) }
}

pub spec fn times_accused<Item: Key + Copy + Owned>(
  results: [PoolResult<Item>],
  allowances: Allowances,
  item: Item,
) -> Int {
  results.count(pool => accuses(results, allowances, pool, item))
}

pub spec fn is_convicted<Item: Key + Copy + Owned>(
  results: [PoolResult<Item>],
  allowances: Allowances,
  item: Item,
) -> Bool {
  times_accused(results, allowances, item) > allowances.false_failures
}

pub spec fn is_unresolved<Item: Key + Copy + Owned>(
  results: [PoolResult<Item>],
  allowances: Allowances,
  item: Item,
) -> Bool {
  not is_cleared(results, allowances, item) and not is_convicted(results, allowances, item)
}

// Whether the pool failed, though each of its members has been in a pool that passed.
pub spec fn is_contradicted<Item: Key + Copy + Owned>(
  results: [PoolResult<Item>],
  pool: PoolResult<Item>,
) -> Bool {
  pool.outcome is :failed and every member in pool.members { times_passed(results, member) >= 1 }
}

// Whether the pool failed, though every one of its members is cleared.
pub spec fn is_false_failure<Item: Key + Copy + Owned>(
  results: [PoolResult<Item>],
  allowances: Allowances,
  pool: PoolResult<Item>,
) -> Bool {
  pool.outcome is :failed
    and every member in pool.members { is_cleared(results, allowances, member) }
}

pub spec fn times_failed_falsely<Item: Key + Copy + Owned>(
  results: [PoolResult<Item>],
  allowances: Allowances,
  item: Item,
) -> Int {
  results.count(pool => is_false_failure(results, allowances, pool) and pool.members.has(item))
}

// Whether no set of faults could give these results within the allowances.
pub spec fn is_impossible<Item: Key + Copy + Owned>(
  results: [PoolResult<Item>],
  allowances: Allowances,
) -> Bool {
  (any pool in results { pool.outcome is :failed and pool.members.is_empty() }) or any item: Item {
    times_failed_falsely(results, allowances, item) > allowances.false_failures
  }
}

// Whether the pool is a false failure that's empty, or has a member that's in too many of them.
pub spec fn causes_refusal<Item: Key + Copy + Owned>(
  results: [PoolResult<Item>],
  allowances: Allowances,
  pool: PoolResult<Item>,
) -> Bool {
  is_false_failure(results, allowances, pool)
    and (pool.members.is_empty() or any member in pool.members {
      times_failed_falsely(results, allowances, member) > allowances.false_failures
    })
}

// If no failure may be false, then one that is makes the results impossible.
pub proof fn no_failure_is_false<Item: Key + Copy + Owned>(
  results: [PoolResult<Item>],
  allowances: Allowances,
) {
  require allowances.false_failures == 0, not is_impossible(results, allowances)

  claim every pool in results { not is_false_failure(results, allowances, pool) } by {
    if not pool.members.is_empty() {
      prove times_failed_falsely(results, allowances, pool.members[0]) == 0
    }
  }
}

// Whether the verdicts show that this result is wrong.
pub spec fn is_overruled<Item: Key + Copy + Owned>(
  results: [PoolResult<Item>],
  allowances: Allowances,
  pool: PoolResult<Item>,
) -> Bool {
  is_false_failure(results, allowances, pool)
    or (pool.outcome is :passed
      and any member in pool.members { is_convicted(results, allowances, member) })
}

// A faulty item that has passed contradicts each failure that it's accused by.
pub proof fn only_contradictions_overrule<Item: Key + Copy + Owned>(
  results: [PoolResult<Item>],
  allowances: Allowances,
) {
  claim if any pool in results { is_overruled(results, allowances, pool) } {
    any pool in results { is_contradicted(results, pool) }
  }

  if results.first_where(pool => is_overruled(results, allowances, pool)) is some(wrong)
      and wrong.outcome is :passed
      and wrong.members.first_where(member => is_convicted(results, allowances, member))
        is some(fault) {
    prove any pool in results { accuses(results, allowances, pool, fault) }
  }
}

// The same items, each listed once.
pub spec fn distinct<Item: Exact>(members: [Item]) -> [Item] {
  claim result.all_distinct(item => item)
  claim every item in result { members.has(item) }
  claim every member in members { result.has(member) }

  last = members.last() else return []
  before = distinct(members[..members.size - 1])
  if before.has(last) { before } else { before + [last] }
}

// The items that a failure's suspicion is spread over, which are its uncleared members. If a known
// fault explains it, those are no likelier to be faulty than the rest, so every member counts.
pub spec fn suspects_in<Item: Key + Copy + Owned>(
  results: [PoolResult<Item>],
  allowances: Allowances,
  pool: PoolResult<Item>,
) -> [Item] {
  if any member in pool.members { is_convicted(results, allowances, member) } {
    distinct(pool.members)
  } else {
    distinct(pool.members).filter(member => not is_cleared(results, allowances, member))
  }
}
