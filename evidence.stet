// The results of tests, and the words in which the claims state what follows from them.

pub type Outcome = passed | failed

pub data PoolResult<Item: Key + Copy + Owned> { members: List<Item>, outcome: Outcome }

pub spec fn names_only<Item: Key + Copy + Owned>(
  results: [PoolResult<Item>],
  items: [Item],
) -> Bool {
  every pool in results {
    every member in pool.members { items.has(member) }
  }
}

// Whether results[position].members[member] is the first member that isn't one of the items.
pub spec fn is_first_unknown<Item: Key + Copy + Owned>(
  results: [PoolResult<Item>],
  items: [Item],
  position: Int,
  member: Int,
) -> Bool {
  0 <= position < results.size
    and names_only(results[..position], items)
    and results[position].members.find_where(item => not items.has(item)) == member
}

pub spec fn is_latest_pass<Item: Key + Copy + Owned>(
  results: [PoolResult<Item>],
  at: Int,
  item: Item,
) -> Bool {
  clears(results, at, item)
    and every later in at + 1..results.size { not clears(results, later, item) }
}

pub spec fn clears<Item: Key + Copy + Owned>(
  results: [PoolResult<Item>],
  at: Int,
  item: Item,
) -> Bool {
  0 <= at < results.size and results[at].outcome is :passed and results[at].members.has(item)
}

pub spec fn times_passed<Item: Key + Copy + Owned>(results: [PoolResult<Item>], item: Item) -> Int {
  results.count(pool => pool.outcome is :passed and pool.members.has(item))
}

pub spec fn is_cleared<Item: Key + Copy + Owned>(results: [PoolResult<Item>], item: Item) -> Bool {
  any pool in results { pool.outcome is :passed and pool.members.has(item) }
}

// Whether the pool failed, with the item as its sole uncleared member.
pub spec fn convicts<Item: Key + Copy + Owned>(
  results: [PoolResult<Item>],
  pool: PoolResult<Item>,
  item: Item,
) -> Bool {
  pool.outcome is :failed
    and pool.members.has(item)
    and not is_cleared(results, item)
    and every other in pool.members { other == item or is_cleared(results, other) }
}

pub spec fn is_sole_suspect<Item: Key + Copy + Owned>(
  results: [PoolResult<Item>],
  item: Item,
) -> Bool {
  any pool in results { convicts(results, pool, item) }
}

pub spec fn is_unresolved<Item: Key + Copy + Owned>(
  results: [PoolResult<Item>],
  item: Item,
) -> Bool {
  not is_cleared(results, item) and not is_sole_suspect(results, item)
}

// Whether the pool failed, though every one of its members is cleared.
pub spec fn is_contradicted<Item: Key + Copy + Owned>(
  results: [PoolResult<Item>],
  pool: PoolResult<Item>,
) -> Bool {
  pool.outcome is :failed and every member in pool.members { is_cleared(results, member) }
}

// The same items, each listed once.
pub spec fn distinct<Item: Exact>(members: [Item]) -> [Item] {
  claim result.all_distinct(item => item)
  claim every item in result { members.has(item) }
  claim every member in members { result.has(member) }

  last = members.last() else return []
  before = distinct(members[..members.size - 1])
  if before.has(last) { before } else { before + [last] }
}

// The items that a failure's suspicion is spread over, which are its uncleared members. If a known
// fault explains it, those are no likelier to be faulty than the rest, so every member counts.
pub spec fn suspects_in<Item: Key + Copy + Owned>(
  results: [PoolResult<Item>],
  pool: PoolResult<Item>,
) -> [Item] {
  if any member in pool.members { is_sole_suspect(results, member) } {
    distinct(pool.members)
  } else {
    distinct(pool.members).filter(member => not is_cleared(results, member))
  }
}
