// Works out which items are cleared, faulty and unresolved. The verdicts rest on the results alone,
// and never on the expected number of faults.

import ./evidence { PoolResult, convicts, is_cleared, is_sole_suspect }

pub data Verdicts<Item: Key + Copy + Owned> {
  cleared: List<Item>,
  faulty: List<Item>,
  unresolved: List<Item>,
}

pub fn verdicts<Item: Key + Copy + Owned>(
  items: [Item],
  results: [PoolResult<Item>],
) -> Verdicts<Item> {
  claim result.cleared == items.filter(item => is_cleared(results, item))
  claim result.faulty == items.filter(item => is_sole_suspect(results, item))
  claim result.unresolved
    == items.filter(item => not is_cleared(results, item) and not is_sole_suspect(results, item))

  cleared = cleared_items(results)
  faulty = faulty_items(results, cleared)
  Verdicts {
    cleared: items.filter(item => cleared.has(item)),
    faulty: items.filter(item => faulty.has(item)),
    unresolved: items.filter(item => not cleared.has(item) and not faulty.has(item)),
  }
}

fn cleared_items<Item: Key + Copy + Owned>(results: [PoolResult<Item>]) -> Set<Item> {
  claim every item: Item { result.has(item) == is_cleared(results, item) }

  var cleared = Set<Item>()
  for pool in results {
    if pool.outcome is :passed { cleared.extend(pool.members) }
  }

  cleared
}

fn faulty_items<Item: Key + Copy + Owned>(
  results: [PoolResult<Item>],
  cleared: Set<Item>,
) -> Set<Item> {
  proved require every item: Item { cleared.has(item) == is_cleared(results, item) }

  claim every item: Item { result.has(item) == is_sole_suspect(results, item) }

  var faulty = Set<Item>()
  for at, pool in results {
    invariant every item: Item {
      faulty.has(item) == any earlier in results[..at] { convicts(results, earlier, item) }
    }

    if pool.outcome is :failed and sole_uncleared(pool.members, cleared) is some(item) {
      faulty.add(item)
    }
  }

  faulty
}

// A member that's listed twice is still one item.
fn sole_uncleared<Item: Key + Copy + Owned>(members: [Item], cleared: Set<Item>) -> Item? {
  claim every item: Item {
    (result == item)
      == (members.has(item)
        and not cleared.has(item)
        and every other in members { other == item or cleared.has(other) })
  }

  suspect = try members.first_where(member => not cleared.has(member))
  if members.all(member => member == suspect or cleared.has(member)) { suspect } else { none }
}
