// Works out which items are cleared, faulty and unresolved. The verdicts rest on the results alone,
// and never on the expected number of faults.

import ./evidence { PoolResult, convicts, is_cleared, is_sole_suspect }
import ./tally { Tallies, are_passes_in }

pub data Verdicts<Item: Key + Copy + Owned> {
  cleared: List<Item>,
  faulty: List<Item>,
  unresolved: List<Item>,
}

internal fn verdicts<Item: Key + Copy + Owned>(
  items: [Item],
  results: [PoolResult<Item>],
  passes: Tallies<Item>,
) -> Verdicts<Item> {
  proved require are_passes_in(passes, results)

  claim result.cleared == items.filter(item => is_cleared(results, item))
  claim result.faulty == items.filter(item => is_sole_suspect(results, item))
  claim result.unresolved
    == items.filter(item => not is_cleared(results, item) and not is_sole_suspect(results, item))

  faulty = faulty_items(results, passes)
  Verdicts {
    cleared: items.filter(item => passes.has(item)),
    faulty: items.filter(item => faulty.has(item)),
    unresolved: items.filter(item => not passes.has(item) and not faulty.has(item)),
  }
}

fn faulty_items<Item: Key + Copy + Owned>(
  results: [PoolResult<Item>],
  passes: Tallies<Item>,
) -> Set<Item> {
  proved require are_passes_in(passes, results)

  claim every item: Item { result.has(item) == is_sole_suspect(results, item) }

  var faulty = Set<Item>()
  for at, pool in results {
    invariant every item: Item {
      faulty.has(item) == any earlier in results[..at] { convicts(results, earlier, item) }
    }

    if pool.outcome is :failed and sole_uncleared(pool.members, passes) is some(item) {
      faulty.add(item)
    }
  }

  faulty
}

// A member that's listed twice is still one item.
fn sole_uncleared<Item: Key + Copy + Owned>(members: [Item], passes: Tallies<Item>) -> Item? {
  claim every item: Item {
    (result == item)
      == (members.has(item)
        and not passes.has(item)
        and every other in members { other == item or passes.has(other) })
  }

  suspect = try members.first_where(member => not passes.has(member))
  if members.all(member => member == suspect or passes.has(member)) { suspect } else { none }
}
