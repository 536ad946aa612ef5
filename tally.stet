// Counts the results that each item is in.

import ./evidence { PoolResult, is_latest_pass, is_pass_of, times_passed }

// `latest` is the position of the last result that was counted.
pub data Tally { count: Size, latest: Size } where 1 <= count <= latest + 1

// An item that's in none of the results has no entry.
pub type Tallies<Item: Key + Copy + Owned> = Map<Item, Tally>

pub fn count_for<Item: Key + Copy + Owned>(tallies: Tallies<Item>, item: Item) -> Size {
  if tallies.get(item) is some(tally) { tally.count } else { 0 }
}

// Counts the result at this position for each of its members. One that's listed twice counts once,
// since its tally has already reached the position.
internal fn add_result<Item: Key + Copy + Owned>(
  edit tallies: Tallies<Item>,
  members: [Item],
  at: Size,
) {
  // A count can reach at + 1, which has to be a Size too.
  require at < Size.largest()
  proved require every _, tally in tallies { tally.latest < at }

  claim every item: Item {
    count_for(tallies, item) == count_for(old tallies, item) + Int(members.has(item))
  }

  claim every item, tally in tallies {
    if members.has(item) { tally.latest == at } else { (old tallies).get(item) == tally }
  }

  for done, member in members {
    invariant every item: Item {
      count_for(tallies, item) == count_for(old tallies, item) + Int(members[..done].has(item))
    }

    invariant every item, tally in tallies {
      if members[..done].has(item) { tally.latest == at } else { (old tallies).get(item) == tally }
    }

    edit tally = tallies.get_or_insert(member, Tally { count: 1, latest: at })
    if tally.latest < at { tally = Tally { count: tally.count + 1, latest: at } }
  }
}

pub spec fn are_passes_in<Item: Key + Copy + Owned>(
  passes: Tallies<Item>,
  results: [PoolResult<Item>],
) -> Bool {
  (every item: Item { count_for(passes, item) == times_passed(results, item) })
    and every item, tally in passes { is_latest_pass(results, tally.latest, item) }
}

pub fn passes_in<Item: Key + Copy + Owned>(results: [PoolResult<Item>]) -> Tallies<Item> {
  claim are_passes_in(result, results)

  var passes = Tallies<Item>()
  for at, pool in results {
    invariant every item: Item { count_for(passes, item) == times_passed(results[..at], item) }
    invariant every item, tally in passes {
      tally.latest < at and is_pass_of(results, tally.latest, item)
    }

    invariant every item, tally in passes {
      every later in tally.latest + 1..at { not is_pass_of(results, later, item) }
    }

    if pool.outcome is :passed { add_result(edit passes, pool.members, at) }
  }

  passes
}
