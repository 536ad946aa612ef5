// Finds the results that can't all be right.

import ./evidence { PoolResult, is_cleared, is_contradicted }

// A pool that failed, and pools that passed and between them hold all of its members. At least one
// of these results is wrong. They're given by their positions in the caller's list, from 0.
pub data Contradiction { failed: Size, passed: List<Size> }

Contradiction is Shown {
  fn text(self) -> Text {
    if @passed.is_empty() { return "result {@failed} failed, but has no members" }
    "result {@failed} failed, but its members all passed in results {@passed}"
  }
}

pub spec fn is_genuine<Item: Key + Copy + Owned>(
  results: [PoolResult<Item>],
  contradiction: Contradiction,
) -> Bool {
  contradiction.failed < results.size
    and results[contradiction.failed].outcome is :failed
    and (every at in contradiction.passed { at < results.size and results[at].outcome is :passed })
    and every member in results[contradiction.failed].members {
      any at in contradiction.passed { clears(results, at, member) }
    }
}

// Whether the passes are just the latest one for each member, which leaves the caller few to check.
pub spec fn names_latest_passes<Item: Key + Copy + Owned>(
  results: [PoolResult<Item>],
  contradiction: Contradiction,
) -> Bool {
  contradiction.failed < results.size
    and (every at in contradiction.passed {
      any member in results[contradiction.failed].members { is_latest_pass(results, at, member) }
    })
    and every member in results[contradiction.failed].members {
      any at in contradiction.passed { is_latest_pass(results, at, member) }
    }
}

spec fn is_latest_pass<Item: Key + Copy + Owned>(
  results: [PoolResult<Item>],
  at: Int,
  item: Item,
) -> Bool {
  clears(results, at, item)
    and every later in at + 1..results.size { not clears(results, later, item) }
}

spec fn clears<Item: Key + Copy + Owned>(results: [PoolResult<Item>], at: Int, item: Item) -> Bool {
  0 <= at < results.size and results[at].outcome is :passed and results[at].members.has(item)
}

// Returns a contradiction for each failed pool whose members are all cleared.
pub fn find<Item: Key + Copy + Owned>(results: [PoolResult<Item>]) -> List<Contradiction> {
  claim every found in result { is_genuine(results, found) }
  claim every found in result { names_latest_passes(results, found) }
  claim result.all_distinct(found => found.failed)
  claim every at, pool in results {
    is_contradicted(results, pool) == any found in result { found.failed == at }
  }

  cleared_by = latest_passes(results)
  var found = List<Contradiction>()
  for at, pool in results {
    if pool.outcome is :failed and passes_covering(pool.members, cleared_by) is some(passed) {
      found.push(Contradiction { failed: at, passed })
    }
  }

  found
}

// Maps each cleared item to the last result that it passed in. One pass for each member is enough
// to show a contradiction, and leaves the caller fewer pools to test again.
fn latest_passes<Item: Key + Copy + Owned>(results: [PoolResult<Item>]) -> Map<Item, Size> {
  claim every item: Item { result.has(item) == is_cleared(results, item) }
  claim every item, at in result { is_latest_pass(results, at, item) }

  var cleared_by = Map<Item, Size>()
  for at, pool in results {
    invariant every item: Item { cleared_by.has(item) == is_cleared(results[..at], item) }
    invariant every item, pass in cleared_by { clears(results, pass, item) }
    invariant every item, pass in cleared_by {
      every later in pass + 1..at { not clears(results, later, item) }
    }

    if pool.outcome is :passed {
      spec before = cleared_by
      for done, member in pool.members {
        invariant every item: Item {
          cleared_by.get(item)
            == if pool.members[..done].has(item) { some(at) } else { before.get(item) }
        }

        cleared_by[member] = at
      }
    }
  }

  cleared_by
}

// Returns none unless every member is cleared.
fn passes_covering<Item: Key + Copy + Owned>(
  members: [Item],
  cleared_by: Map<Item, Size>,
) -> List<Size>? {
  claim (result is not none) == every member in members { cleared_by.has(member) }
  claim if result is some(passes) {
    every member in members { cleared_by.get(member) is some(at) and passes.has(at) }
  }

  claim if result is some(passes) {
    every at in passes {
      any member in members { cleared_by.get(member) == at }
    }
  }

  var passes = Set<Size>()
  for member in members { passes.add(try cleared_by.get(member)) }
  passes.keys().sorted()
}
