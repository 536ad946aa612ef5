// Finds the results that can't all be right.

import ./causes { Causes, are_causes_in }
import ./evidence {
  Allowances, PoolResult, causes_refusal, is_pass_of, is_contradicted, is_impossible,
  is_latest_pass,
}
import ./tally { Tallies, are_passes_in }

// A pool that failed, and pools that passed and between them hold all of its members. At least one
// of these results is wrong. They're given by their positions in the caller's list, from 0.
pub data Contradiction {
  failed: Size,
  passed: List<Size>,

  // Whether it's beyond the allowances, and so a reason for a refusal. It's never true in a report.
  is_cause: Bool = false,
}

Contradiction is Shown {
  fn text(self) -> Text {
    if @passed.is_empty() {
      return "result {@failed} is a blank that failed, "
        + "so check every result of its round for false failures"
    }

    "result {@failed} failed, but its members all passed in results {@passed}"
  }
}

spec fn is_genuine<Item: Key + Copy + Owned>(
  results: [PoolResult<Item>],
  contradiction: Contradiction,
) -> Bool {
  contradiction.failed < results.size
    and results[contradiction.failed].outcome is :failed
    and (every at in contradiction.passed { at < results.size and results[at].outcome is :passed })
    and every member in results[contradiction.failed].members {
      any at in contradiction.passed { is_pass_of(results, at, member) }
    }
}

// Whether the passes are just the latest one for each member, which leaves the caller few to check.
spec fn names_latest_passes<Item: Key + Copy + Owned>(
  results: [PoolResult<Item>],
  contradiction: Contradiction,
) -> Bool {
  contradiction.failed < results.size
    and (every at in contradiction.passed {
      any member in results[contradiction.failed].members { is_latest_pass(results, at, member) }
    })
    and every member in results[contradiction.failed].members {
      any at in contradiction.passed { is_latest_pass(results, at, member) }
    }
}

// Whether the list has each contradiction in the results once, and nothing else.
pub spec fn are_all_contradictions<Item: Key + Copy + Owned>(
  results: [PoolResult<Item>],
  found: [Contradiction],
) -> Bool {
  (every each in found {
    is_genuine(results, each) and names_latest_passes(results, each)
  })
    and found.all_distinct(each => each.failed)
    and every at, pool in results {
      is_contradicted(results, pool) == any each in found { each.failed == at }
    }
}

pub spec fn are_causes_marked<Item: Key + Copy + Owned>(
  results: [PoolResult<Item>],
  allowances: Allowances,
  found: [Contradiction],
) -> Bool {
  every each in found {
    each.failed < results.size
      and each.is_cause == causes_refusal(results, allowances, results[each.failed])
  }
}

// Returns a contradiction for each failed pool whose members have each been in a pool that passed.
internal fn find<Item: Key + Copy + Owned>(
  results: [PoolResult<Item>],
  passes: Tallies<Item>,
  allowances: Allowances,
) -> List<Contradiction> {
  proved require are_passes_in(passes, results)

  claim are_all_contradictions(results, result)
  claim are_causes_marked(results, allowances, result)
  claim (any each in result { each.is_cause }) == is_impossible(results, allowances)

  var found = List<Contradiction>(), known_causes = Causes.failures_at(Set())
  for at, pool in results {
    invariant every each in found { each.failed < at and is_genuine(results, each) }
    invariant every each in found { names_latest_passes(results, each) }
    invariant every earlier in 0..at {
      is_contradicted(results, results[earlier]) == any each in found { each.failed == earlier }
    }

    invariant found.is_empty() or are_causes_in(known_causes, results, allowances)

    if pool.outcome is :failed and passes_covering(pool.members, passes) is some(passed) {
      // Most results have no contradiction, so the causes aren't looked for until the first one.
      if found.is_empty() { known_causes = causes.find(results, passes, allowances) }
      found.push(Contradiction { failed: at, passed, is_cause: known_causes.has(at) })
    }
  }

  found
}

// Returns none unless every member has passed. One pass for each member is enough to show a
// contradiction, and leaves the caller fewer pools to test again.
fn passes_covering<Item: Key + Copy + Owned>(
  members: [Item],
  passes: Tallies<Item>,
) -> List<Size>? {
  claim (result is not none) == every member in members { passes.has(member) }
  claim if result is some(covering) {
    every member in members {
      passes.get(member) is some(tally) and covering.has(tally.latest)
    }
  }

  claim if result is some(covering) {
    every at in covering {
      any member in members { passes.get(member) is some(tally) and tally.latest == at }
    }
  }

  var covering = Set<Size>()
  for member in members { covering.add((try passes.get(member)).latest) }
  covering.keys().sorted()
}
