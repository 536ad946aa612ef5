// Why the rounds come to an end. Whatever its outcome, each test of an item uses something up. A
// pass takes it toward being cleared, and a failure by itself toward being faulty. A failure with
// others at least halves the largest pool that it can be put in.

import ./evidence {
  Allowances, PoolResult, accuses, distinct, is_cleared, is_unresolved, times_accused, times_passed,
}
import ./follow_up { narrows }

// How often a size can be halved until nothing is left, which is 1 + log2(size), rounded down.
pub spec fn halvings(size: Int) -> Int {
  claim result >= 0

  if size <= 0 { 0 } else { 1 + halvings(size / 2) }
}

// The most tests that later rounds can put any item in.
pub spec fn most_tests(allowances: Allowances, max_pool_size: Int) -> Int {
  halvings(max_pool_size) + allowances.false_passes + allowances.false_failures
}

// The most tests that later rounds can still put the item in.
pub spec fn tests_left(
  results: [PoolResult<Text>],
  allowances: Allowances,
  item: Text,
  max_pool_size: Int,
) -> Int {
  claim 0 <= result <= most_tests(allowances, max_pool_size) by {
    halvings_grow(largest_pool(results, item, max_pool_size), max_pool_size)
  }

  if not is_unresolved(results, allowances, item) { return 0 }
  halvings(largest_pool(results, item, max_pool_size))
    + (allowances.false_passes - times_passed(results, item))
    + (allowances.false_failures - times_accused(results, allowances, item))
}

spec fn largest_pool(results: [PoolResult<Text>], item: Text, max_pool_size: Int) -> Int {
  claim result <= max_pool_size
  claim every pool in results {
    if has_failed_with(pool, item) { result <= largest_after(pool) }
  }

  claim result == max_pool_size or any pool in results {
    has_failed_with(pool, item) and result == largest_after(pool)
  }

  last = results.last() else return max_pool_size
  before = largest_pool(results[..results.size - 1], item, max_pool_size)
  if has_failed_with(last, item) { min(before, largest_after(last)) } else { before }
}

spec fn has_failed_with(pool: PoolResult<Text>, item: Text) -> Bool {
  pool.outcome is :failed and pool.members.has(item)
}

spec fn largest_after(failed: PoolResult<Text>) -> Int { max(distinct(failed.members).size / 2, 1) }

pub spec fn times_tested(results: [PoolResult<Text>], item: Text) -> Int {
  results.count(pool => pool.members.has(item))
}

pub spec fn total_tests_left(
  results: [PoolResult<Text>],
  allowances: Allowances,
  items: [Text],
  max_pool_size: Int,
) -> Int {
  claim result >= 0

  items.sum(item => tests_left(results, allowances, item, max_pool_size))
}

// Whether the later results use up at least one test, and make no item unresolved again.
pub spec fn makes_progress(
  results: [PoolResult<Text>],
  later: [PoolResult<Text>],
  allowances: Allowances,
  items: [Text],
  max_pool_size: Int,
) -> Bool {
  total_tests_left(results + later, allowances, items, max_pool_size)
      < total_tests_left(results, allowances, items, max_pool_size)
    and every item in items {
      times_tested(later, item) + tests_left(results + later, allowances, item, max_pool_size)
          <= tests_left(results, allowances, item, max_pool_size)
        and if is_unresolved(results + later, allowances, item) {
          is_unresolved(results, allowances, item)
        }
    }
}

// `later` holds the results of a planned round, with any outcomes. Its blanks use nothing up, but
// it never begins with one.
pub proof fn a_round_makes_progress(
  results: [PoolResult<Text>],
  later: [PoolResult<Text>],
  allowances: Allowances,
  items: [Text],
  max_pool_size: Int,
) {
  require later.size >= 1, later[0].members.size >= 1
  require every item in items { times_tested(later, item) <= 1 }
  require every pool in later {
    pool.members.size <= max_pool_size
      and narrows(pool.members, results, allowances)
      and every item in pool.members {
        items.has(item) and is_unresolved(results, allowances, item)
      }
  }

  claim makes_progress(results, later, allowances, items, max_pool_size)

  prove every item in items {
    times_tested(later, item) + tests_left(results + later, allowances, item, max_pool_size)
      <= tests_left(results, allowances, item, max_pool_size)
  } by {
    nothing_is_undone(results, later, allowances, item, max_pool_size)
    if later.first_where(pool => pool.members.has(item)) is some(tested) {
      a_test_uses_one_up(results, later, allowances, tested, item, max_pool_size)
    }
  }

  prove items.sum(item => times_tested(later, item)) >= 1

  sum_le(
    items,
    item => times_tested(later, item)
      + tests_left(results + later, allowances, item, max_pool_size),
    item => tests_left(results, allowances, item, max_pool_size),
  )
}

// More results never add to an item's tests, or make it unresolved again.
proof fn nothing_is_undone(
  results: [PoolResult<Text>],
  later: [PoolResult<Text>],
  allowances: Allowances,
  item: Text,
  max_pool_size: Int,
) {
  claim if is_unresolved(results + later, allowances, item) {
    is_unresolved(results, allowances, item)
  }

  claim tests_left(results + later, allowances, item, max_pool_size)
    <= tests_left(results, allowances, item, max_pool_size)

  evidence_adds_up(results, later, allowances, item)
  halvings_grow(
    largest_pool(results + later, item, max_pool_size),
    largest_pool(results, item, max_pool_size),
  )
}

// Cleared items stay so, and therefore an accusation stands until the item itself is cleared.
proof fn evidence_adds_up(
  results: [PoolResult<Text>],
  later: [PoolResult<Text>],
  allowances: Allowances,
  item: Text,
) {
  claim times_passed(results + later, item)
    == times_passed(results, item) + times_passed(later, item)
  claim if not is_cleared(results + later, allowances, item) {
    times_accused(results + later, allowances, item)
      >= times_accused(results, allowances, item)
        + later.count(pool => accuses(results + later, allowances, pool, item))
  }

  prove every other: Text {
    if is_cleared(results, allowances, other) { is_cleared(results + later, allowances, other) }
  }
}

// `tested` is a planned pool that holds the item, with either outcome.
proof fn a_test_uses_one_up(
  results: [PoolResult<Text>],
  later: [PoolResult<Text>],
  allowances: Allowances,
  tested: PoolResult<Text>,
  item: Text,
  max_pool_size: Int,
) {
  require later.has(tested), tested.members.has(item)
  require tested.members.size <= max_pool_size, narrows(tested.members, results, allowances)
  require is_unresolved(results, allowances, item)

  claim tests_left(results + later, allowances, item, max_pool_size)
    < tests_left(results, allowances, item, max_pool_size)

  before = largest_pool(results, item, max_pool_size)
  after = largest_pool(results + later, item, max_pool_size)
  prove every pool in results {
    if has_failed_with(pool, item) { tested.members.size <= largest_after(pool) }
  }

  // The planner halves each failure's suspects, which are at most its members.
  prove tested.members.size <= before
  evidence_adds_up(results, later, allowances, item)
  halvings_grow(after, before)
  if tested.outcome is :passed {
    prove times_passed(later, item) >= 1
  } else if distinct(tested.members).size >= 2 {
    // The tested pool is no larger than `before`, and leaves at most half of that.
    pigeonhole(distinct(tested.members), member => member, tested.members)
    halvings_grow(after, before / 2)
  } else if not is_cleared(results + later, allowances, item) {
    prove accuses(results + later, allowances, tested, item)
    prove later.count(pool => accuses(results + later, allowances, pool, item)) >= 1
  }
}

proof fn halvings_grow(small: Int, large: Int) {
  require small <= large

  claim halvings(small) <= halvings(large)

  if small > 0 { halvings_grow(small / 2, large / 2) }
}
