// Why the rounds come to an end. Each test of an item at least halves the largest pool that it can
// be put in, whatever the outcome, and a test of the item by itself settles it.

import ./evidence {
  Allowances, PoolResult, distinct, is_cleared, is_contradicted, is_convicted, is_unresolved,
  suspects_in,
}
import ./follow_up { narrows }

pub const exact = Allowances {}

// How often a size can be halved until nothing is left, which is 1 + log2(size), rounded down.
pub spec fn halvings(size: Int) -> Int {
  claim result >= 0

  if size <= 0 { 0 } else { 1 + halvings(size / 2) }
}

// The most tests that later rounds can still put the item in.
pub spec fn tests_left(results: [PoolResult<Text>], item: Text, max_pool_size: Int) -> Int {
  claim 0 <= result <= halvings(max_pool_size) by {
    halvings_grow(largest_pool(results, item, max_pool_size), max_pool_size)
  }

  halvings(largest_pool(results, item, max_pool_size))
}

spec fn largest_pool(results: [PoolResult<Text>], item: Text, max_pool_size: Int) -> Int {
  claim result <= max_pool_size
  claim every pool in results {
    if pool.members.has(item) { result <= largest_after(pool) }
  }

  claim result == max_pool_size
    or any pool in results { pool.members.has(item) and result == largest_after(pool) }

  last = results.last() else return max_pool_size
  before = largest_pool(results[..results.size - 1], item, max_pool_size)
  if last.members.has(item) { min(before, largest_after(last)) } else { before }
}

spec fn largest_after(pool: PoolResult<Text>) -> Int {
  if pool.outcome is :passed { 0 } else { distinct(pool.members).size / 2 }
}

pub spec fn times_tested(results: [PoolResult<Text>], item: Text) -> Int {
  results.count(pool => pool.members.has(item))
}

pub spec fn total_tests_left(
  results: [PoolResult<Text>],
  items: [Text],
  max_pool_size: Int,
) -> Int {
  claim result >= 0

  items.sum(item => tests_left(results, item, max_pool_size))
}

// Whether the later results use up at least one test, and make no item unresolved again.
pub spec fn makes_progress(
  results: [PoolResult<Text>],
  later: [PoolResult<Text>],
  items: [Text],
  max_pool_size: Int,
) -> Bool {
  total_tests_left(results + later, items, max_pool_size)
      < total_tests_left(results, items, max_pool_size)
    and every item in items {
      times_tested(later, item) + tests_left(results + later, item, max_pool_size)
          <= tests_left(results, item, max_pool_size)
        and if is_unresolved(results + later, exact, item) { is_unresolved(results, exact, item) }
    }
}

// `later` holds the results of a planned round, with any outcomes.
pub proof fn a_round_makes_progress(
  results: [PoolResult<Text>],
  later: [PoolResult<Text>],
  items: [Text],
  max_pool_size: Int,
) {
  require later.size >= 1, every item in items { times_tested(later, item) <= 1 }
  require every pool in later {
    1 <= pool.members.size <= max_pool_size
      and narrows(pool.members, results, exact)
      and every item in pool.members { items.has(item) and is_unresolved(results, exact, item) }
  }

  claim makes_progress(results, later, items, max_pool_size)

  prove every item in items {
    times_tested(later, item) + tests_left(results + later, item, max_pool_size)
      <= tests_left(results, item, max_pool_size)
  } by {
    if later.first_where(pool => pool.members.has(item)) is some(tested) {
      a_test_uses_one_up(results, later, tested, item, max_pool_size)
    }
  }

  prove items.sum(item => times_tested(later, item)) >= 1

  sum_le(
    items,
    item => times_tested(later, item) + tests_left(results + later, item, max_pool_size),
    item => tests_left(results, item, max_pool_size),
  )
}

// `tested` is a planned pool that holds the item, with either outcome.
proof fn a_test_uses_one_up(
  results: [PoolResult<Text>],
  later: [PoolResult<Text>],
  tested: PoolResult<Text>,
  item: Text,
  max_pool_size: Int,
) {
  require later.has(tested), tested.members.has(item)
  require tested.members.size <= max_pool_size, narrows(tested.members, results, exact)
  require is_unresolved(results, exact, item)

  claim tests_left(results + later, item, max_pool_size) < tests_left(results, item, max_pool_size)

  before = largest_pool(results, item, max_pool_size)
  prove every pool in results {
    if pool.members.has(item) { tested.members.size <= largest_after(pool) }
  } by {
    // A pool that held only this item would have settled it.
    prove distinct(pool.members).size >= 2
  }

  // So the tested pool is no larger than `before`, and leaves at most half of that.
  prove tested.members.size <= before
  pigeonhole(distinct(tested.members), member => member, tested.members)
  halvings_grow(largest_pool(results + later, item, max_pool_size), before / 2)
}

// A planned pool never holds all the uncleared members of a failed one, so it could pass.
pub proof fn a_suspect_is_left_out(results: [PoolResult<Text>], planned: [Text]) {
  require narrows(planned, results, exact),
    every item in planned { is_unresolved(results, exact, item) }
  require every pool in results { not is_contradicted(results, pool) }

  claim every pool in results {
    if pool.outcome is :failed {
      any member in pool.members {
        not is_cleared(results, exact, member) and not planned.has(member)
      }
    }
  }

  prove every pool in results {
    if pool.outcome is :failed {
      any member in pool.members {
        not is_cleared(results, exact, member) and not planned.has(member)
      }
    }
  } by {
    suspects = suspects_in(results, exact, pool)
    if every member in pool.members { is_cleared(results, exact, member) or planned.has(member) } {
      prove not any member in pool.members { is_convicted(results, exact, member) }
      prove suspects.size >= 2
      pigeonhole(suspects, item => item, planned)
    }
  }
}

proof fn halvings_grow(small: Int, large: Int) {
  require small <= large

  claim halvings(small) <= halvings(large)

  if small > 0 { halvings_grow(small / 2, large / 2) }
}
