// The words in which claims speak of the items that are really faulty, and of a tester who errs.
// The package never knows these, so they don't depend on any of its rules.

import ./evidence { Allowances, PoolResult }

spec fn has_fault(pool: PoolResult<Text>, faults: [Text]) -> Bool {
  any member in pool.members { faults.has(member) }
}

pub spec fn is_true(pool: PoolResult<Text>, faults: [Text]) -> Bool {
  (pool.outcome is :failed) == has_fault(pool, faults)
}

// Whether a tester who never errs would give these results, if these were the faulty items.
pub spec fn is_explained_by(results: [PoolResult<Text>], faults: [Text]) -> Bool {
  every pool in results { is_true(pool, faults) }
}

// Whether a tester who stays within the allowances could. That one never fails an empty pool.
pub spec fn stays_within(
  results: [PoolResult<Text>],
  allowances: Allowances,
  faults: [Text],
) -> Bool {
  (every pool in results { pool.outcome is :passed or not pool.members.is_empty() })
    and (every fault in faults {
      results.count(pool => pool.outcome is :passed and pool.members.has(fault))
        <= allowances.false_passes
    })
    and every item: Text {
      wrong_failures(results, faults, item) <= allowances.false_failures
    }
}

pub spec fn wrong_failures(results: [PoolResult<Text>], faults: [Text], item: Text) -> Int {
  results.count(
    pool => pool.outcome is :failed and not has_fault(pool, faults) and pool.members.has(item)
  )
}

pub spec fn allows_no_errors(allowances: Allowances) -> Bool {
  allowances.false_passes == 0 and allowances.false_failures == 0
}

// True results are within any allowances, and they alone are within allowances of 0. So each claim
// about results that stay within the allowances covers a tester who never errs.
pub proof fn true_results_stay_within(
  results: [PoolResult<Text>],
  allowances: Allowances,
  faults: [Text],
) {
  claim if is_explained_by(results, faults) { stays_within(results, allowances, faults) }
  claim if allows_no_errors(allowances) and stays_within(results, allowances, faults) {
    is_explained_by(results, faults)
  }

  if allows_no_errors(allowances) and stays_within(results, allowances, faults) {
    prove every pool in results {
      if pool.outcome is :failed { has_fault(pool, faults) }
    } by {
      prove wrong_failures(results, faults, pool.members[0]) == 0
    }
  }
}

// It's always safe to allow for the errors of the whole search, however the pools overlap.
pub proof fn allowing_for_every_error_is_enough(
  results: [PoolResult<Text>],
  allowances: Allowances,
  faults: [Text],
) {
  require every pool in results { pool.outcome is :passed or not pool.members.is_empty() }
  require results.count(pool => pool.outcome is :passed and has_fault(pool, faults))
    <= allowances.false_passes
  require results.count(pool => pool.outcome is :failed and not has_fault(pool, faults))
    <= allowances.false_failures

  claim stays_within(results, allowances, faults)
}
