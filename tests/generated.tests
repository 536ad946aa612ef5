// Setups and results that are drawn at random, for the tests that take a seed.

import pools { Allowance, Allowances, Blanks, Limits, PoolResult, Screening }
import random { Rng }
import ./helpers { numbers, true_result }

// The items are the numbers below item_count. Each allowance is from 0 to most_errors, and half the
// setups have no blanks. Half have a max_pools that leaves little or nothing to spare.
pub fn any_screening(
  edit rng: Rng,
  item_count: Size,
  most_errors: Allowance = 0,
  most_blanks: Blanks = 0,
) -> Screening<Int> {
  pools_per_item = rng.between(1, 3)
  max_pool_size = rng.between(1, item_count)
  blanks = if most_blanks == 0 or rng.chance(0.5) { 0 } else { rng.between(1, most_blanks) }
  fewest = (item_count * pools_per_item).ceil_div(max_pool_size) + blanks
  max_pools = if rng.chance(0.5) { none } else { some(fewest + rng.below(3)) }
  limits = Limits { pools_per_item, max_pool_size, max_pools }
  allowances = Allowances {
    false_passes: rng.between(0, most_errors),
    false_failures: rng.between(0, most_errors),
  }

  Screening<Int>.new(numbers(item_count), rng.below(6), limits, allowances, blanks)
}

// The true results of a few pools, for one set of faults. The members are drawn with replacement,
// so many pools list one twice.
pub fn any_true_results(edit rng: Rng, items: [Int]) -> List<PoolResult<Int>> {
  faults = rng.sample(items, rng.below(5))
  List.filled_by(rng.below(8), _ => {
    size = if rng.chance(0.3) { rng.below(3) } else { rng.below(20) }
    true_result(List.filled_by(size, _ => items[rng.below(items.size)]), faults)
  })
}

// True results, some of which are repeated so that there are verdicts even with allowances. A tenth
// of them are then made wrong.
pub fn any_noisy_results(edit rng: Rng, items: [Int]) -> List<PoolResult<Int>> {
  var results =
    any_true_results(edit rng, items).flat_map(pool => List.filled(rng.between(1, 3), pool))
  for edit pool in results {
    if rng.chance(0.1) {
      pool.outcome = if pool.outcome is :passed { :failed } else { :passed }
    }
  }

  results
}
