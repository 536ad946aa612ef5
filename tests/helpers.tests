// The items, setups and results that the tests share.

import pools { Allowance, Allowances, Blanks, Contradiction, Limits, PoolResult, Screening }
import random

pub const one_pool_each = Limits { pools_per_item: 1, max_pool_size: 10 }
pub const roomy = Limits { pools_per_item: 4, max_pool_size: 1000 }
pub const one_of_each = Allowances { false_passes: 1, false_failures: 1 }

pub fn numbers(count: Size) -> List<Int> { List.filled_by(count, number => number) }

// One fault is expected.
pub fn screening_of<Item: Key + Copy + Owned>(
  items: [Item],
  false_passes: Allowance = 0,
  false_failures: Allowance = 0,
  blanks: Blanks = 0,
  limits: Limits = one_pool_each,
) -> Screening<Item> {
  Screening<Item>.new(items, 1, limits, Allowances { false_passes, false_failures }, blanks)
}

// The setup of README.md's first example, whose seed is 1.
pub fn thousand_items(
  allowances: Allowances = Allowances {},
  blanks: Blanks = 0,
) -> Screening<Int> {
  limits = Limits { pools_per_item: 4, max_pool_size: 100 }
  Screening<Int>.new(numbers(1000), 5, limits, allowances, blanks)
}

pub const example_faults: List<Int> = [7, 207, 407, 607, 807]

pub fn first_round_of<Item: Key + Copy + Owned>(
  screening: Screening<Item>,
  seed: Int = 1,
) -> List<List<Item>> {
  var rng = random.new(seed)
  screening.first_round(edit rng)
}

pub fn result_of<Item: Key + Copy + Owned>(members: [Item], has_failed: Bool) -> PoolResult<Item> {
  PoolResult { members, outcome: if has_failed { :failed } else { :passed } }
}

pub fn true_result(members: [Int], faults: [Int]) -> PoolResult<Int> {
  result_of(members, members.any(item => faults.has(item)))
}

pub fn passed(members: [Int]) -> PoolResult<Int> { result_of(members, has_failed: false) }
pub fn failed(members: [Int]) -> PoolResult<Int> { result_of(members, has_failed: true) }

// A contradiction that's within the allowances.
pub fn contradicts(at: Size, passes: [Size]) -> Contradiction {
  Contradiction { failed: at, passed: passes }
}

pub fn cause(at: Size, passes: [Size]) -> Contradiction {
  Contradiction { failed: at, passed: passes, is_cause: true }
}

// Returns none if the results are accepted.
pub fn refusal_message<Item: Key + Copy + Owned>(
  screening: Screening<Item>,
  results: [PoolResult<Item>],
) -> Text? {
  _ = screening.interpret(results) catch error { return "{error}" }
  none
}
