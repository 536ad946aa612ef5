import pools { Limits, PoolResult, Screening }

pub const roomy = Limits { pools_per_item: 4, max_pool_size: 1000 }

pub fn numbers(count: Size) -> List<Int> { List.filled_by(count, number => number) }

// The items are the numbers below item_count.
pub fn screening_of(item_count: Size) -> Screening<Int> {
  Screening<Int>.new(numbers(item_count), 1, roomy)
}

pub fn passed(members: [Int]) -> PoolResult<Int> { PoolResult { members, outcome: :passed } }
pub fn failed(members: [Int]) -> PoolResult<Int> { PoolResult { members, outcome: :failed } }

// Returns none if the results are accepted.
pub fn refusal_message<Item: Key + Copy + Owned>(
  screening: Screening<Item>,
  results: [PoolResult<Item>],
) -> Text? {
  _ = screening.interpret(results) catch error { return "{error}" }
  none
}
