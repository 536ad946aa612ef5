import random
import ./pools { Limits }

fn screening_of(count: Size, limits: Limits) -> Screening<Text> {
  Screening<Text>.new(List.filled_by(count, number => "{number}"), 1, limits)
}

test "the search that's proved finds the faults" {
  var rng = random.new(1)
  screening =
    screening_of(40, Limits { pools_per_item: 2, max_pool_size: 20, max_pools: each(none, 4) })
  expect a_search_finds_every_fault(screening, ["31", "7"], edit rng).faulty == ["7", "31"]
}

test "the proved limit on rounds is reached" {
  // Pools of 8, 4, 2 and 1 all fail.
  screening = screening_of(16, Limits { pools_per_item: 1, max_pool_size: 8 })
  search = follow_rounds(screening, [], screening.items, [])
  expect search.rounds == 4 and search.added.count(pool => pool.members.has("0")) == 4
}

test "a mistake leads to a wrong verdict or a contradiction, but still to an end" {
  screening = screening_of(4, Limits { pools_per_item: 1, max_pool_size: 2 })
  expect follow_rounds(screening, [], ["0"], [0]).report.cleared == screening.items
  expect follow_rounds(screening, [], [], [0]) fails :contradictions(_)
}
