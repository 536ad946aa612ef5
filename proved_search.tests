import ./pools { Limits }
import ./tests/helpers { first_round_of, numbers, screening_of }

fn names(count: Size) -> List<Text> { numbers(count).map(number => "{number}") }

test "the search that's proved finds the faults" {
  limits = Limits { pools_per_item: 2, max_pool_size: 20, max_pools: each(none, 4) }
  screening = screening_of(names(40), limits: limits)
  first = run_tests(first_round_of(screening), 0, ["31", "7"], [])
  expect follow_rounds(screening, first, ["31", "7"], []).report is some(report)
    and report.faulty == ["7", "31"]
}

test "the proved limit on rounds is reached" {
  // Pools of 8, 4, 2 and 1 all fail.
  screening = screening_of(names(16), limits: Limits { pools_per_item: 1, max_pool_size: 8 })
  search = follow_rounds(screening, [], screening.items, [])
  expect search.rounds == 4 and search.added.count(pool => pool.members.has("0")) == 4
}

test "a mistake leads to a wrong verdict or a contradiction, but still to an end" {
  screening = screening_of(names(4), limits: Limits { pools_per_item: 1, max_pool_size: 2 })
  expect follow_rounds(screening, [], ["0"], [0]).report is some(report)
    and report.cleared == screening.items
  expect follow_rounds(screening, [], [], [0]).report is none
}

test "the proved limit is reached with allowances too, and is higher by their sum" {
  // Item 0 passes twice by mistake, and then fails in pools of 2, 1, 1, 1 and 1.
  limits = Limits { pools_per_item: 1, max_pool_size: 2 }
  screening = screening_of(names(4), false_passes: 2, false_failures: 3, limits: limits)
  search = follow_rounds(screening, [], screening.items, [0, 4])
  expect search.rounds == 7 and search.added.count(pool => pool.members.has("0")) == 7
  expect search.report is some(report)
    and report.faulty == screening.items
    and report.overruled == [0, 4]
}
