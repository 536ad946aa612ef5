// A simulated tester, who runs the rounds that the package plans and checks each one.
//
// Wherever `errs` appears, it's given a result's position, its pool and whether that has a fault.
// It returns whether the tester gets that result wrong.

import pools { PoolResult, Report, Screening }
import ./helpers { first_round_of, result_of }

pub data Search {
  report: Report<Int>,
  results: List<PoolResult<Int>>,

  // The number of pools in each round, including the first.
  rounds: List<Size>,

  // The positions of the results that the tester got wrong.
  wrong: List<Size>,
}

pub fn never_errs(_position: Int, _pool: [Int], _has_fault: Bool) -> Bool { false }

// Runs a whole search, which a refusal ends. It checks the length of the search, and that every
// verdict along the way is right until the tester errs.
pub fn search(
  screening: Screening<Int>,
  faults: [Int],
  seed: Int = 1,
  errs: fn(Int, [Int], Bool) -> Bool = never_errs,
) -> Search {
  faulty = Set.of(faults)
  most_tests = most_later_tests(screening)
  var results = List<PoolResult<Int>>(), rounds = List<Size>(), wrong = List<Size>()
  var round = first_round_of(screening, seed), later_tests = Map<Int, Int>()
  loop {
    wrong.extend(test_round(screening, round, faults, edit results, errs))
    rounds.push(round.size)
    report = screening.interpret(results)
    if wrong.is_empty() {
      expect report.faulty.all(item => faulty.has(item))
      expect not report.cleared.any(item => faulty.has(item))
    }

    expect report.next_round.is_empty() == report.unresolved.is_empty()
    if report.next_round.is_empty() { return Search { report, results, rounds, wrong } }
    round = report.next_round
    for item in round.flat_map(pool => copy pool) { later_tests.increment(item) }
    expect later_tests.all((_, count) => count <= most_tests)
    if screening.limits.max_pools is none { expect rounds.size <= most_tests }
  }
}

// README.md's limit on an item's tests after the first round.
fn most_later_tests(screening: Screening<Int>) -> Int {
  var most = 1 + screening.allowances.false_passes + screening.allowances.false_failures
  var size: Int = screening.limits.max_pool_size
  while size > 1 {
    size /= 2
    most += 1
  }

  most
}

// Checks the round against the limits and for its blanks, and adds a result for each of its pools.
// Returns the positions of the wrong ones.
pub fn test_round(
  screening: Screening<Int>,
  round: [List<Int>],
  faults: [Int],
  edit results: List<PoolResult<Int>>,
  errs: fn(Int, [Int], Bool) -> Bool,
) -> List<Size> {
  drawn = round.size - screening.blanks
  expect drawn >= 1
  expect round[..drawn].all(pool => 1 <= pool.size <= screening.limits.max_pool_size)
  expect round[drawn..].all(pool => pool.is_empty())
  if screening.limits.max_pools is some(most) { expect round.size <= most }

  faulty = Set.of(faults)
  var wrong = List<Size>()
  for pool in round {
    has_fault = pool.any(item => faulty.has(item))
    is_wrong = errs(results.size, pool, has_fault)
    if is_wrong { wrong.push(results.size) }
    results.push(result_of(pool, has_failed: has_fault != is_wrong))
  }

  wrong
}
