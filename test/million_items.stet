// Runs whole searches at a size where a quadratic step would never finish.

import pools { Allowances, Blanks, Limits, PoolResult, Screening }
import random

fn main() -> u8 {
  one_of_each = Allowances { false_passes: 1, false_failures: 1 }
  found = [
    finds_every_fault(Allowances {}, blanks: 0),
    finds_every_fault(one_of_each, blanks: 0),
    finds_every_fault(Allowances {}, blanks: 100),
  ]

  if found.has(false) { 1 } else { 0 }
}

fn finds_every_fault(allowances: Allowances, blanks: Blanks) -> Bool {
  items = List.filled_by(1_000_000, number => number)
  limits = Limits { pools_per_item: 4, max_pool_size: 100 }
  screening = Screening<Int>.new(
    items,
    expected_faults: 5000,
    limits: limits,
    allowances: allowances,
    blanks: blanks,
  )

  var rng = random.new(1), results = List<PoolResult<Int>>()
  faults = Set.of(rng.sample(items, 5000))
  var round = screening.first_round(edit rng)
  loop {
    for pool in take round {
      has_fault = pool.any(item => faults.has(item))
      results.push(PoolResult { members: pool, outcome: if has_fault { :failed } else { :passed } })
    }

    report = screening.interpret(results)
    if report.next_round.is_empty() {
      Console.print("found {report.faulty.size} faults in {results.size} tests")
      return Set.of(report.faulty) == faults and report.unresolved.is_empty()
    }

    round = report.next_round
  }
}
