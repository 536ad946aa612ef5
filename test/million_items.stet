// Runs a whole search at a size where a quadratic step would never finish.

import pools { Limits, PoolResult, Screening }
import random

fn main() -> u8 {
  items = List.filled_by(1_000_000, number => number)
  limits = Limits { pools_per_item: 4, max_pool_size: 100 }
  screening = Screening<Int>.new(items, expected_faults: 5000, limits: limits)

  var rng = random.new(1), results = List<PoolResult<Int>>()
  faults = Set.of(rng.sample(items, 5000))
  var round = screening.first_round(edit rng)
  loop {
    for pool in take round {
      has_fault = pool.any(item => faults.has(item))
      results.push(PoolResult { members: pool, outcome: if has_fault { :failed } else { :passed } })
    }

    report = screening.interpret(results)
    if report.next_round.is_empty() {
      Console.print("found {report.faulty.size} faults in {results.size} tests")
      return if Set.of(report.faulty) == faults and report.unresolved.is_empty() { 0 } else { 1 }
    }

    round = report.next_round
  }
}
