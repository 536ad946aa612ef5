// Finds five contaminated wells among a thousand, with a simulated lab.

import pools { Limits, Outcome, PoolResult, Screening }
import random

const contaminated: List<Text> = ["well-017", "well-256", "well-257", "well-640", "well-903"]

// Replace this with your own test.
fn assay(pool: [Text]) -> Outcome {
  if pool.any(well => contaminated.has(well)) { :failed } else { :passed }
}

fn main() {
  wells = List.filled_by(1000, number => "well-{number.zero_pad(3)}")
  limits = Limits { pools_per_item: 4, max_pool_size: 100, max_pools: 96 }
  screening = Screening<Text>.new(wells, expected_faults: 5, limits: limits)

  var rng = random.new(2027), results = List<PoolResult<Text>>()
  var round = screening.first_round(edit rng)
  while not round.is_empty() {
    for pool in round {
      results.push(PoolResult { members: pool, outcome: assay(pool) })
    }

    report = screening.interpret(results)
    Console.print(
      "After {results.size} tests: {report.cleared.size} cleared, {report.faulty.size} faulty, "
        + "{report.unresolved.size} unresolved"
    )

    round = report.next_round
  }

  Console.print("Contaminated: {screening.interpret(results).faulty.join(", ")}")

  // Suppose that someone now reports a failure for two wells that were cleared.
  results.push(PoolResult { members: ["well-001", "well-002"], outcome: :failed })
  _ = screening.interpret(results) catch :contradictions(found) {
    for contradiction in found {
      if contradiction.is_cause { Console.print("Check again: {contradiction}") }
    }
  }
}
