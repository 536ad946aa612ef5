// Compares the next round with a slow model. The claims say how large a pool may be, and this also
// fixes how large it is, which items come first and which wait.

import pools { PoolResult, Report, Screening }
import random
import ./generated { any_noisy_results, any_screening, any_true_results }

const item_count = 24

// It takes the verdicts from the report, since model.tests checks those.
fn model_round(
  screening: Screening<Int>,
  results: [PoolResult<Int>],
  report: Report<Int>,
) -> List<List<Int>> {
  var round = List<List<Int>>(), room = 0
  for cap in 1..=item_count {
    for item in report.unresolved {
      if model_cap(screening, results, report, item) != cap { continue }
      if room == 0 {
        round.push([])
        room = cap
      }

      round[round.size - 1].push(item)
      room -= 1
    }
  }

  if screening.limits.max_pools is some(most) { round.truncate(most - screening.blanks) }
  if round.is_empty() { return [] }
  round + List.filled(screening.blanks, List<Int>())
}

// The item is among several groups that should each hold a fault, and its pool may be half the
// size of the smallest.
fn model_cap(
  screening: Screening<Int>,
  results: [PoolResult<Int>],
  report: Report<Int>,
  item: Int,
) -> Int {
  var smallest = item_count / max(max(screening.expected_faults, report.faulty.size), 1)
  for pool in results {
    if pool.outcome is :passed or not pool.members.has(item) { continue }
    is_explained = report.faulty.any(fault => pool.members.has(fault))
    group = if is_explained { screening.items } else { report.unresolved }
    smallest = min(smallest, group.count(other => pool.members.has(other)))
  }

  (smallest / 2).clamp(1, screening.limits.max_pool_size)
}

test "the next round is the model's" (seed: u32) {
  var rng = random.new(seed)
  for _ in 0..20 {
    screening = any_screening(edit rng, item_count, most_blanks: 4)
    results = any_true_results(edit rng, screening.items)
    report = screening.interpret(results)
    expect report.next_round == model_round(screening, results, report)
  }
}

test "with allowances and wrong results, the next round is the model's" (seed: u32) {
  var rng = random.new(seed)
  for _ in 0..20 {
    screening = any_screening(edit rng, item_count, most_errors: 2, most_blanks: 4)
    results = any_noisy_results(edit rng, screening.items)
    report = screening.interpret(results) catch :contradictions(_) { continue }
    expect report.next_round == model_round(screening, results, report)
  }
}
