// Compares the next round with a slow model. The claims say how large a pool may be, and this also
// fixes how large it is, which items come first and which wait.

import pools { PoolResult, Report, Screening }
import random
import ./generated { any_screening, any_true_results }
import ./helpers { passed }

const item_count = 24

// It takes the verdicts from the report, since model.tests checks those.
fn model_round(
  screening: Screening<Int>,
  results: [PoolResult<Int>],
  report: Report<Int>,
) -> List<List<Int>> {
  var round = List<List<Int>>(), room = 0
  for cap in 1..=item_count {
    for item in report.unresolved {
      if model_cap(screening, results, report, item) != cap { continue }
      if room == 0 {
        round.push([])
        room = cap
      }

      round[round.size - 1].push(item)
      room -= 1
    }
  }

  if screening.limits.max_pools is some(most) { round.truncate(most - screening.blanks) }
  if round.is_empty() { return [] }
  round + List.filled(screening.blanks, List<Int>())
}

// The item is among several groups that should each hold a fault, and its pool may be half the
// size of the smallest.
fn model_cap(
  screening: Screening<Int>,
  results: [PoolResult<Int>],
  report: Report<Int>,
  item: Int,
) -> Int {
  var smallest = item_count / max(max(screening.expected_faults, report.faulty.size), 1)
  for pool in results {
    if pool.outcome is :passed or not pool.members.has(item) { continue }
    is_explained = report.faulty.any(fault => pool.members.has(fault))
    group = if is_explained { screening.items } else { report.unresolved }
    smallest = min(smallest, group.count(other => pool.members.has(other)))
  }

  (smallest / 2).clamp(1, screening.limits.max_pool_size)
}

test "the next round is the model's" (seed: u32) {
  var rng = random.new(seed)
  for _ in 0..20 {
    screening = any_screening(edit rng, item_count, most_blanks: 4)
    results = any_true_results(edit rng, screening.items)
    report = screening.interpret(results)
    expect report.next_round == model_round(screening, results, report)
  }
}

test "with no allowances, repeating or reordering results or their members changes nothing" (
  seed: u32,
) {
  var rng = random.new(seed)
  for _ in 0..20 {
    screening = any_screening(edit rng, item_count, most_blanks: 4)
    results = any_true_results(edit rng, screening.items)
    var jumbled = results + results
    rng.shuffle(edit jumbled)
    for edit pool in jumbled {
      pool.members = pool.members + pool.members
      rng.shuffle(edit pool.members)
    }

    expect screening.interpret(jumbled) == screening.interpret(results)
  }
}

test "with allowances, the next round is the model's, in whatever order the results come" (
  seed: u32,
) {
  var rng = random.new(seed)
  for _ in 0..20 {
    screening = any_screening(edit rng, item_count, most_errors: 2, most_blanks: 4)

    // Some results are repeated, so that there are verdicts. They're then mixed with wrong ones.
    var results = any_true_results(edit rng, screening.items)
      .flat_map(pool => List.filled(rng.between(1, 3), pool))
    for edit pool in results {
      if rng.chance(0.1) {
        pool.outcome = if pool.outcome is :passed { :failed } else { :passed }
      }
    }

    var jumbled = copy results
    rng.shuffle(edit jumbled)
    for edit pool in jumbled {
      pool.members = pool.members + pool.members
      rng.shuffle(edit pool.members)
    }

    report = screening.interpret(results) catch :contradictions(_) {
      expect screening.interpret(jumbled) fails :contradictions(_)
      continue
    }

    expect report.next_round == model_round(screening, results, report)
    other = screening.interpret(jumbled)
    expect Report { ..other, contradictions: report.contradictions, overruled: report.overruled }
      == report
  }
}

test "blanks that passed change no verdict and no plan, wherever they come" (seed: u32) {
  var rng = random.new(seed)
  for _ in 0..20 {
    screening = any_screening(edit rng, item_count, most_errors: 1, most_blanks: 4)

    // The second lot is of other faults, so it may contradict the first.
    var results =
      any_true_results(edit rng, screening.items) + any_true_results(edit rng, screening.items)
    results.retain(pool => not pool.members.is_empty())
    var with_blanks = copy results
    for _ in 0..rng.between(1, 5) {
      with_blanks.insert(rng.below(with_blanks.size + 1), passed([]))
    }

    report = screening.interpret(results) catch :contradictions(_) {
      expect screening.interpret(with_blanks) fails :contradictions(_)
      continue
    }

    other = screening.interpret(with_blanks)
    expect Report { ..other, contradictions: report.contradictions, overruled: report.overruled }
      == report
    expect other.overruled.map(at => with_blanks[at]) == report.overruled.map(at => results[at])
  }
}
