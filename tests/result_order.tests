// The order of the results and of their members doesn't matter, and nor does listing a member
// twice.

import pools { PoolResult, Report }
import random { Rng }
import ./generated { any_noisy_results, any_screening, any_true_results }

// Shuffles the results, and lists each one's members twice, in a random order.
fn jumble(edit rng: Rng, results: [PoolResult<Int>]) -> List<PoolResult<Int>> {
  var jumbled = copy results
  rng.shuffle(edit jumbled)
  for edit pool in jumbled {
    pool.members = pool.members + pool.members
    rng.shuffle(edit pool.members)
  }

  jumbled
}

test "with no allowances, repeating or reordering results or their members changes nothing" (
  seed: u32,
) {
  var rng = random.new(seed)
  for _ in 0..20 {
    screening = any_screening(edit rng, item_count: 24, most_blanks: 4)
    results = any_true_results(edit rng, screening.items)
    expect screening.interpret(jumble(edit rng, results + results)) == screening.interpret(results)
  }
}

test "with allowances, reordering results changes no verdict, plan or refusal" (seed: u32) {
  var rng = random.new(seed)
  for _ in 0..20 {
    screening = any_screening(edit rng, item_count: 24, most_errors: 2, most_blanks: 4)
    results = any_noisy_results(edit rng, screening.items)
    jumbled = jumble(edit rng, results)
    report = screening.interpret(results) catch :contradictions(_) {
      expect screening.interpret(jumbled) fails :contradictions(_)
      continue
    }

    other = screening.interpret(jumbled)
    expect Report { ..other, contradictions: report.contradictions, overruled: report.overruled }
      == report
  }
}
