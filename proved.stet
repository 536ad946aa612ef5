// Claims about the harm that must never happen. They're worded in terms of which items are really
// faulty, and use none of the decoder's rules. Callers can't import this module.

import ./evidence { names_only }
import ./pools { PoolResult, Screening }

// Whether a tester who never errs would give these results, if these were the faulty items.
spec fn is_explained_by(results: [PoolResult<Text>], faults: [Text]) -> Bool {
  every pool in results {
    (pool.outcome is :failed) == any member in pool.members { faults.has(member) }
  }
}

// True results are never refused, no faulty item is cleared, and no good item is blamed.
pub fn true_results_give_true_verdicts(
  screening: Screening<Text>,
  results: [PoolResult<Text>],
  faults: [Text],
) -> Bool {
  proved require names_only(results, screening.items), is_explained_by(results, faults)

  claim succeeds and result

  report = screening.interpret(results)
  report.cleared.all(item => not faults.has(item)) and report.faulty.all(item => faults.has(item))
}

// Results are accepted only if they could all be true. The items that aren't cleared would do as
// the faults.
pub fn accepted_results_could_be_true(
  screening: Screening<Text>,
  results: [PoolResult<Text>],
) -> ProofOnly<Bool> {
  claim if succeeds { result }

  report = screening.interpret(results)
  faults = screening.items.filter(item => not report.cleared.has(item))
  proof_only(is_explained_by(results, faults))
}

// Every item gets exactly one verdict.
pub fn no_item_is_lost(
  screening: Screening<Text>,
  results: [PoolResult<Text>],
  item: Text,
) -> Bool {
  claim if succeeds { result }

  report = screening.interpret(results)
  Int(report.cleared.has(item)) + Int(report.faulty.has(item)) + Int(report.unresolved.has(item))
    == Int(screening.items.has(item))
}
