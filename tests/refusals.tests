// Which results are refused, which contradictions are the causes, and what the messages say.
// model.tests checks the causes of results that are drawn at random.

import pools { Contradiction, PoolResult, Report, ResultsError }
import random
import ./helpers { cause, contradicts, refusal_message, result_of, screening_of }
import ./letters { failed, letters, passed }

test "a result that names a stranger is refused" {
  screening = screening_of(letters("ABC"))
  expect screening.interpret([passed("A"), failed("BCH")]) fails :unknown_item(1, 2)
  expect "{ResultsError.unknown_item(1, 2)}" == "member 2 of result 1 isn't one of the items"
}

test "the first stranger is the one that's reported, wherever it is" {
  position = each(0..3)
  member = each(0..3)
  var results = [passed("AAB"), failed("CBA"), passed("BBA"), failed("I")]
  results[position].members[member] = 'H'
  results[position].members.push('J')
  expect screening_of(letters("ABC")).interpret(results) fails ResultsError.unknown_item(
    position, member,
  )
}

test "an unknown item is reported before any contradiction, even an earlier one" {
  stranger = each(passed("BH"), failed("BH"))
  screening = screening_of(letters("AB"))
  expect screening.interpret([passed("A"), failed("A"), stranger]) fails :unknown_item(2, 1)
  expect screening.interpret([stranger, passed("A"), failed("A")]) fails :unknown_item(0, 1)

  // Here the contradiction is about the stranger itself.
  expect screening.interpret([failed("H"), passed("H")]) fails :unknown_item(0, 0)
}

test "no allowance excuses an empty pool that failed, or an unknown item" {
  screening = screening_of(letters("AB"), false_passes: 5, false_failures: 5)
  expect screening.interpret([failed("")]) fails ResultsError.contradictions([cause(0, [])])
  expect screening.interpret([failed(""), passed("AZ")]) fails :unknown_item(1, 1)
}

test "an empty pool can pass, as a blank control does, but can't fail" {
  expect screening_of(letters("A")).interpret([passed("")]).unresolved == ['A']
  expect screening_of(letters("A")).interpret([failed("")]) fails ResultsError.contradictions([
    cause(0, []),
  ])
}

test "a blank that failed is refused, whatever the allowances" {
  allowed = each(0, 5)
  screening =
    screening_of(letters("ABCD"), false_passes: allowed, false_failures: allowed, blanks: 2)
  results = [passed("AB"), failed("CD"), passed(""), failed("")]
  expect screening.interpret(results) fails ResultsError.contradictions([cause(3, [])])
}

test "false failures are counted for each item, and not for the whole search" {
  screening = screening_of(letters("ABCD"), false_passes: 0, false_failures: 1)
  results = [passed("ABCD"), failed("AB"), failed("CD")]
  expect screening.interpret(results) == Report<Char> {
    cleared: screening.items,
    faulty: [],
    unresolved: [],
    next_round: [],
    contradictions: [contradicts(1, [0]), contradicts(2, [0])],
    overruled: [1, 2],
  }

  all_three: List<Contradiction> = [contradicts(1, [0]), contradicts(2, [0]), contradicts(3, [0])]
  causes = all_three.map(each_one => Contradiction { ..each_one, is_cause: true })
  expect screening.interpret(results + [failed("BC")]) fails ResultsError.contradictions(causes)
  lenient = screening_of(letters("ABCD"), false_passes: 0, false_failures: 2)
  expect lenient.interpret(results + [failed("BC")]) == Report<Char> {
    cleared: screening.items,
    faulty: [],
    unresolved: [],
    next_round: [],
    contradictions: all_three,
    overruled: [1, 2, 3],
  }
}

test "a refusal also lists the contradictions that are within the allowances" {
  screening = screening_of(letters("AB"), false_passes: 1, false_failures: 0)
  results = [passed("AB"), failed("B"), passed("A"), failed("A")]
  expect screening.interpret(results) fails ResultsError.contradictions([
    contradicts(1, [0]),
    cause(3, [2]),
  ])
}

test "the causes are the false failures of an item that has too many" {
  results = [passed("ABCD"), failed("A"), failed("B"), failed("C"), failed("C")]
  expect screening_of(letters("ABCD"), 0, 1).interpret(results) fails ResultsError.contradictions([
    contradicts(1, [0]),
    contradicts(2, [0]),
    cause(3, [0]),
    cause(4, [0]),
  ])

  all_four: List<Contradiction> = [cause(1, [0]), cause(2, [0]), cause(3, [0]), cause(4, [0])]
  expect screening_of(letters("ABCD"), 0, 0).interpret(results) fails ResultsError.contradictions(
    all_four
  )
}

test "a failure with a member that isn't cleared is no cause" {
  screening = screening_of(letters("ABCD"), false_passes: 1, false_failures: 1)
  results = [
    passed("AB"),
    passed("A"),
    failed("A"),
    failed("A"),
    failed("B"),
    failed("B"),
    failed("AB"),
  ]
  expect screening.interpret(results) fails ResultsError.contradictions([
    cause(2, [1]),
    cause(3, [1]),
    contradicts(4, [0]),
    contradicts(5, [0]),
    contradicts(6, [0, 1]),
  ])
}

test "one shared member makes a cause, a repeated one doesn't, and a failed blank always is one" {
  results = [passed("ABC"), failed("AB"), failed("BC"), passed("D"), failed("DD"), failed("")]
  expect screening_of(letters("ABCD"), 0, 1).interpret(results) fails ResultsError.contradictions([
    cause(1, [0]),
    cause(2, [0]),
    contradicts(4, [3]),
    cause(5, []),
  ])

  expect screening_of(letters("ABCD"), 5, 5).interpret(results) fails ResultsError.contradictions([
    contradicts(1, [0]),
    contradicts(2, [0]),
    contradicts(4, [3]),
    cause(5, []),
  ])
}

test "contradictions read as sentences" {
  error = ResultsError.contradictions([cause(1, [0, 3]), cause(4, [])])

  expect "{error}"
    == "result 1 failed, but its members all passed in results [0, 3]; "
      + "result 4 is a blank that failed, so check every result of its round for false failures"
}

test "a refusal's message says which contradictions are within the allowances" {
  (false_failures, note) = each((0, ""), (1, " (within the allowances)"))
  screening = screening_of(letters("ABCD"), 0, false_failures)
  results = [passed("ABCD"), failed("A"), failed("B"), failed("C"), failed("C")]
  expect refusal_message(screening, results)
    == "result 1 failed, but its members all passed in results [0]{note}; "
      + "result 2 failed, but its members all passed in results [0]{note}; "
      + "result 3 failed, but its members all passed in results [0]; "
      + "result 4 failed, but its members all passed in results [0]"
}

test "a report's contradictions have no such note" {
  screening = screening_of(letters("ABCD"), false_passes: 0, false_failures: 1)
  report = screening.interpret([passed("ABCD"), failed("A"), failed("B")])
  expect report.cleared == screening.items
  expect "{report.contradictions[0]}"
    == "result 1 failed, but its members all passed in results [0]"
}

test "a failed blank's message points at its whole round" {
  screening = screening_of(letters("ABCD"), blanks: each(0, 1))
  results = [passed("AB"), failed("CD"), passed(""), failed("C"), failed("D"), failed("")]
  expect screening.interpret(results) fails ResultsError.contradictions([cause(5, [])])

  expect refusal_message(screening, results)
    == "result 5 is a blank that failed, so check every result of its round for false failures"
}

test "just the empty pools that failed are said to put their round in doubt" (seed: u32) {
  var rng = random.new(seed)
  screening = screening_of(
    letters("ABC"),
    false_passes: rng.below(3),
    false_failures: rng.below(3),
    blanks: rng.below(3),
  )
  var results: List<PoolResult<Char>> = [failed("")]
  for _ in 0..rng.below(12) {
    members = rng.sample(screening.items, rng.below(3))
    results.push(result_of(members, has_failed: rng.chance(0.5)))
  }

  rng.shuffle(edit results)
  message = refusal_message(screening, results) else panic("a failed blank is refused")
  for at, pool in results {
    advice =
      "result {at} is a blank that failed, so check every result of its round for false failures"
    expect message.split_text("; ").has(advice) == (pool == failed(""))
  }
}

test "a message notes what's within the allowances beside a failed blank, but not by itself" {
  screening = screening_of(letters("AB"), false_failures: 1, blanks: 1)
  results = [passed("AB"), failed("A"), failed("")]
  expect screening.interpret(results) fails ResultsError.contradictions([
    contradicts(1, [0]),
    cause(2, []),
  ])
  expect refusal_message(screening, results)
    == "result 1 failed, but its members all passed in results [0] (within the allowances); "
      + "result 2 is a blank that failed, so check every result of its round for false failures"
  expect "{contradicts(1, [0])}" == "result 1 failed, but its members all passed in results [0]"
}

test "with no items, a failed blank and a stranger are still refused" {
  screening = screening_of(letters(""), blanks: 2)
  expect refusal_message(screening, [failed("")])
    == "result 0 is a blank that failed, so check every result of its round for false failures"
  expect refusal_message(screening, [passed(""), passed("A")])
    == "member 0 of result 1 isn't one of the items"
}
