// Results that may be wrong, within the allowances and beyond them.

import pools { Allowance, Allowances, Contradiction, Report, ResultsError }
import ./helpers { cause, contradicts, refusal_message, screening_of }
import ./letters { failed, letters, passed }

test "an item is cleared by more passes than may be false, and a repeated member counts once" {
  screening = screening_of(letters("ABC"), false_passes: 1, false_failures: 0)
  results = [passed("ABB"), passed("AC")]
  expect screening.interpret(results) == Report<Char> {
    cleared: ['A'],
    faulty: [],
    unresolved: ['B', 'C'],
    next_round: [['B'], ['C']],
  }

  expect screening.interpret(results + [passed("AC")])
    == Report<Char> { cleared: ['A', 'C'], faulty: [], unresolved: ['B'], next_round: [['B']] }
}

test "a sole suspect is tested again while its failures could be false" {
  screening = screening_of(letters("AB"), false_passes: 0, false_failures: 1)
  results = [passed("A"), failed("AB")]
  expect screening.interpret(results)
    == Report<Char> { cleared: ['A'], faulty: [], unresolved: ['B'], next_round: [['B']] }

  expect screening.interpret(results + [failed("B")])
    == Report<Char> { cleared: ['A'], faulty: ['B'], unresolved: [], next_round: [] }

  expect screening.interpret(results + [passed("B")]) == Report<Char> {
    cleared: ['A', 'B'],
    faulty: [],
    unresolved: [],
    next_round: [],
    contradictions: [contradicts(1, [0, 2])],
    overruled: [1],
  }
}

test "a contradiction is reported before its members are cleared" {
  screening = screening_of(letters("ABC"), false_passes: 1, false_failures: 0)
  results = [passed("ABC"), failed("AB")]
  expect screening.interpret(results) == Report<Char> {
    cleared: [],
    faulty: [],
    unresolved: ['A', 'B', 'C'],
    next_round: [['A'], ['B'], ['C']],
    contradictions: [contradicts(1, [0])],
  }

  expect screening.interpret(results + [passed("BC")]) == Report<Char> {
    cleared: ['B', 'C'],
    faulty: ['A'],
    unresolved: [],
    next_round: [],
    contradictions: [contradicts(1, [0, 2])],
    overruled: [0],
  }
}

test "false failures are counted for each item, and not for the whole search" {
  screening = screening_of(letters("ABCD"), false_passes: 0, false_failures: 1)
  results = [passed("ABCD"), failed("AB"), failed("CD")]
  expect screening.interpret(results) == Report<Char> {
    cleared: screening.items,
    faulty: [],
    unresolved: [],
    next_round: [],
    contradictions: [contradicts(1, [0]), contradicts(2, [0])],
    overruled: [1, 2],
  }

  all_three: List<Contradiction> = [contradicts(1, [0]), contradicts(2, [0]), contradicts(3, [0])]
  causes = all_three.map(each_one => Contradiction { ..each_one, is_cause: true })
  expect screening.interpret(results + [failed("BC")]) fails ResultsError.contradictions(causes)
  lenient = screening_of(letters("ABCD"), false_passes: 0, false_failures: 2)
  expect lenient.interpret(results + [failed("BC")]) == Report<Char> {
    cleared: screening.items,
    faulty: [],
    unresolved: [],
    next_round: [],
    contradictions: all_three,
    overruled: [1, 2, 3],
  }
}

test "an item whose results disagree is retested, until they're beyond the allowances" {
  screening = screening_of(letters("A"), false_passes: 1, false_failures: 1)
  results = [failed("A"), passed("A")]
  expect screening.interpret(results) == Report<Char> {
    cleared: [],
    faulty: [],
    unresolved: ['A'],
    next_round: [['A']],
    contradictions: [contradicts(0, [1])],
  }

  expect screening.interpret(results + [failed("A")]) == Report<Char> {
    cleared: [],
    faulty: ['A'],
    unresolved: [],
    next_round: [],
    contradictions: [contradicts(0, [1]), contradicts(2, [1])],
    overruled: [1],
  }

  too_many = results[..] + [failed("A"), passed("A")]
  expect screening.interpret(too_many) fails ResultsError.contradictions([
    cause(0, [3]),
    cause(2, [3]),
  ])
}

test "no allowance excuses an empty pool that failed, or an unknown item" {
  screening = screening_of(letters("AB"), false_passes: 5, false_failures: 5)
  expect screening.interpret([failed("")]) fails ResultsError.contradictions([cause(0, [])])
  expect screening.interpret([failed(""), passed("AZ")]) fails :unknown_item(1, 1)
}

test "a refusal also lists the contradictions that are within the allowances" {
  screening = screening_of(letters("AB"), false_passes: 1, false_failures: 0)
  results = [passed("AB"), failed("B"), passed("A"), failed("A")]
  expect screening.interpret(results) fails ResultsError.contradictions([
    contradicts(1, [0]),
    cause(3, [2]),
  ])
}

test "the causes are the false failures of an item that has too many" {
  results = [passed("ABCD"), failed("A"), failed("B"), failed("C"), failed("C")]
  expect screening_of(letters("ABCD"), 0, 1).interpret(results) fails ResultsError.contradictions([
    contradicts(1, [0]),
    contradicts(2, [0]),
    cause(3, [0]),
    cause(4, [0]),
  ])

  all_four: List<Contradiction> = [cause(1, [0]), cause(2, [0]), cause(3, [0]), cause(4, [0])]
  expect screening_of(letters("ABCD"), 0, 0).interpret(results) fails ResultsError.contradictions(
    all_four
  )
}

test "a failure with a member that isn't cleared is no cause" {
  screening = screening_of(letters("ABCD"), false_passes: 1, false_failures: 1)
  results = [
    passed("AB"),
    passed("A"),
    failed("A"),
    failed("A"),
    failed("B"),
    failed("B"),
    failed("AB"),
  ]
  expect screening.interpret(results) fails ResultsError.contradictions([
    cause(2, [1]),
    cause(3, [1]),
    contradicts(4, [0]),
    contradicts(5, [0]),
    contradicts(6, [0, 1]),
  ])
}

test "one shared member makes a cause, a repeated one doesn't, and a failed blank always is one" {
  results = [passed("ABC"), failed("AB"), failed("BC"), passed("D"), failed("DD"), failed("")]
  expect screening_of(letters("ABCD"), 0, 1).interpret(results) fails ResultsError.contradictions([
    cause(1, [0]),
    cause(2, [0]),
    contradicts(4, [3]),
    cause(5, []),
  ])

  expect screening_of(letters("ABCD"), 5, 5).interpret(results) fails ResultsError.contradictions([
    contradicts(1, [0]),
    contradicts(2, [0]),
    contradicts(4, [3]),
    cause(5, []),
  ])
}

test "a refusal's message says which contradictions are within the allowances" {
  (false_failures, note) = each((0, ""), (1, " (within the allowances)"))
  screening = screening_of(letters("ABCD"), 0, false_failures)
  results = [passed("ABCD"), failed("A"), failed("B"), failed("C"), failed("C")]
  expect refusal_message(screening, results)
    == "result 1 failed, but its members all passed in results [0]{note}; "
      + "result 2 failed, but its members all passed in results [0]{note}; "
      + "result 3 failed, but its members all passed in results [0]; "
      + "result 4 failed, but its members all passed in results [0]"
}

test "a report's contradictions have no such note" {
  screening = screening_of(letters("ABCD"), false_passes: 0, false_failures: 1)
  report = screening.interpret([passed("ABCD"), failed("A"), failed("B")])
  expect report.cleared == screening.items
  expect "{report.contradictions[0]}"
    == "result 1 failed, but its members all passed in results [0]"
}

test "an allowance is any whole number from 0 up, and 0 if it's left out" {
  expect Allowances {} == Allowances { false_passes: 0, false_failures: 0 }
  expect Allowance.of(-1) is none
  screening =
    screening_of(letters("A"), false_passes: Int.max_value(), false_failures: Int.max_value())
  expect screening.interpret([passed("A"), failed("A")]).next_round == [['A']]
}

test "overruled passes and failures are listed together, in rising order" {
  screening = screening_of(letters("AB"), false_passes: 1, false_failures: 1)
  results = [failed("B"), passed("AB"), failed("A"), passed("B"), failed("AB"), passed("")]
  expect screening.interpret(results).overruled == [0, 1]
  expect screening.interpret(results.reversed()).overruled == [4, 5]
}
