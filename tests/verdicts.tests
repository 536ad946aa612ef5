// Which items are cleared, faulty and unresolved, and which results that overrules. model.tests
// checks the same of results that are drawn at random.

import pools { Report, ResultsError }
import ./helpers { cause, contradicts, screening_of }
import ./letters { failed, letters, passed }

test "with no allowances, a pass clears its members and a failure convicts its sole suspect" {
  report = screening_of(letters("ABCDEF")).interpret([failed("CBA"), passed("BA"), failed("ADE")])
  expect report.cleared == ['A', 'B']
  expect report.faulty == ['C']
  expect report.unresolved == ['D', 'E', 'F']
}

test "an item that only shared a pool with a faulty one stays unresolved" {
  report = screening_of(letters("AB")).interpret([failed("A"), failed("AB")])
  expect report.faulty == ['A'] and report.unresolved == ['B']
}

test "the expected number of faults convicts nobody" {
  // One fault is expected, and only B could explain both failures by itself.
  expect screening_of(letters("ABC")).interpret([failed("AB"), failed("BC")]).unresolved
    == ['A', 'B', 'C']
}

test "with no results, everything is unresolved" {
  expect screening_of(letters("ABC")).interpret([]).unresolved == ['A', 'B', 'C']
}

test "a repeated member counts once, and with no allowances a repeated result changes nothing" {
  report =
    screening_of(letters("AB")).interpret([failed("ABA"), passed("B"), failed("BA"), passed("B")])
  expect report.cleared == ['B'] and report.faulty == ['A']
}

test "an item is cleared by more passes than may be false, and a repeated member counts once" {
  screening = screening_of(letters("ABC"), false_passes: 1, false_failures: 0)
  results = [passed("ABB"), passed("AC")]
  expect screening.interpret(results) == Report<Char> {
    cleared: ['A'],
    faulty: [],
    unresolved: ['B', 'C'],
    next_round: [['B'], ['C']],
  }

  expect screening.interpret(results + [passed("AC")])
    == Report<Char> { cleared: ['A', 'C'], faulty: [], unresolved: ['B'], next_round: [['B']] }
}

test "a sole suspect is tested again while its failures could be false" {
  screening = screening_of(letters("AB"), false_passes: 0, false_failures: 1)
  results = [passed("A"), failed("AB")]
  expect screening.interpret(results)
    == Report<Char> { cleared: ['A'], faulty: [], unresolved: ['B'], next_round: [['B']] }

  expect screening.interpret(results + [failed("B")])
    == Report<Char> { cleared: ['A'], faulty: ['B'], unresolved: [], next_round: [] }

  expect screening.interpret(results + [passed("B")]) == Report<Char> {
    cleared: ['A', 'B'],
    faulty: [],
    unresolved: [],
    next_round: [],
    contradictions: [contradicts(1, [0, 2])],
    overruled: [1],
  }
}

test "an item whose results disagree is retested, until they're beyond the allowances" {
  screening = screening_of(letters("A"), false_passes: 1, false_failures: 1)
  results = [failed("A"), passed("A")]
  expect screening.interpret(results) == Report<Char> {
    cleared: [],
    faulty: [],
    unresolved: ['A'],
    next_round: [['A']],
    contradictions: [contradicts(0, [1])],
  }

  expect screening.interpret(results + [failed("A")]) == Report<Char> {
    cleared: [],
    faulty: ['A'],
    unresolved: [],
    next_round: [],
    contradictions: [contradicts(0, [1]), contradicts(2, [1])],
    overruled: [1],
  }

  too_many = results[..] + [failed("A"), passed("A")]
  expect screening.interpret(too_many) fails ResultsError.contradictions([
    cause(0, [3]),
    cause(2, [3]),
  ])
}

test "overruled passes and failures are listed together, in rising order" {
  screening = screening_of(letters("AB"), false_passes: 1, false_failures: 1)
  results = [failed("B"), passed("AB"), failed("A"), passed("B"), failed("AB"), passed("")]
  expect screening.interpret(results).overruled == [0, 1]
  expect screening.interpret(results.reversed()).overruled == [4, 5]
}

test "the verdicts and the next round keep the items' order, and not the results'" {
  screening = screening_of(letters("FDBECA"))
  expect screening.interpret([]) == Report<Char> {
    cleared: [],
    faulty: [],
    unresolved: letters("FDBECA"),
    next_round: [letters("FDB"), letters("ECA")],
  }

  expect screening.interpret([passed("AD"), failed("C"), failed("AF")]) == Report<Char> {
    cleared: ['D', 'A'],
    faulty: ['F', 'C'],
    unresolved: ['B', 'E'],
    next_round: [['B'], ['E']],
  }
}

test "with allowances, results that are listed twice count twice" {
  screening = screening_of(letters("AB"), false_passes: 1, false_failures: 1)
  results = [passed("A"), failed("B")]
  expect screening.interpret(results)
    == Report<Char> { cleared: [], faulty: [], unresolved: ['A', 'B'], next_round: [['A'], ['B']] }

  expect screening.interpret(results[..] + results[..])
    == Report<Char> { cleared: ['A'], faulty: ['B'], unresolved: [], next_round: [] }
}

test "a sole suspect is tested again, even if another member has used up its false failures" {
  screening = screening_of(letters("AB"), false_failures: 1)
  expect screening.interpret([passed("A"), failed("A"), failed("AB")]) == Report<Char> {
    cleared: ['A'],
    faulty: [],
    unresolved: ['B'],
    next_round: [['B']],
    contradictions: [contradicts(1, [0])],
    overruled: [1],
  }
}
