// Which failed pools are contradictions, and which passes each one names. refusals.tests has the
// rule for which of them are causes.

import pools { Report, ResultsError }
import ./helpers { cause, contradicts, screening_of }
import ./letters { failed, letters, passed }

test "a failed pool whose members have all passed is reported, with the passes that they were in" {
  results = [passed("CD"), failed("ABC"), passed("E"), passed("AB"), failed("F")]
  expect screening_of(letters("ABCDEF")).interpret(results) fails ResultsError.contradictions([
    cause(1, [0, 3]),
  ])
}

test "every contradiction is reported, and names only the latest pass for each member" {
  results = [failed("A"), passed("AB"), failed("B"), passed("B")]
  expect screening_of(letters("AB")).interpret(results) fails ResultsError.contradictions([
    cause(0, [1]),
    cause(2, [3]),
  ])
}

test "more faults than were expected is no contradiction" {
  expect screening_of(letters("ABC")).interpret([failed("A"), failed("B"), failed("C")]).faulty
    == ['A', 'B', 'C']
}

test "a contradiction is reported before its members are cleared" {
  screening = screening_of(letters("ABC"), false_passes: 1, false_failures: 0)
  results = [passed("ABC"), failed("AB")]
  expect screening.interpret(results) == Report<Char> {
    cleared: [],
    faulty: [],
    unresolved: ['A', 'B', 'C'],
    next_round: [['A'], ['B'], ['C']],
    contradictions: [contradicts(1, [0])],
  }

  expect screening.interpret(results + [passed("BC")]) == Report<Char> {
    cleared: ['B', 'C'],
    faulty: ['A'],
    unresolved: [],
    next_round: [],
    contradictions: [contradicts(1, [0, 2])],
    overruled: [0],
  }
}

test "removing the pass that a contradiction names may bring up an earlier one" {
  screening = screening_of(letters("AB"))
  expect screening.interpret([
    passed("A"),
    passed("AB"),
    failed("A"),
  ]) fails ResultsError.contradictions([cause(2, [1])])
  expect screening.interpret([passed("A"), failed("A")]) fails ResultsError.contradictions([
    cause(1, [0]),
  ])
}
