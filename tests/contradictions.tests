import pools { Contradiction, ResultsError }
import ./helpers { failed, numbers, passed, screening_of }

test "a failed pool whose members are all cleared is reported, with the passes that cleared them" {
  results = [passed([2, 3]), failed([0, 1, 2]), passed([4]), passed([0, 1]), failed([5])]
  expect screening_of(numbers(6)).interpret(results) fails ResultsError.contradictions([
    Contradiction { failed: 1, passed: [0, 3], is_cause: true },
  ])
}

test "every contradiction is reported, and names only the latest pass for each member" {
  results = [failed([0]), passed([0, 1]), failed([1]), passed([1])]
  expect screening_of(numbers(2)).interpret(results) fails ResultsError.contradictions([
    Contradiction { failed: 0, passed: [1], is_cause: true },
    Contradiction { failed: 2, passed: [3], is_cause: true },
  ])
}

test "an empty pool can pass, as a blank control does, but can't fail" {
  expect screening_of(numbers(1)).interpret([passed([])]).unresolved == [0]
  expect screening_of(numbers(1)).interpret([failed([])]) fails ResultsError.contradictions([
    Contradiction { failed: 0, passed: [], is_cause: true },
  ])
}

test "an unknown item is reported before any contradiction, even an earlier one" {
  stranger = each(passed([1, 7]), failed([1, 7]))
  screening = screening_of(numbers(2))
  expect screening.interpret([passed([0]), failed([0]), stranger]) fails :unknown_item(2, 1)
  expect screening.interpret([stranger, passed([0]), failed([0])]) fails :unknown_item(0, 1)

  // Here the contradiction is about the stranger itself.
  expect screening.interpret([failed([7]), passed([7])]) fails :unknown_item(0, 0)
}

test "more faults than were expected is no contradiction" {
  expect screening_of(numbers(3)).interpret([failed([0]), failed([1]), failed([2])]).faulty
    == [0, 1, 2]
}

test "contradictions read as sentences" {
  error = ResultsError.contradictions([
    Contradiction { failed: 1, passed: [0, 3], is_cause: true },
    Contradiction { failed: 4, passed: [], is_cause: true },
  ])

  expect "{error}"
    == "result 1 failed, but its members all passed in results [0, 3]; "
      + "result 4 is a blank that failed, so check every result of its round for false failures"
}
