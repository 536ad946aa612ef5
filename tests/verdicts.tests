import pools { ResultsError }
import ./helpers { failed, numbers, passed, screening_of }

test "a pass clears its members, and the sole uncleared member of a failed pool is faulty" {
  report =
    screening_of(numbers(6)).interpret([failed([2, 1, 0]), passed([1, 0]), failed([0, 3, 4])])
  expect report.cleared == [0, 1]
  expect report.faulty == [2]
  expect report.unresolved == [3, 4, 5]
}

test "an item that only shared a pool with a faulty one stays unresolved" {
  report = screening_of(numbers(2)).interpret([failed([0]), failed([0, 1])])
  expect report.faulty == [0] and report.unresolved == [1]
}

test "the expected number of faults convicts nobody" {
  // One fault is expected, and only item 1 could explain both failures by itself.
  expect screening_of(numbers(3)).interpret([failed([0, 1]), failed([1, 2])]).unresolved
    == [0, 1, 2]
}

test "with no results, everything is unresolved" {
  expect screening_of(numbers(3)).interpret([]).unresolved == [0, 1, 2]
}

test "a repeated result or member counts once" {
  report = screening_of(numbers(2))
    .interpret([failed([0, 1, 0]), passed([1]), failed([1, 0]), passed([1])])
  expect report.cleared == [1] and report.faulty == [0]
}

test "a result that names a stranger is refused" {
  expect screening_of(numbers(3)).interpret([passed([0]), failed([1, 2, 7])]) fails :unknown_item(
    1,
    2,
  )
  expect "{ResultsError.unknown_item(1, 2)}" == "member 2 of result 1 isn't one of the items"
}

test "the first stranger is the one that's reported, wherever it is" {
  position = each(0..3)
  member = each(0..3)
  var results = [passed([0, 0, 1]), failed([2, 1, 0]), passed([1, 1, 0]), failed([8])]
  results[position].members[member] = 7
  results[position].members.push(9)
  expect screening_of(numbers(3)).interpret(results) fails ResultsError.unknown_item(
    position, member,
  )
}
