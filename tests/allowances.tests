// Results that may be wrong, within the allowances and beyond them.

import pools { Allowance, Allowances }
import ./helpers { screening_of }
import ./letters { failed, letters, passed }

test "an allowance is any whole number from 0 up, and 0 if it's left out" {
  expect Allowances {} == Allowances { false_passes: 0, false_failures: 0 }
  expect Allowance.of(-1) is none
  screening =
    screening_of(letters("A"), false_passes: Int.max_value(), false_failures: Int.max_value())
  expect screening.interpret([passed("A"), failed("A")]).next_round == [['A']]
}
