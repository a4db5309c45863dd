// A product or a quotient has the answers of the exact fraction.

import ../../binomod { DivisionByZero, Ratio, SharedPrime }
import ../../binomod { arrangements, binomial, catalan, factorial, multinomial, product, quotient }
import ../helpers/nats { divide, nat }
import ../helpers/questions { FormableRatio, ratio_of }
import ../helpers/samples { Formable }
import ../models/exact { Exact }

fn expect_answers(asked: Ratio, full: Exact) {
  for base in [7, 10, 12, 71 * 73] {
    expect questions.remainder(asked, base.pow(2)) == full.remainder(base.pow(2))
    expect questions.count(asked, base) == full.count(base)
    expect questions.digits(asked, 2, base) == full.digits(2, base)
  }
}

test "arrangements and Catalan numbers are those of their recurrences" {
  var trees = nat(1)
  for n in 0..24 {
    expect_answers(catalan(nat(n)), Exact(trees, nat(1)))
    trees = divide(trees.mul(nat(4 * n + 2)), n + 2).quotient

    var lines = nat(1)
    for k in 0..=n {
      expect_answers(arrangements(nat(n), nat(k)), Exact(lines, nat(1)))
      lines = lines.mul(nat(n - k))
    }

    expect arrangements(nat(n), nat(n + 1)).times_divisible_by(2) is none
  }
}

type Step = times(FormableRatio) | over(FormableRatio) | under(FormableRatio) | dealt(Formable)

test "products and quotients have the answers of the exact fraction" (steps: List<Step>) {
  var asked = factorial(nat(0)), above = nat(1), below = nat(1)
  for step in steps.first_items(4) {
    (asked, above, below) = match step {
      :times(other) => (
        product(asked, other.ratio()),
        above.mul(other.exact().numerator),
        below.mul(other.exact().denominator),
      )
      :over(other) => (
        quotient(asked, other.ratio()),
        above.mul(other.exact().denominator),
        below.mul(other.exact().numerator),
      )
      :under(other) => (
        quotient(other.ratio(), asked),
        below.mul(other.exact().numerator),
        above.mul(other.exact().denominator),
      )
      :dealt(other) => (product(other.coefficient(), asked), above.mul(other.full()), below)
    }
  }

  expect_answers(asked, Exact(above, below))
}

test "one reciprocal can be divided by another" {
  // This comes to 33 / 66,640.
  asked = quotient(
    quotient(factorial(nat(0)), binomial(nat(52), nat(5))),
    quotient(factorial(nat(0)), binomial(nat(13), nat(5))),
  )

  expect asked.remainder(1_000_000_007) == 742_512_010
  expect asked.remainder(99) == 33
  expect asked.remainder(1001) fails SharedPrime { prime: 7 }
}

test "zero stays zero, and nothing can be divided by it" {
  (zero, third) = (binomial(nat(3), nat(4)), ratio_of([2], [3]))
  for asked in [product(zero, third), product(third, zero), quotient(zero, third)] {
    expect asked.remainder(6, max_table_bytes: 0) == 0
    expect asked.times_divisible_by(6) is none and asked.last_nonzero_digits(2, base: 6) is none
    expect quotient(third, asked) fails DivisionByZero {}
  }

  expect quotient(multinomial([]), zero) fails DivisionByZero {}
  expect "{DivisionByZero {}}" == "the divisor is zero"
}
