fn pairs(number: Positive) -> List<(Int, Int)> {
  factor(number).map(power => (Int(power.prime), Int(power.exponent)))
}

fn pairs_by_trial_division(number: Int) -> List<(Int, Int)> {
  var found = List<(Int, Int)>(), rest = number, divisor = 2
  while divisor * divisor <= rest {
    var exponent = 0
    while rest % divisor == 0 {
      rest /= divisor
      exponent += 1
    }

    if exponent > 0 { found.push((divisor, exponent)) }
    divisor += 1
  }

  if rest > 1 { found.push((rest, 1)) }
  found
}

test "small numbers factor as they do by trial division" {
  for number in 1..30_000 { expect pairs(number) == pairs_by_trial_division(number) }
}

test "larger numbers factor as they do by trial division" (below: u32) {
  expect pairs(Int(below) + 1) == pairs_by_trial_division(Int(below) + 1)
}

test "the powers multiply back to the number" (number: Positive) {
  var product = 1
  for power in factor(number) { product *= power.value }
  expect product == number
}

test "the largest moduli are factored" {
  expect pairs(1 << 62) == [(2, 62)]
  expect pairs(41.pow(11)) == [(41, 11)]
  expect pairs(2_097_143.pow(3)) == [(2_097_143, 3)]
  expect pairs(3_037_000_493.pow(2)) == [(3_037_000_493, 2)]
  expect pairs(3_037_000_453 * 3_037_000_493) == [(3_037_000_453, 1), (3_037_000_493, 1)]
  expect pairs(Int.max_value() - 24) == [(Int.max_value() - 24, 1)]
  expect pairs(Int.max_value()) == [(7, 2), (73, 1), (127, 1), (337, 1), (92_737, 1), (649_657, 1)]
}

test "composite numbers that fool the first witnesses aren't taken for primes" {
  expect pairs(3_215_031_751) == [(151, 1), (751, 1), (28_351, 1)]
  expect pairs(341_550_071_728_321) == [(10_670_053, 1), (32_010_157, 1)]
  expect pairs(3_825_123_056_546_413_051) == [(149_491, 1), (747_451, 1), (34_233_211, 1)]
}
