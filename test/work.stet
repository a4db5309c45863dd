// The coefficient or fraction is never formed, so arguments of 10,000 digits are answered.

import big { Nat }
import binomod { multinomial }
import ./helpers/checks { check, power }

fn check_long_coefficients() {
  long = multinomial([power(7, 12_000), power(3, 20_000)])
  check("zeros, for 10,000 digits", long.times_divisible_by(10), 6820)
  check("ending, for 10,000 digits", long.last_nonzero_digits(10), 6_841_865_216)

  hands = multinomial(List.filled(3, power(7, 12_000)))
  check("remainder, for 10,000 digits", hands.remainder(7.pow(8)), 3_889_969)
}

fn check_long_ratios() {
  n = power(7, 12_000)
  zeros = binomod.factorial(n).times_divisible_by(10) else panic("a factorial isn't zero")
  check("the length of a count", zeros.decimal().size, 10_141)
  check("the end of that count", zeros.decimal().last_bytes(18).to_int(), 616_573_133_841_792_718)
  check("a factorial, for 10,000 digits", binomod.factorial(n).last_nonzero_digits(9), 403_606_016)
  check("a Catalan number, for those", binomod.catalan(n).last_nonzero_digits(9), 624_782_848)
}

fn check_many_factorials() {
  numbers = List.filled_by(100_000, at => Nat.from_u64(u64(at + 1)))
  check("100,000 factorials", binomod.ratio(numbers, []).remainder(1_000_000_007), 649_112_004)

  var running = binomod.ratio([], [])
  for number in numbers {
    running = binomod.product(binomod.factorial(number), running)
  }

  check("the same, one at a time", running.remainder(1_000_000_007), 649_112_004)
}

fn main() {
  check_long_coefficients()
  check_long_ratios()
  check_many_factorials()
}
