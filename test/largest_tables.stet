// The largest tables give the right answers, within just the allowance that they need.

import big { Nat }
import binomod { Coefficient, Modulus, binomial }
import ./helpers/checks { check, power }

// Returns a binomial whose parts never carry in this base. By default, n has 845 digits.
fn without_carries(prime: u64, sevens: Size = 1000) -> Coefficient {
  (n, base) = (power(7, sevens), Nat.from_u64(prime))
  var rest = copy n, k = Nat.zero(), place = Nat.from_u64(1)
  while not rest.is_zero() {
    division = rest.div_rem(base) else panic("the base isn't zero")
    digit = division.remainder.to_u64() else panic("a digit is small")
    rest = division.quotient
    share = if prime > 2 { digit * 2 / 3 } else if is_multiple(rest, 3) { digit } else { 0 }
    k = k.add(place.mul(Nat.from_u64(share)))
    place = place.mul(base)
  }

  binomial(n, k)
}

fn is_multiple(number: Nat, divisor: u64) -> Bool {
  (number.div_rem(Nat.from_u64(divisor)) else panic("the divisor isn't zero")).remainder.is_zero()
}

// The table for the last prime below 2^32 really takes 1 GB.
fn check_large_prime(prime: Int, long: Int, small: Int) {
  var modulus = Modulus(prime, max_table_bytes: prime / 4 + 132)
  check("long parts, modulo {prime}", modulus.remainder_of(without_carries(u64(prime))), long)
  check("small parts, modulo {prime}", modulus.remainder_of(without_carries(u64(prime), 15)), small)

  // Choosing k from p - 1 gives (-1)^k. These read the ends of the table, and both sides of its
  // fold. Each is asked in one digit, and then in three, which is too long for an Int.
  scales = [Nat.from_u64(1), power(u64(prime), 2).add(Nat.from_u64(u64(prime + 1)))]
  for k in [1, 2, 7, 8, 9, prime / 2 - 8, prime / 2 - 1, prime / 2, prime / 2 + 1, prime - 2] {
    for scale in scales {
      row = binomial(scale.mul(Nat.from_u64(u64(prime - 1))), scale.mul(Nat.from_u64(u64(k))))
      expected = if k % 2 == 0 { 1 } else { prime - 1 }
      check("{k} from {prime - 1}", modulus.remainder_of(row), expected)
      check("the same, as a ratio", modulus.remainder_of_ratio(row.to_ratio()), expected)
    }
  }
}

// Each is asked often enough for its table to be lengthened.
fn check_well_used_tables() {
  for (prime, exponent, expected) in [
    (2, 20, 712_035),
    (3, 13, 1_292_398),
    (5, 9, 1_686_226),
    (1_000_003, 1, 721_149),
    (16_777_259, 1, 7_175_868),
  ] {
    coefficient = without_carries(u64(prime))
    var kept = Modulus(prime.pow(exponent), 128 << 20)
    for _ in 0..100 {
      check("no carries in base {prime}", kept.remainder_of(coefficient), expected)
    }
  }
}

fn check_exact_allowance() {
  for (n, k, expected) in [(power(10, 18), 2, 1176), (power(10, 17), 1001, 318_469_781)] {
    answer = binomial(n, Nat.from_u64(u64(k))).remainder(1_000_000_007, 250_000_004)
    check("{k} things, with just the allowance that it needs", answer, expected)
  }

  wilson = binomod.factorial(Nat.from_u64(1_000_000_006))
  check("Wilson's theorem", wilson.remainder(1_000_000_007, 250_000_004), 1_000_000_006)
}

fn check_default_allowance() {
  var modulus = Modulus(16_777_213)
  n = power(10, 300).checked_sub(Nat.from_u64(1)) else panic("the power is large")
  (thousand, more) = (Nat.from_u64(1000), Nat.from_u64(1001))
  check("the last prime below 2^24", modulus.remainder_of(binomial(n, thousand)), 13_902_706)
  check("that, from its table", modulus.remainder_of(binomial(n, more)), 4_455_106)
  check("its bytes", modulus.table_bytes(), 4_194_308)

  // This is the largest prime whose table fits in the default allowance.
  var largest = Modulus(268_434_949)
  check("the largest table by default", largest.remainder_of(binomial(n, thousand)), 203_079_755)
  check("that, from its table", largest.remainder_of(binomial(n, more)), 88_087_666)
  check("its bytes", largest.table_bytes(), 67_108_740)
}

fn check_widest_entries() {
  (thousand, more) = (Nat.from_u64(1000), Nat.from_u64(1001))
  wide = binomial(Nat.from_u64(3_000_000), thousand).remainder(Int.max_value() - 24)
  check("the largest prime modulus", wide, 7_161_691_280_087_637_013)
  from_table = binomial(Nat.from_u64(3_000_000), more).remainder(Int.max_value() - 24)
  check("that, from its table", from_table, 2_827_836_460_172_566_261)
}

fn main() {
  check_well_used_tables()
  check_exact_allowance()
  check_default_allowance()
  check_widest_entries()
  check_large_prime(1_000_000_007, 226_434_602, 464_484_426)
  check_large_prime(2_147_483_659, 1_423_519_058, 242_693_681)
  check_large_prime(4_294_967_291, 2_176_650_303, 864_978_956)
}
