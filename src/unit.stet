// Finds a coefficient's *unit*, which is what's left of it once a prime has been divided out,
// modulo a power q of that prime.
//
// Write F(m) for the product of the numbers up to m that the prime p doesn't divide. Then n! with p
// divided out is F(n) F(n / p) F(n / p^2) and so on. For an odd prime, each whole run of q numbers
// gives the product -1, so G(m) = (-1)^m F(m) depends only on m % q, which is a *window* of n's
// digits. What's left over is a factor of -1 for each carry. This is Theorem 1 of Granville's
// "Binomial coefficients modulo prime powers", for any number of parts.
//
// In a fraction, the numbers above and below needn't have the same sum. So there, what's left over
// is a factor of -1 for each time that p divides it, and one for each odd argument.

import big { Nat }
import ./carries { Addition, Columns, IntParts }
import ./congruence { is_congruent }
import ./factorials { Shape, Table }
import ./fraction as fractions { Fraction }
import ./meaning { Rational, without_zeros }
import ./modular { Ring }
import ./parts { Parts }
import ./primes { Prime, PrimePower }
import ./table_cache { TableCache }
import ./twos
import ./words { Radix }

// Returns the table that `of_coefficient` will need, or none if it needs none. If that table
// reaches only to a long part's low digits, this also makes those the addition's stand-in, so that
// `of_coefficient` reads no others.
pub inline fn plan_table(parts: Parts, edit addition: Addition, power: PrimePower) -> Shape? {
  proved require addition.is_complete() and addition.prime == power.prime
  claim if result is some(shape) { shape.power == power }
  claim addition.is_complete() and addition.prime == power.prime

  if parts.count() < 2 or power.prime == 2 { return none }

  // No window of the total or of a part is larger than the total.
  if parts.long_count() == 0 { return Shape.reaching(power, u64(parts.small_total)) }

  // The lowest word is part of whatever low digits are kept, so this saves dividing to find them.
  if addition.low_word is some(word) and word >= power.value {
    return Shape { power, size: power.value }
  }

  (longest, total) = without_high_digits(parts, power.prime)
    else return Shape { power, size: power.value }
  if parts.long_count() == 1 and total < power.value { addition.use_stand_in(Int(longest)) }
  Shape.reaching(power, total)
}

// Take as many digits as fit in 64 bits. If the parts' sum fits in those, and the longest part then
// has as many zeros, no window that matters reaches its digits above the zeros. This returns that
// part and the total without them.
fn without_high_digits(parts: Parts, prime: Prime) -> (u64, u64)? {
  if parts.long_count() > 1 and parts.long(1).size > 1 { return none }
  var limit = u64(prime)
  while limit.checked_mul(u64(prime)) is some(larger) {
    decreases u64.max_value() - limit

    limit = larger
  }

  numbers = parts.numbers()
  division = numbers[0].div_rem(Nat.from_u64(limit).pow(2)) else panic("the limit isn't zero")
  longest = try division.remainder.to_u64()
  var total = longest
  for number in numbers[1..] { total = try total.checked_add(try number.to_u64()) }
  if total < limit { (longest, total) } else { none }
}

// Returns a number below `whole_power` that's congruent to the unit modulo `power`. `whole_power`
// is a power of the prime, at least as high as that of any table in the cache. `needed` is from
// `plan_table`, and the cache must have a table that serves it, whether that was prepared or
// offered.
pub inline fn of_coefficient(
  parts: Parts,
  addition: Addition,
  power: PrimePower,
  needed: Shape?,
  whole_power: u64,
  edit tables: TableCache,
) -> u64 {
  proved require addition.is_complete() and addition.prime == power.prime
  proved require if needed is some(shape) { shape.power == power }

  if parts.count() < 2 or power.value == 2 { return 1 }
  if power.prime == 2 { return twos.unit(parts, power.exponent) & (whole_power - 1) }
  shape = needed else panic("an odd prime's table was planned")
  unsigned = if addition.int_parts(parts) is some(ints) {
    tables.read_ints(shape, ints)
  } else {
    tables.read_columns(shape, addition.radix(), addition.columns)
  }

  // An index takes the place of a branch, which couldn't be predicted.
  [unsigned, whole_power - unsigned][addition.carries % 2]
}

// Returns the table that `of_fraction` will need, or none if it needs none.
pub fn table_for_fraction(fraction: Fraction, power: PrimePower) -> Shape? {
  claim (result is none) == (power.prime == 2 or fraction.exponents.is_empty())

  // It's for this power, and as large as the largest argument calls for, but no larger.
  claim if result is some(shape) {
    shape.power == power
      and (every number, _ in fraction.exponents {
        shape.size >= min(number.value() + 1, power.value)
      })
      and (any number, _ in fraction.exponents { shape.size <= number.value() + 1 })
  }

  if power.prime == 2 or fraction.exponents.is_empty() { return none }
  var largest: u64 = 0
  for number, _ in fraction.exponents {
    value = number.to_u64() else return Shape { power, size: power.value }
    largest = max(largest, value)
  }

  Shape.reaching(power, largest)
}

// Returns a fraction's unit modulo `power`, where `count` is how often the prime divides it. The
// cache must have been prepared with `needed`, from `table_for_fraction`.
pub fn of_fraction(
  fraction: Fraction,
  count: Nat,
  power: PrimePower,
  needed: Shape?,
  edit tables: TableCache,
) -> u64 {
  claim tables.max_bytes == (old tables).max_bytes and Table.new never called

  ring = Ring(power.value)
  var above: u64 = 1, below: u64 = 1
  for number, exponent in fraction.exponents {
    own = if power.prime == 2 {
      ring.reduce(twos.factorial_unit(number.limbs, power.exponent))
    } else {
      shape = needed else panic("an odd prime's table was planned")
      product = ring.reduce(product_of_windows(number, shape, edit tables))
      if number.is_odd() { ring.modulus - product } else { product }
    }

    edit side = if exponent.negative != fraction.is_inverted { below } else { above }
    side = ring.mul(side, ring.long_pow(own, exponent.magnitude))
  }

  unsigned = ring.mul(above, ring.inverse(below))
  if power.prime != 2 and count.is_odd() { ring.modulus - unsigned } else { unsigned }
}

// Each unit that has been found so far is that of this fraction. That's only tested.
pub spec fn were_units_right(value: Rational) -> Bool {
  every of_fraction(_, _, power, _, _) returned found {
    is_congruent(
      found * value.denominator(),
      without_zeros(value.numerator(), power.prime),
      power.value,
    )
  }
}

// Returns the product of G at a number's windows. Only its remainder by the shape's power is right.
fn product_of_windows(number: Nat, shape: Shape, edit tables: TableCache) -> u64 {
  if number.to_u64() is some(value) and value <= Int.max_value() {
    return tables.read_ints(shape, IntParts.of_total(Int(value)))
  }

  // The table for so long a number covers its whole power, so a window is no wider than a word.
  (radix, parts) = (Radix(shape.power.prime), Parts([number.limbs[..]]))
  tables.read_columns(shape, radix, Columns.of_total(radix, parts.long(0)))
}
