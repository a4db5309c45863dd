// Finds remainders, divisibility counts and final nonzero digits of binomial and multinomial
// coefficients, and of other ratios of factorials, that are far too large to calculate.

pub module

import big { Nat }
import ./src/carries { Addition }
import ./src/factorials { Table }
import ./src/fraction as fractions { Fraction }
import ./src/legendre
import ./src/meaning { is_least_shared_prime, product_of_factorials, share_a_prime }
import ./src/meaning { is_remainder, times_dividing, without_zeros }
import ./src/modular
import ./src/parts { Parts }
import ./src/residues { Residues }
import ./src/shares { Shares, Unbounded }
import ./src/table_cache
import ./src/unit
import ./src/zeros

pub type Rational = meaning.Rational

pub type Positive = modular.Positive
pub type Base = Int where it >= 2
pub type TablesTooLarge = table_cache.TablesTooLarge
pub type SharedPrime = fractions.SharedPrime

// The digits are a remainder modulo base^count, and that doesn't fit in an Int.
pub data TooManyDigits { count: Int, base: Int }

pub TooManyDigits is Shown {
  fn text(self) -> Text {
    "{@count} digits in base {@base} are too many: {@base}^{@count} doesn't fit in an Int"
  }
}

pub data DivisionByZero {}

pub DivisionByZero is Shown {
  fn text(self) -> Text { "the divisor is zero" }
}

// This is 64 MiB, which holds the table for any one power up to 2^24, or prime up to 268,434,949.
// Wherever an allowance is given, one above 2^40 counts as 2^40.
pub const default_max_table_bytes = 64 << 20

// Stands for a binomial or multinomial coefficient, and holds its arguments but no answers.
pub type Coefficient {
  // The coefficient is (a + b + …)! / (a! b! …) for these parts, or zero if this is none.
  parts: Parts?,
}

// The full coefficient, for claims.
pub spec fn Coefficient.value(self) -> Int {
  if @parts is some(parts) { parts.coefficient() } else { 0 }
}

// It's zero, or it's *short*: its parts, leaving out one largest, add up to at most 1,000. Either
// way, it's answered whatever the allowance.
pub spec fn Coefficient.is_never_refused(self) -> Bool {
  if @parts is some(parts) { meaning.is_short(parts.values()) } else { true }
}

// The number of ways to choose `k` things from `n`, which is zero if `k` is more than `n`.
pub fn binomial(n: Nat, k: Nat) -> Coefficient {
  claim result.value()
    == if k.value() > n.value() {
      0
    } else {
      meaning.factorial(n.value())
        / (meaning.factorial(k.value()) * meaning.factorial(n.value() - k.value()))
    }

  claim result.is_never_refused() == (k.value() <= 1000 or n.value() - k.value() <= 1000)

  rest = n.checked_sub(k) else return Coefficient { parts: none }
  Coefficient { parts: Parts([k.limbs[..], rest.limbs[..]]) }
}

// The number of ways to deal things into groups of these sizes. With no groups, that's 1.
pub fn multinomial(take parts: List<Nat>) -> Coefficient {
  claim result.value() == meaning.multinomial(parts.map(part => part.value()))
  claim result.is_never_refused() == meaning.is_short(parts.map(part => part.value()))

  Coefficient { parts: Parts(parts.map(part => part.limbs[..])) }
}

// Returns the coefficient modulo `modulus`. For many coefficients, a Modulus is faster. It's never
// refused if its parts, leaving out one largest, add up to at most 1,000, and nor are its digits.
pub fn Coefficient.remainder(
  self,
  modulus: Positive,
  max_table_bytes: Size = default_max_table_bytes,
) -> Int fails TablesTooLarge {
  claim before Modulus.remainder_of(asked, coefficient) {
    identical(coefficient, self)
      and asked.residues.shares.base == modulus
      and asked.residues.tables.max_bytes == min(max_table_bytes, 1 << 40)
  }

  claim if succeeds { Modulus.remainder_of returned result } else { Modulus.remainder_of failed _ }
  claim if @is_never_refused() { succeeds }

  var once = Modulus(modulus, max_table_bytes)
  once.remainder_of(self)
}

// Returns how many times `base` divides the coefficient, which is how many zeros it ends with in
// that base. Returns none if the coefficient is zero. This never needs a table.
pub fn Coefficient.times_divisible_by(self, base: Base) -> Int? {
  claim (result is none) == (@value() == 0)
  claim if result is some(count) and zeros.were_counts_right(@value()) {
    count == times_dividing(@value(), base)
  }

  // Counting some other coefficient's carries would meet that claim, by making its premise false.
  claim before Addition.count_carries(_, counted, _) { counted.coefficient() == @value() }
  claim Table.new never called

  parts = try @parts
  zeros.count(parts, base)
}

// Returns the last `count` digits before the coefficient's trailing zeros, as a number, or none if
// the coefficient is zero. For many coefficients, an Ending is faster.
pub fn Coefficient.last_nonzero_digits(
  self,
  count: Positive,
  base: Base = 10,
  max_table_bytes: Size = default_max_table_bytes,
) -> Int? fails TooManyDigits | TablesTooLarge {
  claim before Ending.digits_of(asked, coefficient) {
    identical(coefficient, self)
      and asked.residues.shares.base == base
      and asked.residues.shares.count == count
      and asked.residues.tables.max_bytes == min(max_table_bytes, 1 << 40)
  }

  claim if succeeds {
    Ending.digits_of returned result
  } else {
    Ending.new failed _ or Ending.digits_of failed _
  }

  claim if @is_never_refused() { fails == (Int(base).power(count) > Int.max_value()) }

  var once = Ending(count, base, max_table_bytes)
  once.digits_of(self)
}

// Stands for a ratio of factorials, which needn't be whole. It holds its arguments but no answers.
// A question about it fails with SharedPrime if its denominator in lowest terms shares a prime with
// the modulus or the base.
pub type Ratio {
  fraction: Fraction?,  // The ratio is zero if this is none.
}

// The full fraction, for claims.
pub spec fn Ratio.value(self) -> Rational {
  if @fraction is some(fraction) { fraction.value() } else { Rational { above: 0, below: 1 } }
}

// The product of the factorials of the numbers above, divided by that of those below.
pub fn ratio(above: [Nat], below: [Nat]) -> Ratio {
  claim result.value().above == product_of_factorials(above.map(number => number.value()))
  claim result.value().below == product_of_factorials(below.map(number => number.value()))

  Ratio { fraction: Fraction(above, below) }
}

// The number of ways to put `n` things in order.
pub fn factorial(n: Nat) -> Ratio {
  claim result.value().above == meaning.factorial(n.value()) and result.value().below == 1

  ratio([n], [])
}

// The number of ways to line up `k` things from `n`, which is zero if `k` is more than `n`.
pub fn arrangements(n: Nat, k: Nat) -> Ratio {
  claim result.value().above == if k.value() > n.value() { 0 } else { meaning.factorial(n.value()) }
  claim result.value().below == meaning.factorial(n.value() - k.value())

  rest = n.checked_sub(k) else return Ratio { fraction: none }
  ratio([n], [rest])
}

// The Catalan number (2n)! / (n! (n + 1)!).
pub fn catalan(n: Nat) -> Ratio {
  claim result.value().above == meaning.factorial(2 * n.value())
  claim result.value().below == meaning.factorial(n.value()) * meaning.factorial(n.value() + 1)

  ratio([n.add(n)], [n, n.add(Nat.from_u64(1))])
}

// A Coefficient or a Ratio, either of which can be multiplied and divided.
pub trait Operand { to_ratio(take self) -> Ratio }

pub Ratio is Operand {
  fn to_ratio(take self) -> Ratio { self }
}

pub Coefficient is Operand {
  fn to_ratio(take self) -> Ratio {
    parts = @parts else return Ratio { fraction: none }
    below = parts.numbers()
    var total = Nat.zero()
    for part in below { total = total.add(part) }
    ratio([total], below)
  }
}

// Zero times anything is zero.
pub fn product(take a: any Operand, take b: any Operand) -> Ratio {
  multiply(a.to_ratio(), b.to_ratio())
}

// Returns a / b, which needn't be whole. Even zero can't be divided by zero.
pub fn quotient(take a: any Operand, take b: any Operand) -> Ratio fails DivisionByZero {
  divide(a.to_ratio(), b.to_ratio())
}

fn multiply(take a: Ratio, take b: Ratio) -> Ratio {
  claim result.value().above == a.value().above * b.value().above
  claim result.value().above == 0 or result.value().below == a.value().below * b.value().below

  var longer = take a.fraction else return Ratio { fraction: none }
  var shorter = take b.fraction else return Ratio { fraction: none }

  // This keeps a running product or quotient quick, whichever side it's on.
  if longer.exponents.size < shorter.exponents.size { swap(edit longer, edit shorter) }
  longer.multiply(shorter)
  Ratio { fraction: longer }
}

fn divide(take a: Ratio, take b: Ratio) -> Ratio fails DivisionByZero {
  claim fails == (b.value().above == 0)
  claim if succeeds {
    result.value().above == a.value().above * b.value().below
      and (result.value().above == 0 or result.value().below == a.value().below * b.value().above)
  }

  var divisor = take b.fraction else fail DivisionByZero {}
  divisor.invert()
  multiply(a, Ratio { fraction: divisor })
}

// If the ratio is u / v in lowest terms, this returns the r below `modulus` for which that divides
// r * v - u. For many ratios, a Modulus is faster.
pub fn Ratio.remainder(
  self,
  modulus: Positive,
  max_table_bytes: Size = default_max_table_bytes,
) -> Int fails SharedPrime | TablesTooLarge {
  claim before Modulus.remainder_of_ratio(kept, asked) {
    identical(asked, self)
      and kept.residues.shares.base == modulus
      and kept.residues.tables.max_bytes == min(max_table_bytes, 1 << 40)
  }

  claim if succeeds {
    Modulus.remainder_of_ratio returned result
  } else {
    Modulus.remainder_of_ratio failed _
  }

  var once = Modulus(modulus, max_table_bytes)
  once.remainder_of_ratio(self)
}

// Returns how many times `base` divides the numerator in lowest terms, or none if the ratio is
// zero. This never needs a table.
pub fn Ratio.times_divisible_by(self, base: Base) -> Nat? fails SharedPrime {
  spec denominator = @value().denominator()

  claim if were_factors_prime() { fails == share_a_prime(denominator, base) }
  claim if were_factors_prime() and fails SharedPrime(shared) {
    is_least_shared_prime(shared.prime, denominator, base)
  }

  claim if succeeds { (result is none) == (@value().above == 0) }
  claim if succeeds and were_factors_prime() and result is some(count) {
    count.value() == times_dividing(@value().numerator(), base)
  }

  claim Table.new never called

  fraction = try @fraction
  shares = Shares(base, 1)
  spec numerator = Unbounded { value: @value().numerator() }
  zeros.from_counts(fraction.counts(shares), shares, proof_only(numerator))
}

// That's proved of the factors up to 37, and only tested of the rest.
spec fn were_factors_prime() -> Bool {
  every Shares.new(_, _) returned shares { shares.are_prime() }
}

// Returns the ratio modulo base^count, once its numerator's trailing zeros are dropped, or none if
// the ratio is zero. For many ratios, an Ending is faster.
pub fn Ratio.last_nonzero_digits(
  self,
  count: Positive,
  base: Base = 10,
  max_table_bytes: Size = default_max_table_bytes,
) -> Int? fails TooManyDigits | SharedPrime | TablesTooLarge {
  claim before Ending.digits_of_ratio(kept, asked) {
    identical(asked, self)
      and kept.residues.shares.base == base
      and kept.residues.shares.count == count
      and kept.residues.tables.max_bytes == min(max_table_bytes, 1 << 40)
  }

  claim if succeeds {
    Ending.digits_of_ratio returned result
  } else {
    Ending.new failed _ or Ending.digits_of_ratio failed _
  }

  var once = Ending(count, base, max_table_bytes)
  once.digits_of_ratio(self)
}

// A modulus that's factored once, and keeps its tables for later coefficients.
pub type Modulus { residues: Residues }
  claim @residues.shares.count == 1

// No table is built until a coefficient needs it.
pub fn Modulus.new(modulus: Positive, max_table_bytes: Size = default_max_table_bytes) -> Modulus {
  claim result.residues.shares.base == modulus
  claim result.residues.tables.max_bytes == min(max_table_bytes, 1 << 40)

  Modulus { residues: Residues(modulus, 1, max_table_bytes) }
}

// Returns the coefficient modulo this modulus.
pub fn Modulus.remainder_of(edit self, coefficient: Coefficient) -> Int fails TablesTooLarge {
  claim @residues.has_settings_of(old @residues)
  claim fails == (@residues.is_over_allowance() and not coefficient.is_never_refused())
  claim if coefficient.is_never_refused() { @residues.tables.serves_all_of(old @residues.tables) }
  claim if @residues.is_over_allowance() {
    identical(@residues.tables, old @residues.tables) and Table.new never called
  }

  claim every Table.new(shape) returned _ { succeeds and @residues.had_use_for(shape, 0) }
  claim before Addition.count_carries(_, counted, _) {
    counted.coefficient() == coefficient.value()
  }

  claim if succeeds and (coefficient.parts is none or @residues.has_found(coefficient.value())) {
    result == coefficient.value() % @residues.shares.base
  }

  parts = coefficient.parts else return 0
  @residues.remainder(parts)
}

// The same, for a ratio, as in `Ratio.remainder`.
pub fn Modulus.remainder_of_ratio(edit self, asked: Ratio) -> Int
    fails SharedPrime | TablesTooLarge {
  spec shares = old @residues.shares
  spec numerator = asked.value().numerator()
  spec denominator = asked.value().denominator()

  claim @residues.has_settings_of(old @residues)
  claim if shares.are_prime() {
    (fails SharedPrime(_)) == share_a_prime(denominator, shares.base)
  }

  claim if shares.are_prime() and fails SharedPrime(shared) {
    is_least_shared_prime(shared.prime, denominator, shares.base)
  }

  claim fails SharedPrime(_) or fails == (numerator != 0 and @residues.is_over_allowance())
  claim if fails { identical(@residues.tables, old @residues.tables) }
  claim every Table.new(shape) returned _ { succeeds and @residues.had_use_for(shape, 0) }

  // Finding some other fraction's units would meet the last claim, by making its premise false.
  claim before unit.of_fraction(found, _, _, _, _) { identical(found.value(), asked.value()) }
  claim if succeeds and shares.are_prime() and unit.were_units_right(asked.value()) {
    is_remainder(result, numerator, denominator, shares.base)
  }

  fraction = asked.fraction else return 0
  proof fractions.terms_are_positive(asked.value())
  @residues.fraction_remainder(fraction, drops_zeros: false)
}

// Returns how many bytes its tables hold now, which is never more than the allowance.
pub fn Modulus.table_bytes(self) -> Size { @residues.tables.bytes() }

// Finds a set number of final nonzero digits, and keeps its tables for later coefficients.
pub type Ending { residues: Residues }
  claim @residues.shares.base >= 2

// No table is built until a coefficient needs it.
pub fn Ending.new(
  count: Positive,
  base: Base = 10,
  max_table_bytes: Size = default_max_table_bytes,
) -> Ending fails TooManyDigits {
  claim fails == (Int(base).power(count) > Int.max_value())
  claim if succeeds {
    result.residues.shares.base == base
      and result.residues.shares.count == count
      and result.residues.tables.max_bytes == min(max_table_bytes, 1 << 40)
  }

  if base.checked_pow(count) is none { fail TooManyDigits { count, base } }
  Ending { residues: Residues(base, count, max_table_bytes) }
}

// Returns the last digits before the coefficient's trailing zeros, as a number, or none if the
// coefficient is zero.
pub fn Ending.digits_of(edit self, coefficient: Coefficient) -> Int? fails TablesTooLarge {
  spec base = Int(old @residues.shares.base)
  spec count = old @residues.shares.count

  claim @residues.has_settings_of(old @residues)
  claim fails == (@residues.is_over_allowance() and not coefficient.is_never_refused())
  claim if coefficient.is_never_refused() { @residues.tables.serves_all_of(old @residues.tables) }
  claim if @residues.is_over_allowance() {
    identical(@residues.tables, old @residues.tables) and Table.new never called
  }

  claim every Table.new(shape) returned _ {
    succeeds and @residues.had_use_for(shape, @residues.zeros())
  }

  claim before Addition.count_carries(_, counted, _) {
    counted.coefficient() == coefficient.value()
  }

  claim if succeeds { (result is none) == (coefficient.value() == 0) }
  claim if succeeds and coefficient.parts is not none and @residues.has_found(coefficient.value()) {
    result is some(digits)
      and digits == without_zeros(coefficient.value(), base) % base.power(count)
  }

  parts = try coefficient.parts
  proof legendre.multinomial_is_whole(parts.values())
  @residues.remainder_without_zeros(parts)
}

// The same, for a ratio, as in `Ratio.last_nonzero_digits`.
pub fn Ending.digits_of_ratio(edit self, asked: Ratio) -> Int? fails SharedPrime | TablesTooLarge {
  spec shares = old @residues.shares
  spec numerator = asked.value().numerator()
  spec denominator = asked.value().denominator()

  claim @residues.has_settings_of(old @residues)
  claim if shares.are_prime() {
    (fails SharedPrime(_)) == share_a_prime(denominator, shares.base)
  }

  claim if shares.are_prime() and fails SharedPrime(shared) {
    is_least_shared_prime(shared.prime, denominator, shares.base)
  }

  claim fails SharedPrime(_) or fails == (numerator != 0 and @residues.is_over_allowance())
  claim if fails { identical(@residues.tables, old @residues.tables) }
  claim every Table.new(shape) returned _ { succeeds and @residues.had_use_for(shape, 0) }

  // Finding some other fraction's units would meet the last claim, by making its premise false.
  claim before unit.of_fraction(found, _, _, _, _) { identical(found.value(), asked.value()) }
  claim if succeeds { (result is none) == (numerator == 0) }
  claim if succeeds
      and result is some(digits)
      and shares.are_prime()
      and unit.were_units_right(asked.value()) {
    is_remainder(
      digits,
      without_zeros(numerator, shares.base),
      denominator,
      Int(shares.base).power(shares.count),
    )
  }

  fraction = try asked.fraction
  @residues.fraction_remainder(fraction, drops_zeros: true)
}

// Returns how many bytes its tables hold now, which is never more than the allowance.
pub fn Ending.table_bytes(self) -> Size { @residues.tables.bytes() }
