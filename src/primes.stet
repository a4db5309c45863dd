// Splits a modulus or a base into powers of primes.

import ./meaning
import ./modular { Positive, Ring }

// Nothing in the type says that it's prime. Every one comes from `factor`.
pub type Prime = Int where it >= 2

// No higher power of any prime fits in an Int.
pub type Exponent = Int where 1 <= it <= 62

pub type PrimePower {
  pub readonly prime: Prime,
  pub readonly exponent: Exponent,
  pub readonly value: Positive,
}
  claim @value == Int(@prime).power(@exponent)

pub fn PrimePower.new(prime: Prime, exponent: Exponent) -> PrimePower {
  claim result.prime == prime and result.exponent == exponent

  PrimePower { prime, exponent, value: prime.pow(exponent) }
}

// Returns the prime, its square, and so on.
pub fn powers_up_to(prime: Prime, highest: Exponent) -> List<PrimePower> {
  claim result.size == highest
  claim every at, power in result { power.prime == prime and power.exponent == at + 1 }

  var value = 1
  List.filled_by(highest, at => {
    value *= prime
    PrimePower { prime, exponent: at + 1, value }
  })
}

pub spec fn product(powers: [PrimePower]) -> Int {
  claim result >= 1

  last = powers.last() else return 1
  product(powers[..powers.size - 1]) * last.value
}

// These are tried first, and are then the witnesses of the Miller-Rabin test. No composite
// number below 2^64 passes that test for all twelve.
const small_primes = [2, 3, 5, 7, 11, 13, 17, 19, 23, 29, 31, 37]

// A composite number with none of those factors is at least this large.
const least_rough_composite = 41 * 41

// The search for a divisor takes this many steps for each greatest common divisor that it computes.
const steps_per_gcd = 64

// Returns the powers whose product is `number`, with the smallest prime first.
pub fn factor(number: Positive) -> List<PrimePower> {
  claim product(result) == number

  var powers = List<PrimePower>(), rest: Positive = number
  while rest > 1 {
    invariant product(powers) * rest == number

    powers.push(take_least_power(edit rest))
  }

  powers
}

// Divides a number by its smallest prime as often as that goes, and returns the power that it took.
// This needs no memory.
pub inline fn take_least_power(edit number: Positive) -> PrimePower {
  require number >= 2
  claim old number == number * result.value and number % result.prime != 0
  claim result.prime > 37 or meaning.is_prime(result.prime)

  proof small_primes_are_prime()
  if number % 2 == 0 { return take_power(edit number, 2) }
  take_power(edit number, least_odd_prime(number))
}

proof fn small_primes_are_prime() {
  claim every prime in small_primes { meaning.is_prime(prime) }
}

inline fn take_power(edit number: Positive, prime: Prime) -> PrimePower {
  claim old number == number * result.value and number % prime != 0 and result.prime == prime

  var exponent = 0, value = 1
  while number % prime == 0 {
    // What leaves the number goes into the power.
    invariant exponent >= 0 and value == Int(prime).power(exponent) and number * value == old number
    decreases number

    (number, exponent, value) = (number / prime, exponent + 1, value * prime)
  }

  PrimePower { prime, exponent, value }
}

inline fn least_odd_prime(odd: Positive) -> Prime {
  claim result > 37 or small_primes.has(result)

  for prime in small_primes[1..] {
    if u64(odd) % u64(prime) == 0 { return prime }
  }

  least_rough_prime(odd)
}

// `rough` must have no factor among the small primes.
// allow(may-not-terminate): each call is given a proper divisor, so there are at most 11 levels.
fn least_rough_prime(rough: Int) -> Prime {
  claim result > 37

  if is_prime(rough) { return rough }
  divisor = find_divisor(rough)
  min(least_rough_prime(divisor), least_rough_prime(rough / divisor))
}

// `rough` must have no factor among the small primes.
fn is_prime(rough: Int) -> Bool {
  require rough > 37

  if rough < least_rough_composite { return true }
  ring = Ring(rough)
  small_primes.all(witness => is_strong_probable_prime(ring, u64(witness)))
}

fn is_strong_probable_prime(ring: Ring, witness: u64) -> Bool {
  minus_one = ring.modulus - 1
  twos = minus_one.trailing_zeros()
  var power = ring.pow(witness, Int(minus_one >> twos))
  if power == 1 { return true }
  for _ in 0..twos {
    if power == minus_one { return true }
    power = ring.mul(power, power)
  }

  false
}

// Returns a divisor of `composite` that's neither 1 nor itself, by Pollard's rho method.
fn find_divisor(composite: Int) -> Int {
  require composite >= least_rough_composite

  ring = Ring(composite)
  for increment in 1..ring.modulus {
    divisor = walk_to_collision(ring, increment)
    if divisor < ring.modulus { return Int(divisor) }
  }

  panic("some walk separates the factors of a composite number")
}

// Follows x => x * x + increment, at two speeds, until the walkers meet modulo some divisor of the
// modulus, and returns that divisor. With bad luck, it's the modulus itself.
fn walk_to_collision(ring: Ring, increment: u64) -> u64 {
  var slow: u64 = 2, fast: u64 = 2
  loop {
    var gaps = [u64(0); steps_per_gcd], product: u64 = 1
    for edit gap in gaps {
      slow = step(ring, slow, increment)
      fast = step(ring, step(ring, fast, increment), increment)
      gap = max(slow, fast) - min(slow, fast)
      product = ring.mul(product, gap)
    }

    if product.gcd(ring.modulus) == 1 { continue }

    // The product may have gathered every factor, so look for the first step that found one.
    for gap in gaps {
      divisor = gap.gcd(ring.modulus)
      if divisor > 1 { return divisor }
    }
  }
}

fn step(ring: Ring, x: u64, increment: u64) -> u64 { ring.add(ring.mul(x, x), increment) }
