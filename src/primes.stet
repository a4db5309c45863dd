// Splits a modulus or a base into powers of primes.

import ./modular { Positive, Ring }

// Nothing in the type says that it's prime. Every one comes from `factor`.
pub type Prime = Int where it >= 2

// No higher power of any prime fits in an Int.
pub type Exponent = Int where 1 <= it <= 62

pub type PrimePower {
  pub readonly prime: Prime,
  pub readonly exponent: Exponent,
  pub readonly value: Positive,
}

pub fn PrimePower.new(prime: Prime, exponent: Exponent) -> PrimePower {
  PrimePower { prime, exponent, value: prime.pow(exponent) }
}

// Returns the prime, its square, and so on.
pub fn powers_up_to(prime: Prime, highest: Exponent) -> List<PrimePower> {
  var value = 1
  List.filled_by(highest, at => {
    value *= prime
    PrimePower { prime, exponent: at + 1, value }
  })
}

// These are divided out first, and are then the witnesses of the Miller-Rabin test. No composite
// number below 2^64 passes that test for all twelve.
const small_primes = [2, 3, 5, 7, 11, 13, 17, 19, 23, 29, 31, 37]

// A composite number with none of those factors is at least this large.
const least_rough_composite = 41 * 41

// The search for a divisor takes this many steps for each greatest common divisor that it computes.
const steps_per_gcd = 64

// Returns the powers whose product is `number`, with the smallest prime first.
pub fn factor(number: Positive) -> List<PrimePower> {
  var powers = List<PrimePower>()
  each_power(number, (prime, exponent) => powers.push(PrimePower(prime, exponent)))
  powers
}

// Visits the same powers, and needs no memory if the primes are small.
pub inline fn each_power(number: Positive, visit: fn(Prime, Exponent)) {
  twos = number.trailing_zeros()
  if twos > 0 { visit(2, twos) }

  var rest = number >> twos
  for prime in small_primes[1..] {
    if rest == 1 { return }
    var exponent = 0
    while u64(rest) % u64(prime) == 0 {
      decreases rest

      (rest, exponent) = (rest / prime, exponent + 1)
    }

    if exponent > 0 { visit(prime, exponent) }
  }

  if rest > 1 {
    for power in factor_rough(rest) { visit(power.prime, power.exponent) }
  }
}

// `number` must have no factor among the small primes.
fn factor_rough(number: Positive) -> List<PrimePower> {
  var primes = List<Prime>(), unsplit: List<Int> = [number]
  while unsplit.pop() is some(rough) {
    if is_prime(rough) {
      primes.push(rough)
    } else {
      divisor = find_divisor(rough)
      unsplit.extend([divisor, rough / divisor])
    }
  }

  primes.sort()
  primes.chunks_by(prime => prime).map(run => PrimePower(run[0], run.size))
}

// `rough` must have no factor among the small primes.
fn is_prime(rough: Int) -> Bool {
  require rough > 37

  if rough < least_rough_composite { return true }
  ring = Ring(rough)
  small_primes.all(witness => is_strong_probable_prime(ring, u64(witness)))
}

fn is_strong_probable_prime(ring: Ring, witness: u64) -> Bool {
  minus_one = ring.modulus - 1
  twos = minus_one.trailing_zeros()
  var power = ring.pow(witness, Int(minus_one >> twos))
  if power == 1 { return true }
  for _ in 0..twos {
    if power == minus_one { return true }
    power = ring.mul(power, power)
  }

  false
}

// Returns a divisor of `composite` that's neither 1 nor itself, by Pollard's rho method.
fn find_divisor(composite: Int) -> Int {
  require composite >= least_rough_composite

  ring = Ring(composite)
  for increment in 1..ring.modulus {
    divisor = walk_to_collision(ring, increment)
    if divisor < ring.modulus { return Int(divisor) }
  }

  panic("some walk separates the factors of a composite number")
}

// Follows x => x * x + increment, at two speeds, until the walkers meet modulo some divisor of the
// modulus, and returns that divisor. With bad luck, it's the modulus itself.
fn walk_to_collision(ring: Ring, increment: u64) -> u64 {
  var slow: u64 = 2, fast: u64 = 2
  loop {
    var gaps = [u64(0); steps_per_gcd], product: u64 = 1
    for edit gap in gaps {
      slow = step(ring, slow, increment)
      fast = step(ring, step(ring, fast, increment), increment)
      gap = max(slow, fast) - min(slow, fast)
      product = ring.mul(product, gap)
    }

    if product.gcd(ring.modulus) == 1 { continue }

    // The product may have gathered every factor, so look for the first step that found one.
    for gap in gaps {
      divisor = gap.gcd(ring.modulus)
      if divisor > 1 { return divisor }
    }
  }
}

fn step(ring: Ring, x: u64, increment: u64) -> u64 { ring.add(ring.mul(x, x), increment) }
