// Times each kind of question, with arguments of 500 decimal digits.

import big { Nat }
import binomod { Coefficient, Ending, Modulus }
import random
import extra/timing

const argument_bits = 1661

fn random_argument(edit rng: random.Rng) -> Nat {
  Nat.from_bytes(List.filled_by(argument_bits / 8, _ => u8(rng.below(256))))
}

// Two random parts carry hundreds of times in any small base.
fn random_binomial(edit rng: random.Rng) -> Coefficient {
  binomod.multinomial([random_argument(edit rng), random_argument(edit rng)])
}

// These parts never carry in the prime's base, so every digit has to be looked up.
fn carry_free_binomial(edit rng: random.Rng, prime: Int) -> Coefficient {
  base = Nat.from_u64(u64(prime))
  var n = Nat.zero(), k = Nat.zero()
  while n.bit_length() < argument_bits {
    digit = rng.below(prime)
    n = n.mul(base).add(Nat.from_u64(u64(digit)))
    k = k.mul(base).add(Nat.from_u64(u64(rng.below(digit + 1))))
  }

  binomod.binomial(n, k)
}

fn samples(make: fn() -> Coefficient) -> timing.Inputs<Coefficient> {
  timing.inputs(List.filled_by(64, _ => make()))
}

fn main() {
  var rng = random.new(1)
  typical = samples(() => random_binomial(edit rng))
  short_k = samples(() => binomod.binomial(random_argument(edit rng), Nat.from_u64(1000)))
  free_of_2 = samples(() => carry_free_binomial(edit rng, 2))
  free_of_3 = samples(() => carry_free_binomial(edit rng, 3))
  free_of_large = samples(() => carry_free_binomial(edit rng, 1_000_003))
  factorials = timing.inputs(List.filled_by(64, _ => binomod.factorial(random_argument(edit rng))))
  catalans = timing.inputs(List.filled_by(64, _ => binomod.catalan(random_argument(edit rng))))
  semiprime = timing.inputs([3_037_000_453 * 3_037_000_493])

  var million = Modulus(1_000_000), twos = Modulus(1 << 16), threes = Modulus(3.pow(10))
  var large = Modulus(1_000_003), ending = Ending(6), usual = Modulus(1_000_000_007)
  report = timing.run((edit bench) => {
    bench.time("mod 10^6, zero by carries", typical, c => million.remainder_of(c))
    bench.time("mod 10^6, k = 1000", short_k, c => million.remainder_of(c))
    bench.time("mod 10^9 + 7, k = 1000, no table", short_k, c => usual.remainder_of(c))
    bench.time("mod 2^16, no carries", free_of_2, c => twos.remainder_of(c))
    bench.time("mod 3^10, no carries", free_of_3, c => threes.remainder_of(c))
    bench.time("mod 1000003, no carries", free_of_large, c => large.remainder_of(c))
    bench.time("the same, building its table", free_of_large, c => c.remainder(1_000_003))
    bench.time("trailing zeros", typical, c => c.times_divisible_by(10))
    bench.time("last 6 nonzero digits", typical, c => ending.digits_of(c))
    bench.time("a factorial's trailing zeros", factorials, r => r.times_divisible_by(10))
    bench.time("a factorial's last 6 digits", factorials, r => ending.digits_of_ratio(r))
    bench.time("a Catalan number's last 6 digits", catalans, r => ending.digits_of_ratio(r))
    bench.time("factoring a 63-bit semiprime", semiprime, number => Modulus(number).table_bytes())
  })

  Console.print(report.text())
}
