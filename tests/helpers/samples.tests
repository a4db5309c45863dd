// Arguments for generated tests.

import big { Nat }
import random
import ../../binomod { Coefficient }
import ./nats { minus, nat }
import ../models/plain

// This is the prime that counting programs usually work modulo.
pub const large_prime = 1_000_000_007

type SmallPart = Int where 0 <= it <= 40

// A coefficient with one long part, which is still small enough to form in full.
pub data Formable { limbs: List<u64>, small_parts: List<SmallPart>, long_part_at: u8 }
  where limbs.size <= 6 and small_parts.size <= 3

pub fn Formable.coefficient(self) -> Coefficient {
  var parts = @small_parts.map(part => nat(part))
  parts.insert(Int(@long_part_at) % (parts.size + 1), Nat.from_limbs(@limbs))
  binomod.multinomial(parts)
}

pub fn Formable.full(self) -> Nat {
  plain.full_coefficient(Nat.from_limbs(@limbs), @small_parts.map(part => Int(part)))
}

// The same, but with two parts above 1,000, so it isn't short and can be refused.
pub data Refusable { rest: Formable }

pub fn Refusable.coefficient(self) -> Coefficient {
  binomod.multinomial([@long_part()] + @other_parts().map(part => nat(part)))
}

pub fn Refusable.full(self) -> Nat { plain.full_coefficient(@long_part(), @other_parts()) }

fn Refusable.long_part(self) -> Nat { Nat.from_limbs(@rest.limbs).add(nat(1001)) }

fn Refusable.other_parts(self) -> List<Int> { @rest.small_parts.map(part => Int(part)) + [1001] }

// Random parts would carry hundreds of times, and every remainder would be zero. So this deals each
// digit of a total among the parts, and then disturbs a few places.
pub fn parts_with_few_carries(edit rng: random.Rng, prime: Int, digits: Int) -> List<Nat> {
  lengths = List.filled_by(2 + rng.below(3), at => if at < 2 { digits } else { rng.below(digits) })
  var parts = lengths.map(_ => Nat.zero())
  for place in reverse 0..digits {
    var left = prime - 1
    for at in reverse 0..parts.size {
      digit = if place < lengths[at] { rng.below(left + 1) } else { 0 }
      parts[at] = parts[at].mul(nat(prime)).add(nat(digit))
      left -= digit
    }
  }

  for _ in 0..rng.below(3) { parts[0] = parts[0].add(nat(prime).pow(rng.below(digits))) }
  parts
}

pub fn random_part(edit rng: random.Rng, bits: Int) -> Nat {
  Nat.from_limbs(List.filled_by(bits.ceil_div(64), _ => rng.next())).low_bits(bits)
}

// Returns parts of up to about `bits` bits, of one of the kinds that the package treats
// differently.
pub fn any_parts(edit rng: random.Rng, prime: Int, bits: Int) -> List<Nat> {
  digits = bits.ceil_div(u64(prime - 1).bit_width())
  others = if rng.chance(0.6) { 1 } else { 1 + rng.below(5) }
  match rng.below(6) {
    0 => List.filled_by(1 + others, _ => random_part(edit rng, bits))
    1 => List.filled_by(1 + others, _ => random_part(edit rng, rng.below(bits)))
    2 => [random_part(edit rng, bits)] + List.filled_by(others, _ => nat(rng.below(1000)))
    3 => {
      // A carry runs through the low digits of the long part.
      run = nat(prime).pow(rng.below(digits))
      high = random_part(edit rng, rng.below(bits)).add(nat(1)).mul(run)
      [minus(high, 1)] + List.filled_by(others, _ => random_part(edit rng, rng.below(70)))
    }
    else => parts_with_few_carries(edit rng, prime, digits)
  }
}
