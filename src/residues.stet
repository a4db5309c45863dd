// Works modulo each prime power of a modulus, and joins the pieces by the Chinese remainder
// theorem.

import ./addition { Addition }
import ./modular { Positive, Ring }
import ./parts { Parts }
import ./primes { PrimePower }
import ./table_cache { TableCache }
import ./unit

// The weight is 1 modulo this power, and 0 modulo the others.
type Factor { power: PrimePower, weight: u64 }

pub type Residues { ring: Ring, factors: List<Factor>, pub readonly tables: TableCache }

// A piece of the answer that isn't zero. It's `scale` times the unit, modulo `unit_power`.
type Piece { addition: Addition, unit_power: PrimePower, scale: u64 }

pub fn Residues.new(modulus: Positive, max_table_bytes: Size) -> Residues {
  factors = primes.factor(modulus).map(power => {
    others = u64(modulus / power.value)
    ring = Ring(power.value)
    Factor { power, weight: others * ring.inverse(ring.reduce(others)) }
  })

  Residues { ring: Ring(modulus), factors, tables: TableCache(max_table_bytes) }
}

// Returns the remainder of the multinomial coefficient of these parts.
pub fn Residues.remainder(edit self, parts: Parts) -> Int {
  numbers = parts.numbers()
  @join(
    parts,
    @factors.filter_map(factor => @piece(factor, Addition(numbers, factor.power.prime), 0)),
  )
}

// Returns the remainder of the coefficient once its trailing zeros in `base` are dropped. The base
// must have the same primes as the modulus.
pub fn Residues.remainder_without_zeros(
  edit self,
  parts: Parts,
  base: Positive,
  base_factors: [PrimePower],
) -> Int {
  require base_factors.size == @factors.size

  numbers = parts.numbers()
  var additions = base_factors.map(power => Addition(numbers, power.prime))
  zero_count = count_zeros(base_factors, edit additions)

  var pieces = List<Piece>()
  for at, addition in take additions {
    in_base = base_factors[at]
    var piece = @piece(@factors[at], addition, zero_count * in_base.exponent) else continue

    // Dropping a zero also divides by the base's other primes.
    ring = Ring(piece.unit_power.value)
    others = ring.pow(ring.reduce(u64(base / in_base.value)), zero_count)
    piece.scale = @ring.mul(piece.scale, ring.inverse(others))
    pieces.push(piece)
  }

  @join(parts, pieces)
}

// Returns one prime's piece of the coefficient divided by that prime `removed` times, or none if
// the carries show that it's zero.
fn Residues.piece(self, factor: Factor, take addition: Addition, removed: Size) -> Piece? {
  power = factor.power
  if addition.has_carries(removed + power.exponent) { return none }

  // Each time that the prime still divides it, one less digit of the unit is needed.
  times = addition.carries - removed
  unit_power = PrimePower(power.prime, power.exponent - times)
  Piece { addition, unit_power, scale: @ring.mul(factor.weight, u64(power.prime.pow(times))) }
}

fn Residues.join(edit self, parts: Parts, pieces: [Piece]) -> Int {
  @tables.prepare(pieces.filter_map(piece => unit.table_needed(piece.addition, piece.unit_power)))

  var sum: u64 = 0
  for piece in pieces {
    piece_unit = unit.find(parts, piece.addition, piece.unit_power, @tables)
    sum = @ring.add(sum, @ring.mul(piece.scale, piece_unit))
  }

  Int(sum)
}

// `additions` has the coefficient's addition for each of the base's primes, in the same order.
fn count_zeros(base_factors: [PrimePower], edit additions: [Addition]) -> Size {
  require additions.size == base_factors.size, not base_factors.is_empty()

  // The largest prime usually has the fewest carries, and then the other additions can stop early.
  last = base_factors.size - 1
  var zeros = additions[last].count_carries() / base_factors[last].exponent
  for at, power in base_factors[..last] {
    if not additions[at].has_carries(zeros * power.exponent) {
      zeros = additions[at].carries / power.exponent
    }
  }

  zeros
}
