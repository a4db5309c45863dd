// Works modulo each prime power of a modulus, and joins the pieces by the Chinese remainder
// theorem.

import big { Nat }
import ./addition { Addition }
import ./modular { Positive, Ring }
import ./primes { PrimePower, factor }
import ./table_cache { TableCache }
import ./unit

// The weight is 1 modulo this power, and 0 modulo the others.
type Factor { power: PrimePower, weight: u64 }

pub type Residues { ring: Ring, factors: List<Factor>, pub readonly tables: TableCache }

// A piece of the answer that isn't zero. It's `scale` times the unit, modulo `unit_power`.
type Piece { addition: Addition, unit_power: PrimePower, scale: u64 }

pub fn Residues.new(modulus: Positive, max_table_bytes: Size) -> Residues {
  factors = factor(modulus).map(power => {
    others = u64(modulus / power.value)
    ring = Ring(power.value)
    Factor { power, weight: others * ring.inverse(ring.reduce(others)) }
  })

  Residues { ring: Ring(modulus), factors, tables: TableCache(max_table_bytes) }
}

// Returns the remainder of the multinomial coefficient of these parts.
pub fn Residues.remainder(edit self, parts: [Nat]) -> Int {
  var pieces = List<Piece>()
  for Factor { power, weight } in @factors {
    var addition = Addition(parts, power.prime)
    if addition.has_carries(power.exponent) { continue }

    // Each time that the prime divides the coefficient, one less digit of the unit is needed.
    unit_power = PrimePower(power.prime, power.exponent - addition.carries)
    scale = @ring.mul(weight, u64(power.prime.pow(addition.carries)))
    pieces.push(Piece { addition, unit_power, scale })
  }

  @tables.prepare(pieces.filter_map(piece => unit.table_needed(piece.addition, piece.unit_power)))

  var sum: u64 = 0
  for piece in pieces {
    piece_unit = unit.find(piece.addition, piece.unit_power, @tables)
    sum = @ring.add(sum, @ring.mul(piece.scale, piece_unit))
  }

  Int(sum)
}
