// The table of factorials for an odd prime power up to 64, as discrete logarithms. It fits in one
// vector, so a shuffle reads it, and an answer needs no multiplication or inverse.

import ./carries { Columns, IntParts }
import ./divisor { Divisor }
import ./logarithms
import ./modular { Ring }
import ./primes { PrimePower }
import ./products
import ./rows { lanes }
import ./words { Radix }

pub const max_size = 64

pub type Tiny {
  exponent: Int,
  prime: Divisor,
  modulus: Divisor,
  order: Divisor,
  entries: List<u8>,  // This has the logarithm of G at each window, and then a generator's powers.
}

pub fn bytes_for(power: PrimePower) -> Int { 2 * power.value - power.value / power.prime }

pub fn Tiny.new(power: PrimePower) -> Tiny {
  require power.value <= max_size
  claim 0 < result.bytes() == bytes_for(power)

  (size, order) = (power.value, power.value / power.prime * (power.prime - 1))
  (ring, generator) = (Ring(size), u64(generators[power.prime]))
  var entries = List.filled(size + order, u8(0)), exponents = [u8(0); max_size], residue: u64 = 1
  for exponent in 0..order {
    (entries[size + exponent], exponents[Int(residue)]) = (u8(residue), u8(exponent))
    residue = ring.mul(residue, generator)
  }

  products.each_entry(power, size, (window, entry) => { entries[window] = exponents[Int(entry)] })
  Tiny {
    exponent: power.exponent,
    prime: Divisor(power.prime),
    modulus: Divisor(size),
    order: Divisor(order),
    entries,
  }
}

// This has one for each odd prime, and 0 for other numbers.
const generators: List<u8> = List.filled_by(max_size, number => {
  if number > 2 and primes.factor(number)[0].prime == number {
    u8(logarithms.find_generator(number))
  } else {
    0
  }
})

pub fn Tiny.bytes(self) -> Size { @entries.size }

// Returns the generator to the power above - below.
inline fn Tiny.antilogarithm(self, above: Int, below: Int) -> u64 {
  @entries[@modulus.value + @order.remainder(above + below * (@order.value - 1))]
}

// Returns the product of G at the total's windows, divided by that at the parts'.
pub inline fn Tiny.read_ints(self, ints: IntParts) -> u64 {
  var above = 0, below = 0
  ints.each_quotient(
    @prime,
    number => { above += @entries[@modulus.remainder(number)] },
    number => { below += @entries[@modulus.remainder(number)] },
  )

  @antilogarithm(above, below)
}

// The same, for long parts.
pub simd fn Tiny.read_columns(self, radix: Radix, columns: Columns) -> u64 {
  var held = [u8(0); max_size]
  held[..@modulus.value].copy_from(@entries[..@modulus.value])

  middle = F64(@modulus.value / 2)
  var above = 0, sum = 0
  for at in 0..columns.count() {
    number = columns.number(at)
    for row_at in 0..number.size {
      var sums = [u64(0); lanes]
      radix.each_window(number, row_at, 1, @exponent, centered => {
        for k in 0..lanes {
          sums[k] += held[Int(rows.low_bits(centered[k], middle) % max_size)]
        }
      })

      sum += rows.sum_integers(sums)
    }

    if at == 0 { (above, sum) = (sum, 0) }
  }

  @antilogarithm(above, sum)
}
