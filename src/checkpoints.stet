// The table of factorials modulo a large prime, which keeps only every eighth, up to half the
// prime. The rest take a few multiplications, and by Wilson's theorem G(p - 1 - m) is -1 / m!.

import ./carries { Columns, IntParts }
import ./divisor { Divisor }
import ./modular { Ring, max_narrow_modulus }
import ./primes { Prime }
import ./rows { Row, lanes, mul_mod }
import ./words { Radix }

// Below this, the plain table fits in the processor's nearest cache, and is quicker to read.
pub const min_prime = 1 << 13

const spacing = 8

// In floats, a residue is multiplied by nothing larger than a sum of five residues and 60.
claim 5 * max_narrow_modulus + 60 < rows.quotient_limit

// This many rows are built side by side, since each step of a row waits for the last.
const tile_rows = 4
const lane_numbers: Row = [0.0, 1.0, 2.0, 3.0, 4.0, 5.0, 6.0, 7.0]

pub type Checkpoints { prime: Divisor, ring: Ring, factorials: List<u32> }

pub fn bytes_for(prime: Prime) -> Int {
  4 * (1 + (prime / 2 / spacing).round_up(tile_rows * lanes))
}

pub simd fn Checkpoints.new(prime: Prime) -> Checkpoints {
  require min_prime <= prime <= max_narrow_modulus
  claim 0 < result.bytes() == bytes_for(prime)

  (modulus, reciprocal) = (F64(prime), 1.0 / F64(prime))
  tile_count = (prime / 2 / spacing).ceil_div(tile_rows * lanes)
  var factorials = List.filled(1 + tile_count * tile_rows * lanes, u32(1)), before = 1.0
  for tile in 0..tile_count {
    // If y is (x + 1)(x + 8), the pairs between those are y + 6, y + 10 and y + 12.
    var blocks = [rows.zeros; tile_rows]
    for at in 0..tile_rows {
      for k in 0..lanes {
        x = (F64((tile * tile_rows + at) * lanes) + lane_numbers[k]) * F64(spacing)
        y = mul_mod(x + 1.0, x + 8.0, modulus, reciprocal)
        outer = mul_mod(y, y + 12.0, modulus, reciprocal)
        blocks[at][k] = mul_mod(outer, y.mul_add(4.0, outer + 60.0), modulus, reciprocal)
      }
    }

    // Each lane takes in the ones below it, and then the rows before.
    take_in<1>(edit blocks, modulus, reciprocal)
    take_in<2>(edit blocks, modulus, reciprocal)
    take_in<4>(edit blocks, modulus, reciprocal)
    for at in 0..tile_rows {
      var row = rows.zeros
      for k in 0..lanes { row[k] = mul_mod(blocks[at][k], before, modulus, reciprocal) }
      before = row[lanes - 1]

      edit filled = factorials[1 + (tile * tile_rows + at) * lanes..][..lanes]
      for k in 0..lanes {
        filled[k] = u32.wrap(rows.low_bits(row[k], if row[k] < 0.0 { modulus } else { 0.0 }))
      }
    }
  }

  Checkpoints { prime: Divisor(prime), ring: Ring(prime), factorials }
}

inline fn take_in<distance>(edit tile: [Row; tile_rows], modulus: F64, reciprocal: F64) {
  for at in 0..tile_rows {
    var lower = rows.zeros
    for k in 0..lanes {
      lower[k] = if k < distance { 1.0 } else { tile[at][k - distance] }
    }

    for k in 0..lanes {
      tile[at][k] = mul_mod(tile[at][k], lower[k], modulus, reciprocal)
    }
  }
}

pub fn Checkpoints.bytes(self) -> Size { 4 * @factorials.size }

// Multiplies the quotient own / other by G of this number's lowest digit.
inline fn Checkpoints.multiply(self, edit own: u64, edit other: u64, number: Int) {
  digit = @prime.remainder(number)
  folded = min(digit, @prime.value - 1 - digit)
  var factorial: u64 = @factorials[folded / spacing]
  for factor in folded / spacing * spacing + 1..=folded {
    factorial = @ring.mul(factorial, u64(factor))
  }

  if digit > folded {
    other = @ring.mul(other, @ring.modulus - factorial)
  } else {
    own = @ring.mul(own, if digit % 2 == 0 { factorial } else { @ring.modulus - factorial })
  }
}

// Returns the product of G at the total's digits, divided by that at the parts'.
pub fn Checkpoints.read_ints(self, ints: IntParts) -> u64 {
  var total: [u64; 2] = [1, 1], parts: [u64; 2] = [1, 1]
  ints.each_quotient(
    @prime,
    number => @multiply(edit total[0], edit total[1], number),
    number => @multiply(edit parts[0], edit parts[1], number),
  )

  @ring.mul(@ring.mul(total[0], parts[1]), @ring.inverse(@ring.mul(total[1], parts[0])))
}

// The same, for long parts.
pub simd fn Checkpoints.read_columns(self, radix: Radix, columns: Columns) -> u64 {
  (modulus, reciprocal) = (F64(@prime.value), 1.0 / F64(@prime.value))
  middle = F64(@prime.value / 2)
  var own = [1.0; lanes], other = [1.0; lanes]
  for at in 0..columns.count() {
    number = columns.number(at)
    for row_at in 0..number.size {
      radix.each_window(number, row_at, 1, 1, centered => {
        var folded = rows.zeros
        var kept_at = rows.zeros
        var values = rows.zeros
        var indexes = [u32(0); lanes]
        for k in 0..lanes {
          folded[k] = middle - centered[k].abs()
          kept_at[k] = (folded[k] / F64(spacing)).floor()
          indexes[k] = u32.wrap(rows.low_bits(kept_at[k], 0.0))
        }

        for k in 0..lanes { values[k] = F64(@factorials[Int(indexes[k])]) }
        for step in 1..spacing {
          for k in 0..lanes {
            factor = kept_at[k].mul_add(F64(spacing), F64(step))
            values[k] = mul_mod(
              values[k],
              if factor <= folded[k] { factor } else { 1.0 },
              modulus,
              reciprocal,
            )
          }
        }

        for k in 0..lanes {
          is_even = (folded[k] / 2.0).floor() * 2.0 == folded[k]
          signed = if is_even { values[k] } else { -values[k] }
          own[k] =
            mul_mod(own[k], if centered[k] > 0.0 { 1.0 } else { signed }, modulus, reciprocal)
          other[k] =
            mul_mod(other[k], if centered[k] > 0.0 { -values[k] } else { 1.0 }, modulus, reciprocal)
        }
      })
    }

    // From here on, a number's own side is the denominator.
    if at == 0 { (own, other) = (other, own) }
  }

  @ring.mul(
    rows.product_mod(other, @prime.value),
    @ring.inverse(rows.product_mod(own, @prime.value)),
  )
}
