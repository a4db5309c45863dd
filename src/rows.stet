// Exact arithmetic on whole numbers that are held in floats, eight at a time.
//
// A processor multiplies more bits a second in vectors of floats than in any other way. Every whole
// number below 2^53 is exact in an F64, and a fused multiply-add sees all of a product.

pub const lanes = 8
pub type Row = [F64; lanes]
pub const zeros: Row = [0.0; lanes]

// The prover can't follow rounding that has to be exact, so this arithmetic is only tested. Code
// that uses it claims that its worst case, worked out by hand, stays within these limits.
pub const exact_limit = 1 << 53
pub const rounding_limit = 1 << 51

// Below this, `nearest` of a number and the reciprocal of an odd one is their nearest quotient. The
// reciprocal's error moves it by less than half a step of 1 / odd, and it's never that near a tie.
pub const dividend_limit = 1 << 52

// `mul_mod` needs the product to be under this many times the modulus.
pub const quotient_limit = 1 << 50

// Floats near this are 1 apart, so adding a number below `rounding_limit` to it rounds that number.
pub const rounder = F64(3 * rounding_limit)

// Returns the whole number that's nearest to x * y.
pub inline fn nearest(x: F64, y: F64) -> F64 { x.mul_add(y, rounder) - rounder }

pub inline fn whole(x: F64) -> Int { x.to_int() else panic("the float holds a whole number") }

// Returns a number whose low 51 bits are those of x + y. Beside the rounder, they're in the float
// itself.
pub inline fn low_bits(x: F64, y: F64) -> u64 { (x + (y + rounder)).bits() }

// Moves each lane up by one, and brings in the top lane of the row below.
pub inline fn shifted_up(row: Row, below: Row) -> Row {
  var shifted = zeros
  for k in 0..lanes {
    shifted[k] = if k == 0 { below[lanes - 1] } else { row[k - 1] }
  }

  shifted
}

// Moves each lane down by one, and brings in the bottom lane of the row above.
pub inline fn shifted_down(row: Row, above: Row) -> Row {
  var shifted = zeros
  for k in 0..lanes {
    shifted[k] = if k == lanes - 1 { above[0] } else { row[k + 1] }
  }

  shifted
}

pub inline fn sum(row: Row) -> F64 {
  var fours = zeros, twos = zeros
  for k in 0..lanes { fours[k] = row[k] + row[k ^ 4] }
  for k in 0..lanes { twos[k] = fours[k] + fours[k ^ 2] }
  twos[0] + twos[1]
}

pub inline fn sum_integers(row: [u64; lanes]) -> Int {
  var total: u64 = 0
  for k in 0..lanes { total += row[k] }
  Int(total)
}

// Returns the number nearest to zero that's congruent to x.
pub inline fn reduce(x: F64, modulus: F64, reciprocal: F64) -> F64 {
  nearest(x, reciprocal).mul_add(-modulus, x)
}

// Returns a number that's congruent to x * y, and not much over half the modulus in size.
pub inline fn mul_mod(x: F64, y: F64, modulus: F64, reciprocal: F64) -> F64 {
  product = x * y
  nearest(product, reciprocal).mul_add(-modulus, product) + x.mul_add(y, -product)
}

// Returns the product of the lanes, from 0 up to the modulus. None may be larger than that.
pub inline fn product_mod(row: Row, modulus: Int) -> u64 {
  (float, reciprocal) = (F64(modulus), 1.0 / F64(modulus))
  var fours = zeros, twos = zeros
  for k in 0..lanes { fours[k] = mul_mod(row[k], row[k ^ 4], float, reciprocal) }
  for k in 0..lanes { twos[k] = mul_mod(fours[k], fours[k ^ 2], float, reciprocal) }
  product = whole(mul_mod(twos[0], twos[1], float, reciprocal))
  u64(product + modulus * Int(product < 0))
}
