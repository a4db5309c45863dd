// Exact arithmetic on whole numbers that are held in floats, eight at a time.
//
// A processor multiplies more bits a second in vectors of floats than in any other way. Every whole
// number below 2^53 is exact in an F64, and a fused multiply-add sees all of a product.

pub const lanes = 8
pub type Row = [F64; lanes]
pub const zeros: Row = [0.0; lanes]

// Floats near this are 1 apart, so adding a number below 2^51 to it rounds that number.
pub const rounder = 1.5 * F64(1 << 52)

// Returns the whole number that's nearest to x * y.
pub inline fn nearest(x: F64, y: F64) -> F64 { x.mul_add(y, rounder) - rounder }

pub inline fn whole(x: F64) -> Int { x.to_int() else panic("the float holds a whole number") }

// Moves each lane up by one, and brings in the top lane of the row below.
pub inline fn shifted_up(row: Row, below: Row) -> Row {
  var shifted = zeros
  for k in 0..lanes {
    shifted[k] = if k == 0 { below[lanes - 1] } else { row[k - 1] }
  }

  shifted
}

pub inline fn sum(row: Row) -> F64 {
  var fours = zeros, twos = zeros
  for k in 0..lanes { fours[k] = row[k] + row[k ^ 4] }
  for k in 0..lanes { twos[k] = fours[k] + fours[k ^ 2] }
  twos[0] + twos[1]
}

// Returns a number that's congruent to x * y, and not much over half the modulus in size. The
// product must be under 2^50 times the modulus.
pub inline fn mul_mod(x: F64, y: F64, modulus: F64, reciprocal: F64) -> F64 {
  product = x * y
  nearest(product, reciprocal).mul_add(-modulus, product) + x.mul_add(y, -product)
}
