// Finds what's left of a coefficient once 2 has been divided out.
//
// Write F(m) for the product of the odd numbers up to m. Modulo a power of 2, F(32a + b) is a
// polynomial in a, so one small table of polynomials serves every power, and none has to be built.

import arrays
import big { Nat }
import ./primes { Exponent }

const lanes = 16
const max_terms = 16

// There's a polynomial for each count of odd numbers, modulo 16.
type Terms = [[u64; lanes]; max_terms]

// differences[k][b] is the kth difference of the product of the first 16a + b odd numbers, as a
// counts up from 0. Like everything here, it's modulo 2^64.
const differences: Terms = find_differences()

// These are the coefficients of 1, a, a(a - 1) and so on.
const terms: Terms = divide_by_factorials(differences)
const narrow_terms = arrays.map(terms, row => arrays.map(row, term => u32.wrap(term)))

// The terms above degrees[e] are zero modulo 2^e.
const degrees: [Int; 63] = find_degrees()

fn find_differences() -> Terms {
  var rows = [[u64(0); lanes]; max_terms], product: u64 = 1
  for count in 0..max_terms * lanes {
    rows[count / lanes][count % lanes] = product
    product = product *% u64(2 * count + 1)
  }

  for order in 1..max_terms {
    for k in reverse order..max_terms {
      for b in 0..lanes { rows[k][b] = rows[k][b] -% rows[k - 1][b] }
    }
  }

  rows
}

// The top bits of a quotient are lost, but they don't matter, since k! divides what it multiplies.
fn divide_by_factorials(take rows: Terms) -> Terms {
  var factorial: u64 = 1
  for k in 1..max_terms {
    factorial *= u64(k)
    twos = factorial.trailing_zeros()
    for edit term in rows[k] { term = (term >> twos) *% inverse(factorial >> twos) }
  }

  rows
}

fn find_degrees() -> [Int; 63] {
  var found = [0; 63]
  for exponent, edit degree in found {
    degree = differences.find_last_where(row => row.any(x => x.trailing_zeros() < exponent)) else 0
  }

  found
}

// Each step of Newton's method doubles the bits that are right, and the first guess has five.
fn inverse(odd: u64) -> u64 {
  var guess = (odd *% 3) ^ 2
  for _ in 0..4 { guess = guess *% (2 -% odd *% guess) }
  guess
}

// Returns the coefficient's unit modulo 2^exponent.
pub fn unit(parts: [Nat], exponent: Exponent) -> u64 {
  var total = Nat.zero(), below: u64 = 1
  for part in parts {
    total = total.add(part)
    below = below *% window_product(part.limbs, part.bit_length(), exponent)
  }

  above = window_product(total.limbs, total.bit_length(), exponent)
  above *% inverse(below) % (1 << exponent)
}

// Returns the product of F(number >> place), for the first `places` places rounded up to a multiple
// of 16. Only its low `exponent` bits are right.
simd fn window_product(limbs: [u64], places: Size, exponent: Exponent) -> u64 {
  degree = degrees[exponent]
  var product: u64 = 1
  if exponent > 32 {
    for place in 0..places.round_up(lanes) {
      product = product *% odd_factorial(bits_at(limbs, place), degree)
    }

    return product
  }

  var products = [u32(1); lanes]
  for place in 0..places by lanes {
    multiply_windows(edit products, bits_at(limbs, place), degree)
  }

  var narrow: u32 = 1
  for lane in 0..lanes { narrow = narrow *% products[lane] }
  narrow
}

fn bits_at(limbs: [u64], place: Size) -> u64 {
  (at, shift) = (place / 64, place % 64)
  ((limbs.get(at) else 0) >> shift) | (((limbs.get(at + 1) else 0) <<% 1) <<% (63 - shift))
}

fn odd_factorial(number: u64, degree: Int) -> u64 {
  count = (number +% 1) >> 1
  (a, b) = (count / lanes, Int(count % lanes))
  var value: u64 = 0
  for k in reverse 0..=degree { value = value *% (a -% u64(k)) +% terms[k][b] }
  value
}

// Multiplies lane k by F(bits >> k).
inline fn multiply_windows(edit products: [u32; lanes], bits: u64, degree: Int) {
  (low, high) = (u32.wrap(bits), u32(bits >> 32) <<% 1)
  var counts = [u32(0); lanes], values = [u32(0); lanes]
  for lane in 0..lanes {
    counts[lane] = (((low >> lane) | (high <<% (31 - lane))) +% 1) >> 1
  }

  top = narrow_terms[degree]
  for lane in 0..lanes { values[lane] = top[Int(counts[lane] % lanes)] }
  for k in reverse 0..degree {
    row = narrow_terms[k]
    for lane in 0..lanes {
      values[lane] =
        values[lane] *% (counts[lane] / lanes -% u32(k)) +% row[Int(counts[lane] % lanes)]
    }
  }

  for lane in 0..lanes { products[lane] = products[lane] *% values[lane] }
}
