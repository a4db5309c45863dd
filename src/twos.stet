// Finds what's left of a coefficient or a factorial once 2 has been divided out.
//
// Write F(m) for the product of the odd numbers up to m. Modulo a power of 2, F(32a + b) is a
// polynomial in a, so one small table of polynomials serves every power, and none has to be built.

import ./limbs { bits_at }
import ./parts as chunked { Parts }
import ./primes { Exponent }

const lanes = 16
const max_terms = 16

// F(m) modulo 2^e depends on only the low e bits of m, but on at least this many.
const min_width = 3

// There's a polynomial for each count of odd numbers, modulo 16.
type Terms = [[u64; lanes]; max_terms]

// differences[k][b] is the kth difference of the product of the first 16a + b odd numbers, as a
// counts up from 0. Like everything here, it's modulo 2^64.
const differences: Terms = find_differences()

// These are the coefficients of 1, a, a(a - 1) and so on.
const terms: Terms = divide_by_factorials(differences)
const narrow_terms: [[u32; lanes]; max_terms] = low_halves(terms)

// The terms above degrees[e] are zero modulo 2^e.
const degrees: [Int; 63] = find_degrees()

fn find_differences() -> Terms {
  var rows = [[u64(0); lanes]; max_terms], product: u64 = 1
  for count in 0..max_terms * lanes {
    rows[count / lanes][count % lanes] = product
    product = product *% u64(2 * count + 1)
  }

  for order in 1..max_terms {
    for k in reverse order..max_terms {
      for b in 0..lanes { rows[k][b] = rows[k][b] -% rows[k - 1][b] }
    }
  }

  rows
}

// The top bits of a quotient are lost, but they don't matter, since k! divides what it multiplies.
fn divide_by_factorials(take rows: Terms) -> Terms {
  var factorial: u64 = 1
  for k in 1..max_terms {
    factorial *= u64(k)
    twos = factorial.trailing_zeros()
    for edit term in rows[k] { term = (term >> twos) *% inverse(factorial >> twos) }
  }

  rows
}

fn low_halves(rows: Terms) -> [[u32; lanes]; max_terms] {
  var halves = [[u32(0); lanes]; max_terms]
  for k, row in rows {
    for b, term in row { halves[k][b] = u32.wrap(term) }
  }

  halves
}

fn find_degrees() -> [Int; 63] {
  var found = [0; 63]
  for exponent, edit degree in found {
    degree = differences.find_last_where(row => row.any(x => x.trailing_zeros() < exponent)) else 0
  }

  found
}

// Each step of Newton's method doubles the bits that are right, and the first guess has five.
fn inverse(odd: u64) -> u64 {
  var guess = (odd *% 3) ^ 2
  for _ in 0..4 { guess = guess *% (2 -% odd *% guess) }
  guess
}

// Returns the coefficient's unit. Only its low `exponent` bits are right.
pub simd fn unit(parts: Parts, exponent: Exponent) -> u64 {
  var above = Product(exponent), below = Product(exponent)
  for part in parts.small { below.multiply([u64(part)], u64(part).bit_width()) }

  // The total's windows cancel those of the longest part, above the last place where they differ.
  // Usually the other parts are small, and then those windows are all in the low 64 bits.
  if parts.long_count() <= 1 {
    first = if parts.long_count() == 0 { 0 } else { chunked.bits_at(parts.long(0), 0) }
    if first.checked_add(u64(parts.small_total)) is some(total) {
      places = (first ^ total).bit_width()
      if parts.long_count() == 0 or places + max(exponent, min_width) <= 64 {
        above.multiply([total], places)
        below.multiply([first], places)
        return above.value() *% inverse(below.value())
      }
    }
  }

  first = chunked.limbs_of(parts.long(0))
  var total = first + [0]
  limbs.add(edit total, [u64(parts.small_total)])
  for at in 1..parts.long_count() {
    part = chunked.limbs_of(parts.long(at))
    limbs.add(edit total, part)
    below.multiply_long(part, limbs.bit_length(part).ceil_div(64))
  }

  var size = total.size
  while size > 0 and total[size - 1] == (first.get(size - 1) else 0) { size -= 1 }
  above.multiply_long(total, size)
  below.multiply_long(first, size)
  above.value() *% inverse(below.value())
}

// The same, for the factorial of the number that has these limbs.
pub simd fn factorial_unit(number: [u64], exponent: Exponent) -> u64 {
  var product = Product(exponent)
  product.multiply_long(number, number.size)
  product.value()
}

// A product of values of F, whose low `exponent` bits are right. It's in lanes if they're wide
// enough.
type Product { exponent: Exponent, narrow: [u32; lanes], wide: u64 }

inline fn Product.new(exponent: Exponent) -> Product {
  Product { exponent, narrow: [1; lanes], wide: 1 }
}

// Multiplies by F(number >> place), for this many places, rounded up to a multiple of 16.
inline fn Product.multiply(edit self, number: [u64], places: Size) {
  degree = degrees[@exponent]
  if @exponent <= 32 {
    for place in 0..places by lanes {
      multiply_windows(edit @narrow, bits_at(number, place), degree)
    }
  } else {
    for place in 0..places.round_up(lanes) {
      @wide = @wide *% odd_factorial(bits_at(number, place), degree)
    }
  }
}

// The same, for the places in this many limbs. The usual degrees get loops of their own.
simd fn Product.multiply_long(edit self, number: [u64], size: Size) {
  match degrees[@exponent] {
    0 => multiply_limbs<0>(edit @narrow, number, size)
    1 => multiply_limbs<1>(edit @narrow, number, size)
    2 => multiply_limbs<2>(edit @narrow, number, size)
    3 => multiply_limbs<3>(edit @narrow, number, size)
    else => @multiply(number, 64 * size)
  }
}

inline fn multiply_limbs<degree>(edit products: [u32; lanes], number: [u64], size: Size) {
  var lower = copy products, upper = [u32(1); lanes]
  for at in 0..min(size, number.size) {
    (limb, next) = (number[at], number.get(at + 1) else 0)
    multiply_windows(edit lower, limb, degree)
    multiply_windows(edit upper, limb >> 16, degree)
    multiply_windows(edit lower, (limb >> 32) | (next <<% 32), degree)
    multiply_windows(edit upper, (limb >> 48) | (next <<% 16), degree)
  }

  for lane in 0..lanes { products[lane] = lower[lane] *% upper[lane] }
}

inline fn Product.value(self) -> u64 {
  var eights = @narrow, fours = @narrow, pairs = @narrow
  for k in 0..lanes { eights[k] = @narrow[k] *% @narrow[k ^ 8] }
  for k in 0..lanes { fours[k] = eights[k] *% eights[k ^ 4] }
  for k in 0..lanes { pairs[k] = fours[k] *% fours[k ^ 2] }
  @wide *% u64(pairs[0] *% pairs[1])
}

fn odd_factorial(number: u64, degree: Int) -> u64 {
  count = (number +% 1) >> 1
  (a, b) = (count / lanes, Int(count % lanes))
  var value: u64 = 0
  for k in reverse 0..=degree { value = value *% (a -% u64(k)) +% terms[k][b] }
  value
}

// Multiplies lane k by F(bits >> k).
inline fn multiply_windows(edit products: [u32; lanes], bits: u64, degree: Int) {
  // A low degree is for an exponent below 16, and then no window reaches the high half.
  (low, high) = (u32.wrap(bits), if degree <= 2 { 0 } else { u32(bits >> 32) <<% 1 })
  var counts = [u32(0); lanes], values = [u32(0); lanes]
  for lane in 0..lanes {
    counts[lane] = (((low >> lane) | (high <<% (31 - lane))) +% 1) >> 1
  }

  top = narrow_terms[degree]
  for lane in 0..lanes { values[lane] = top[Int(counts[lane] % lanes)] }
  for k in reverse 0..degree {
    row = narrow_terms[k]
    for lane in 0..lanes {
      values[lane] =
        values[lane] *% (counts[lane] / lanes -% u32(k)) +% row[Int(counts[lane] % lanes)]
    }
  }

  for lane in 0..lanes { products[lane] = products[lane] *% values[lane] }
}
