// A slow version for prime powers that are too large for plain.tests to list every factorial. It
// calls none of the package's code.
//
// Take a block size B that's a power of the prime, and whose square is a multiple of the modulus.
// The product of aB + j over some numbers j is then a straight line in aB.

import big { Nat }
import ../helpers/nats { divide, int, pow_mod }
import ./plain

data Line { constant: Int, slope: Int }

// Line b is the product of x + j, for each j up to b that the prime doesn't divide.
pub type Blocks { prime: Int, power: Int, lines: List<Line> }

pub fn Blocks.new(prime: Int, exponent: Int) -> Blocks {
  require exponent >= 2

  power = prime.pow(exponent)
  var line = Line { constant: 1, slope: 0 }
  lines = List.filled_by(prime.pow(exponent.ceil_div(2)), j => {
    if j % prime != 0 {
      line = Line {
        constant: line.constant * j % power,
        slope: (line.slope * j + line.constant) % power,
      }
    }

    line
  })

  if line.slope % lines.size != 0 { panic("every whole block has the same product") }
  Blocks { prime, power, lines }
}

fn Blocks.mul(self, a: Int, b: Int) -> Int { Int(i128(a) * b % @power) }

// Returns the product of the numbers up to n that the prime doesn't divide.
fn Blocks.product(self, n: Nat) -> Int {
  // The order of a unit divides this, so a count of whole blocks only matters modulo it.
  order = @power / @prime * (@prime - 1)
  (blocks, window) = (divide(n, @lines.size).quotient, int(divide(n, @power).remainder))
  (whole, last) = (@lines[@lines.size - 1], @lines[window % @lines.size])
  @mul(
    pow_mod(whole.constant, int(divide(blocks, order).remainder), @power),
    last.constant + @mul(last.slope, window - window % @lines.size),
  )
}

pub fn Blocks.factorial_unit(self, n: Nat) -> Int {
  var left = 1, rest = n
  while not rest.is_zero() {
    left = @mul(left, @product(rest))
    rest = divide(rest, @prime).quotient
  }

  left
}

// Returns a multinomial coefficient modulo the power, for parts of any length.
pub fn Blocks.remainder(self, parts: [Nat]) -> Int {
  var total = Nat.zero(), below = 1
  for part in parts {
    total = total.add(part)
    below = @mul(below, @factorial_unit(part))
  }

  inverse = pow_mod(below, @power / @prime * (@prime - 1) - 1, @power)
  count = plain.times_divisible(parts, @prime)
  @mul(@mul(@factorial_unit(total), inverse), pow_mod(@prime, count, @power))
}
