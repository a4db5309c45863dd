// The plain table of factorials with an odd prime removed, which has an entry for each window.

import ./carries { Columns, IntParts }
import ./congruence
import ./divisor { Divisor }
import ./modular { Ring, max_narrow_modulus }
import ./primes { PrimePower }
import ./rows { lanes, whole }
import ./words { Radix }

type Entries = narrow(List<u32>) | wide(List<u64>)

// This is the F of unit.stet, the product of the numbers up to m that the prime doesn't divide.
spec fn plain_product(m: Int, prime: Int) -> Int {
  require prime >= 2
  decreases m
  claim result >= 1

  if m <= 0 {
    1
  } else {
    plain_product(m - 1, prime) * if m % prime == 0 { 1 } else { m }
  }
}

// This is its G, which is (-1)^m F(m), modulo the power.
spec fn plain_entry(m: Int, power: PrimePower) -> Int {
  opaque

  residue = plain_product(m, power.prime) % power.value
  if m % 2 == 0 { residue } else { power.value - residue }
}

// Entry i is G(i) modulo the power.
pub type Products {
  power: PrimePower,
  ring: Ring,
  prime: Divisor,
  modulus: Divisor,
  entries: Entries,
}

pub fn Products.new(power: PrimePower, size: Size) -> Products {
  claim result.bytes() == size * if power.value <= max_narrow_modulus { 4 } else { 8 }
  claim every at in 0..size { result.entry(at) == plain_entry(at, power) }

  ring = Ring(power.value)
  entries: Entries = if power.value <= max_narrow_modulus {
    var narrow = List.filled(size, u32(0))
    each_entry(power, size, (at, entry) => { narrow[at] = u32(entry) })

    :narrow(narrow)
  } else {
    var wide = List.filled(size, u64(0))
    each_entry(power, size, (at, entry) => {
      invariant every done in 0..min(at, size) { wide[done] == plain_entry(done, power) }

      wide[at] = entry
    })

    :wide(wide)
  }

  Products { power, ring, prime: Divisor(power.prime), modulus: Divisor(power.value), entries }
}

// Visits G(0), G(1) and so on, for `size` numbers that are below the power. They're taken in pairs,
// so that only one multiplication in two has to wait for the last.
pub inline fn each_entry(power: PrimePower, size: Size, visit: fn(Int, u64)) {
  var walk = Walk { ring: Ring(power.value) }
  for even in 0..size by 2 {
    // This is what `next_pair` needs, and what it leaves.
    invariant walk.has_reached(even, power)

    (first, second) = walk.next_pair(even, power)
    visit(even, first)
    if even + 1 < size { visit(even + 1, second) }
  }
}

type Walk { ring: Ring, product: u64 = 1, next_multiple: Int = 0 }

spec fn Walk.has_reached(self, even: Int, power: PrimePower) -> Bool {
  opaque

  @ring.modulus == power.value
    and even >= 0
    and even % 2 == 0
    and @product == plain_product(even - 1, power.prime) % power.value
    and @next_multiple % power.prime == 0
    and even <= @next_multiple < even + power.prime
}

inline fn Walk.next_pair(edit self, even: Int, power: PrimePower) -> (u64, u64) {
  proved require @has_reached(even, power)
  claim @has_reached(even + 2, power)
  claim result.0 == plain_entry(even, power) and result.1 == plain_entry(even + 1, power)

  proof only_multiple(even, @next_multiple, power.prime)
  var (first, second) = (u64(even), u64(even + 1))
  if even == @next_multiple {
    (first, @next_multiple) = (1, @next_multiple + power.prime)
  } else if even + 1 == @next_multiple {
    (second, @next_multiple) = (1, @next_multiple + power.prime)
  }

  proof pair_of_factors(plain_product(even - 1, power.prime), first, second, power.value)
  prove plain_product(even, power.prime) == plain_product(even - 1, power.prime) * first
  entry = @ring.mul(@product, first)
  @product = @ring.mul(@product, @ring.mul(first, second))
  (entry, @ring.modulus - @product)
}

proof fn only_multiple(even: Int, multiple: Int, prime: Int) {
  require prime >= 2, multiple % prime == 0, 0 <= even <= multiple < even + prime
  claim (even % prime == 0) == (even == multiple)
  claim ((even + 1) % prime == 0) == (even + 1 == multiple)
  claim (multiple + prime) % prime == 0
}

proof fn pair_of_factors(product: Int, first: Int, second: Int, modulus: Int) {
  require product >= 0, first >= 0, second >= 0, modulus >= 1
  claim product % modulus * first % modulus == product * first % modulus
  claim product % modulus * (first * second % modulus) % modulus
    == product * first * second % modulus
}

pub fn Products.bytes(self) -> Size {
  match @entries {
    :narrow(entries) => 4 * entries.size
    :wide(entries) => 8 * entries.size
  }
}

inline fn Products.entry(self, window: Int) -> u64 {
  match @entries {
    :narrow(entries) => entries[window]
    :wide(entries) => entries[window]
  }
}

// Returns the product of G at the total's windows, divided by that at the parts'. The windows are
// as wide as `power`, and only the answer's remainder by that is right.
pub fn Products.read_ints(self, ints: IntParts, power: PrimePower) -> u64 {
  modulus = if power.exponent == @power.exponent { @modulus } else { Divisor(power.value) }
  var above: u64 = 1, below: u64 = 1
  ints.each_quotient(
    @prime,
    number => { above = @ring.mul(above, @entry(modulus.remainder(number))) },
    number => { below = @ring.mul(below, @entry(modulus.remainder(number))) },
  )

  @ring.mul(above, @ring.inverse(below))
}

// The same, for long parts.
pub simd fn Products.read_columns(self, radix: Radix, columns: Columns, power: PrimePower) -> u64 {
  ring = Ring(power.value)
  (modulus, reciprocal) = (F64(power.value), 1.0 / F64(power.value))
  middle = F64(power.value / 2)
  var products = [1.0; lanes], above: u64 = 1
  for at in 0..columns.count() {
    number = columns.number(at)
    for row_at in 0..number.size {
      radix.each_window(number, row_at, 1, power.exponent, centered => {
        var entries = rows.zeros
        for k in 0..lanes {
          entries[k] = F64(Int(ring.reduce(@entry(whole(centered[k] + middle)))))
        }

        for k in 0..lanes {
          products[k] = rows.mul_mod(products[k], entries[k], modulus, reciprocal)
        }
      })
    }

    if at == 0 {
      (above, products) = (rows.product_mod(products, power.value), [1.0; lanes])
    }
  }

  ring.mul(above, ring.inverse(rows.product_mod(products, power.value)))
}
