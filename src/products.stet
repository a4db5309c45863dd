// The plain table of factorials with an odd prime removed, which has an entry for each window.

import ./carries { Columns, Small }
import ./divisor { Divisor }
import ./modular { Ring, max_narrow_modulus }
import ./primes { PrimePower }
import ./rows { Row, lanes, whole }
import ./words { Radix }

type Entries = narrow(List<u32>) | wide(List<u64>)

// Entry i is G(i) modulo the power, for the G of unit.stet.
pub type Products {
  power: PrimePower,
  ring: Ring,
  prime: Divisor,
  modulus: Divisor,
  entries: Entries,
}

pub fn Products.new(power: PrimePower, size: Size) -> Products {
  claim result.bytes() == size * if power.value <= max_narrow_modulus { 4 } else { 8 }

  ring = Ring(power.value)
  entries: Entries = if power.value <= max_narrow_modulus {
    var narrow = List.filled(size, u32(0))
    each_entry(power, size, (at, entry) => { narrow[at] = u32(entry) })
    :narrow(narrow)
  } else {
    var wide = List.filled(size, u64(0))
    each_entry(power, size, (at, entry) => { wide[at] = entry })
    :wide(wide)
  }

  Products { power, ring, prime: Divisor(power.prime), modulus: Divisor(power.value), entries }
}

// Visits G(0), G(1) and so on, for `size` numbers that are below the power. They're taken in pairs,
// so that only one multiplication in two has to wait for the last.
pub inline fn each_entry(power: PrimePower, size: Size, visit: fn(Int, u64)) {
  ring = Ring(power.value)
  var product: u64 = 1, next_multiple = 0
  for even in 0..size by 2 {
    var (first, second) = (u64(even), u64(even + 1))
    if even == next_multiple {
      (first, next_multiple) = (1, next_multiple + power.prime)
    } else if even + 1 == next_multiple {
      (second, next_multiple) = (1, next_multiple + power.prime)
    }

    visit(even, ring.mul(product, first))
    if even + 1 < size {
      product = ring.mul(product, ring.mul(first, second))
      visit(even + 1, ring.modulus - product)
    }
  }
}

pub fn Products.bytes(self) -> Size {
  match @entries {
    :narrow(entries) => 4 * entries.size
    :wide(entries) => 8 * entries.size
  }
}

inline fn Products.entry(self, window: Int) -> u64 {
  match @entries {
    :narrow(entries) => entries[window]
    :wide(entries) => entries[window]
  }
}

// Returns the product of G at the total's windows, divided by that at the parts'. The windows are
// as wide as `power`, and only the answer's remainder by that is right.
pub fn Products.small_ratio(self, small: Small, power: PrimePower) -> u64 {
  modulus = if power.exponent == @power.exponent { @modulus } else { Divisor(power.value) }
  var above: u64 = 1, below: u64 = 1
  small.each_quotient(
    @prime,
    number => { above = @ring.mul(above, @entry(modulus.remainder(number))) },
    number => { below = @ring.mul(below, @entry(modulus.remainder(number))) },
  )

  @ring.mul(above, @ring.inverse(below))
}

// The same, for long parts.
pub simd fn Products.long_ratio(self, radix: Radix, columns: Columns, power: PrimePower) -> u64 {
  ring = Ring(power.value)
  (modulus, reciprocal) = (F64(power.value), 1.0 / F64(power.value))
  middle = F64(power.value / 2)
  var products = [1.0; lanes], above: u64 = 1
  for at in 0..columns.count() {
    number = columns.number(at)
    for row_at in 0..number.size {
      radix.each_window(number, row_at, 1, power.exponent, centered => {
        var entries = rows.zeros
        for k in 0..lanes {
          entries[k] = F64(Int(ring.reduce(@entry(whole(centered[k] + middle)))))
        }

        for k in 0..lanes {
          products[k] = rows.mul_mod(products[k], entries[k], modulus, reciprocal)
        }
      })
    }

    if at == 0 {
      (above, products) = (rows.product_mod(products, power.value), [1.0; lanes])
    }
  }

  ring.mul(above, ring.inverse(rows.product_mod(products, power.value)))
}
