// Tables of factorials with a prime removed. Entry i is the product of the numbers from 1 to i that
// the prime doesn't divide, modulo a power of the prime.

import ./modular { Positive, Ring, max_narrow_modulus }
import ./primes { Exponent, PrimePower }
import ./radix { Radix }

// Longer blocks measured slower, since they take more multiplications in all.
const block_size = 2

// Describes a table, so that its cost is known before it's built.
pub data Shape { power: PrimePower, size: Positive } where size <= power.value

// Returns the shape of a table that has an entry for each window of any number up to `largest`. The
// size is rounded up to a power of two, so that rising arguments seldom need a new table.
pub fn Shape.reaching(power: PrimePower, largest: u64) -> Shape {
  rounded_up = i128(1) << largest.bit_width()
  Shape { power, size: Int(min(rounded_up, i128(power.value))) }
}

pub fn Shape.bytes(self) -> i128 {
  i128(@size) * if @is_narrow() { 4 } else { 8 }
}

fn Shape.is_narrow(self) -> Bool { @power.value <= max_narrow_modulus }

// Returns whether a table of this shape can stand in for one of the other.
pub fn Shape.covers(self, other: Shape) -> Bool {
  @power.prime == other.power.prime
    and @power.exponent >= other.power.exponent
    and @size >= other.size
}

// The table for powers of 2 is a constant, in twos.stet.
type Entries = built_in | narrow(List<u32>) | wide(List<u64>)

pub type Table { pub readonly shape: Shape, ring: Ring, entries: Entries }

pub fn Table.new(shape: Shape) -> Table {
  tested claim result.shape == shape

  ring = Ring(shape.power.value)
  if shape.power.prime == 2 {
    Table { shape, ring, entries: :built_in }
  } else if shape.is_narrow() {
    var entries = List.filled(shape.size, u32(0))
    each_factorial(shape, ring, (at, factorial) => { entries[at] = u32(factorial) })
    Table { shape, ring, entries: :narrow(entries) }
  } else {
    var entries = List.filled(shape.size, u64(0))
    each_factorial(shape, ring, (at, factorial) => { entries[at] = factorial })
    Table { shape, ring, entries: :wide(entries) }
  }
}

// A plain running product would leave each multiplication waiting for the one before. Here each
// block has a product of its own, so that only one multiplication in a block has to wait.
inline fn each_factorial(shape: Shape, ring: Ring, visit: fn(Int, u64)) {
  var before_block: u64 = 1, next_multiple = 0
  for start in 0..shape.size by block_size {
    var in_block: u64 = 1, factorial = before_block
    for offset in 0..block_size {
      at = start + offset
      if at == shape.size { return }
      if at == next_multiple {
        next_multiple += shape.power.prime
      } else {
        in_block = if offset == 0 { u64(at) } else { ring.mul(in_block, u64(at)) }
        factorial = ring.mul(before_block, in_block)
      }

      visit(at, factorial)
    }

    before_block = factorial
  }
}

// Returns the product of the entries at all the windows of a number, modulo the table's own power.
pub fn Table.window_product(self, radix: Radix, words: [u64], width: Exponent) -> u64 {
  require radix.prime == @shape.power.prime, width <= @shape.power.exponent

  var product: u64 = 1
  match @entries {
    :built_in => panic("powers of 2 have their own code")
    :narrow(entries) => {
      // A residue can be multiplied by this many more before it might overflow.
      batch = 64 / (@ring.modulus - 1).bit_width() - 1
      var room = batch
      radix.each_window(words, width, window => {
        product *= entries[Int(window)]
        room -= 1
        if room == 0 {
          product = @ring.reduce(product)
          room = batch
        }
      })
    }

    :wide(entries) => radix.each_window(words, width, window => {
      product = @ring.mul(product, entries[Int(window)])
    })
  }

  @ring.reduce(product)
}
