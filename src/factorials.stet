// Plans tables of factorials with a prime removed, and chooses the form that each is kept in.

import ./carries { Addition }
import ./checkpoints { Checkpoints }
import ./congruence { divides }
import ./logarithms { Logarithms }
import ./modular { Positive, max_narrow_modulus }
import ./parts { Parts }
import ./primes { PrimePower }
import ./products { Products }
import ./tiny { Tiny }

// Describes a table, so that its cost is known before it's built. A power of 2 has no table (see
// twos.stet).
pub data Shape { power: PrimePower, size: Positive } where size <= power.value and power.prime != 2

// Returns the shape of a table that has an entry for each window of any number up to `largest`. The
// size is rounded up to a power of two, so that rising arguments seldom need a new table.
pub fn Shape.reaching(power: PrimePower, largest: u64) -> Shape {
  rounded_up = i128(1) << largest.bit_width()
  Shape { power, size: Int(min(rounded_up, i128(power.value))) }
}

// Returns what an entry for each window would take. No form takes more, and this is quick to find.
pub fn Shape.plain_bytes(self) -> i128 {
  i128(@size) * if @is_narrow() { 4 } else { 8 }
}

// Returns the most that a table of this shape holds at once while it's built.
pub fn Shape.bytes(self) -> i128 {
  claim 0 < result <= @plain_bytes()

  match @form() {
    :products => @plain_bytes()
    :logarithms(low_digits) => logarithms.building_bytes(@power, low_digits)
    :checkpoints => checkpoints.bytes_for(@power.prime)
    :tiny => tiny.bytes_for(@power)
  }
}

type Form = products | logarithms(Int) | checkpoints | tiny

// A compact form covers its whole power, so it's used wherever it takes no more than the plain one.
fn Shape.form(self) -> Form {
  if not @is_narrow() { return :products }
  room = Size(@plain_bytes())
  if @power.value <= tiny.max_size and tiny.bytes_for(@power) <= room { return :tiny }
  if @power.exponent == 1
      and @power.prime >= checkpoints.min_prime
      and checkpoints.bytes_for(@power.prime) <= room {
    return :checkpoints
  }

  if logarithms.low_digits_for(@power, room) is some(digits) {
    :logarithms(digits)
  } else {
    :products
  }
}

fn Shape.is_narrow(self) -> Bool { @power.value <= max_narrow_modulus }

// Its entries can be reduced to the other's power, and it has as many.
pub spec fn Shape.can_answer_for(self, other: Shape) -> Bool {
  divides(other.power.value, @power.value) and @size >= other.size
}

// Returns whether a table of this shape can stand in for one of the other.
pub fn Shape.covers(self, other: Shape) -> Bool {
  claim if result { @can_answer_for(other) }

  proof if @power.exponent >= other.power.exponent {
    congruence.lower_power_divides(@power.prime, other.power.exponent, @power.exponent)
  }

  @power.prime == other.power.prime
    and @power.exponent >= other.power.exponent
    and @size >= other.size
}

type Contents = products(Products) | logarithms(Logarithms) | checkpoints(Checkpoints) | tiny(Tiny)

pub type Table { pub readonly shape: Shape, contents: Contents }

pub fn Table.new(shape: Shape) -> Table {
  claim result.shape == shape and 0 < result.bytes() <= shape.bytes()

  // Only logarithms are built with lists that they don't keep, and they account for those
  // themselves.
  claim result.bytes() == shape.bytes() or result.contents is :logarithms(_)
  claim before Logarithms.new(power, digits) {
    logarithms.building_bytes(power, digits) == shape.bytes()
  }

  contents: Contents = match shape.form() {
    :products => :products(Products(shape.power, shape.size))
    :logarithms(low_digits) => :logarithms(Logarithms(shape.power, low_digits))
    :checkpoints => :checkpoints(Checkpoints(shape.power.prime))
    :tiny => :tiny(Tiny(shape.power))
  }

  Table { shape, contents }
}

// Returns what its entries really take.
pub fn Table.bytes(self) -> Size {
  match @contents {
    :products(held) => held.bytes()
    :logarithms(held) => held.bytes()
    :tiny(held) => held.bytes()
    :checkpoints(held) => held.bytes()
  }
}

// Counts the reads that this addition will take, and returns whether it's time to lengthen the
// table.
pub inline fn Table.count_reads(edit self, addition: Addition) -> Bool {
  claim @shape == old @shape and @bytes() == old @bytes()

  match edit @contents {
    :logarithms(held) =>
      addition.stand_in is none and held.count_reads(addition.radix(), addition.columns)
    else => false
  }
}

// Makes the table quicker to read, if that can be done without ever holding more than `max_bytes`.
pub fn Table.lengthen(edit self, max_bytes: Size) {
  claim @shape == old @shape and @bytes() <= max(old @bytes(), max_bytes)

  if edit @contents is :logarithms(held) { held.lengthen(max_bytes) }
}

// Returns the product of G at the total's windows, divided by that at the parts'. It's below the
// table's own power, but only its remainder by `power` is right.
pub inline fn Table.ratio(self, power: PrimePower, parts: Parts, addition: Addition) -> u64 {
  match @contents {
    :products(held) => if addition.small(parts) is some(small) {
      held.small_ratio(small, power)
    } else {
      held.long_ratio(addition.radix(), addition.columns, power)
    }
    :checkpoints(held) => if addition.small(parts) is some(small) {
      held.small_ratio(small)
    } else {
      held.long_ratio(addition.radix(), addition.columns)
    }
    :tiny(held) => if addition.small(parts) is some(small) {
      held.small_ratio(small)
    } else {
      held.long_ratio(addition.radix(), addition.columns)
    }
    :logarithms(held) => if addition.small(parts) is some(small) {
      held.small_ratio(small)
    } else {
      held.long_ratio(addition.radix(), addition.columns)
    }
  }
}
