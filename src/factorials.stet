// Plans tables of factorials with a prime removed, and chooses the form that each is kept in.

import ./carries { Columns, IntParts }
import ./checkpoints { Checkpoints }
import ./congruence { divides }
import ./logarithms { Logarithms }
import ./modular { Positive, max_narrow_modulus }
import ./primes { PrimePower }
import ./products { Products }
import ./tiny { Tiny }
import ./words { Radix }

// Describes a table, so that its cost is known before it's built. A power of 2 has no table (see
// twos.stet).
pub data Shape { power: PrimePower, size: Positive } where size <= power.value and power.prime != 2

// Returns the shape of a table that has an entry for each window of any number up to `largest`.
pub fn Shape.reaching(power: PrimePower, largest: u64) -> Shape {
  claim result.power == power and result.size == min(largest + 1, power.value)

  Shape { power, size: Int(min(largest, u64(power.value - 1))) + 1 }
}

// Returns the most that a table of this shape holds at once while it's built. A compact form covers
// its whole power, so it's used wherever it takes no more than the plain one.
pub fn Shape.bytes(self) -> i128 {
  claim 0 < result <= @size * if @power.value <= 1 << 32 { 4 } else { 8 }
  claim never panics
  claim terminates

  min(@plain_bytes(), whole_bytes(@power))
}

// Returns what an entry for each window would take. No form takes more, and this is quick to find.
pub fn Shape.plain_bytes(self) -> i128 { i128(@size) * entry_bytes(@power) }

const narrow_entry_bytes = 4
const wide_entry_bytes = 8

fn entry_bytes(power: PrimePower) -> Int {
  if power.value <= max_narrow_modulus { narrow_entry_bytes } else { wide_entry_bytes }
}

type Form = products | logarithms(Int) | checkpoints | tiny

// The other forms hold products.
fn Form.holds_logarithms(self) -> Bool { self is :logarithms(_) | :tiny }

inline fn Shape.form(self) -> Form {
  if @plain_bytes() < whole_bytes(@power) { :products } else { whole_form(@power) }
}

// Returns the form of a table that covers this whole power.
fn whole_form(power: PrimePower) -> Form {
  if power.value > max_narrow_modulus { return :products }
  if power.value <= tiny.max_size { return :tiny }
  if power.exponent == 1 and power.prime >= checkpoints.min_prime { return :checkpoints }
  digits = logarithms.low_digits_for(power, narrow_entry_bytes * power.value) else return :products
  :logarithms(digits)
}

fn whole_bytes(power: PrimePower) -> i128 {
  match whole_form(power) {
    :products => i128(power.value) * entry_bytes(power)
    :logarithms(low_digits) => logarithms.building_bytes(power, low_digits)
    :checkpoints => checkpoints.bytes_for(power.prime)
    :tiny => tiny.bytes_for(power)
  }
}

// Rounds the size up to a power of two, or as far toward it as `max_bytes` allows, so that rising
// arguments seldom need a new table. If that reaches a compact form, it takes in the whole power.
pub fn Shape.rounded_up(self, max_bytes: Size) -> Shape {
  proved require @bytes() <= max_bytes
  claim result.power == @power and result.size >= @size and @bytes() <= result.bytes() <= max_bytes

  room = min((i128(1) << u64(@size - 1).bit_width()) * entry_bytes(@power), max_bytes)
  size = if whole_bytes(@power) <= room { @power.value } else { Int(room) / entry_bytes(@power) }
  Shape { power: @power, size }
}

// These are rough times in nanoseconds, as in short.stet. Logarithms are slower to build than
// products, and quicker to read.
const time_to_begin_table = 100
const time_per_logarithm_byte = 2
const time_per_product = 3  // This is for a narrow entry, and other products go by their bytes.
const time_per_antilogarithm = 30
const logarithms_read_per_nanosecond = 2
const time_per_product_read = 5
const time_per_bit_inverted = 5

pub fn Shape.building_time(self) -> i128 {
  time_to_begin_table
    + if @form().holds_logarithms() {
      time_per_logarithm_byte * @bytes()
    } else {
      time_per_product * @bytes() / narrow_entry_bytes
    }
}

pub fn Shape.reading_time(self, windows: Int) -> Int {
  time_to_read(@form().holds_logarithms(), @power, windows)
}

// A quotient of products needs an inverse, whose time goes by the length of the power.
inline fn time_to_read(holds_logarithms: Bool, power: PrimePower, windows: Int) -> Int {
  if holds_logarithms {
    time_per_antilogarithm + windows / logarithms_read_per_nanosecond
  } else {
    time_per_bit_inverted * u64(power.value).bit_width() + time_per_product_read * windows
  }
}

// Its entries can be reduced to the other's power, and it has as many.
pub spec fn Shape.can_answer_for(self, other: Shape) -> Bool {
  divides(other.power.value, @power.value) and @size >= other.size
}

// Returns whether a table of this shape can stand in for one of the other.
pub fn Shape.covers(self, other: Shape) -> Bool {
  claim if result { @can_answer_for(other) }

  proof if @power.exponent >= other.power.exponent {
    congruence.lower_power_divides(@power.prime, other.power.exponent, @power.exponent)
  }

  @power.prime == other.power.prime
    and @power.exponent >= other.power.exponent
    and @size >= other.size
}

// Returns the least shape that covers both, if they're for the same prime and it takes no more than
// the two of them would.
pub fn Shape.merged_with(self, other: Shape) -> Shape? {
  claim if result is some(both) {
    both.covers(self) and both.covers(other) and both.bytes() <= @bytes() + other.bytes()
  }

  if @power.prime != other.power.prime { return none }
  power = if @power.exponent >= other.power.exponent { @power } else { other.power }
  both = Shape { power, size: max(@size, other.size) }
  if both.bytes() <= @bytes() + other.bytes() { both } else { none }
}

type Contents = products(Products) | logarithms(Logarithms) | checkpoints(Checkpoints) | tiny(Tiny)

pub type Table { pub readonly shape: Shape, contents: Contents, holds_logarithms: Bool }

pub fn Table.new(shape: Shape) -> Table {
  claim result.shape == shape and 0 < result.bytes() <= shape.bytes()

  // Only logarithms are built with lists that they don't keep, and they account for those
  // themselves.
  claim result.bytes() == shape.bytes() or result.contents is :logarithms(_)
  claim before Logarithms.new(power, digits) {
    logarithms.building_bytes(power, digits) == shape.bytes()
  }

  form = shape.form()
  contents: Contents = match form {
    :products => :products(Products(shape.power, shape.size))
    :logarithms(low_digits) => :logarithms(Logarithms(shape.power, low_digits))
    :checkpoints => :checkpoints(Checkpoints(shape.power.prime))
    :tiny => :tiny(Tiny(shape.power))
  }

  Table { shape, holds_logarithms: form.holds_logarithms(), contents }
}

// Returns what its entries really take.
pub fn Table.bytes(self) -> Size {
  match @contents {
    :products(held) => held.bytes()
    :logarithms(held) => held.bytes()
    :tiny(held) => held.bytes()
    :checkpoints(held) => held.bytes()
  }
}

// This is its shape's reading time, without working out the form again.
pub inline fn Table.reading_time(self, windows: Int) -> Int {
  time_to_read(@holds_logarithms, @shape.power, windows)
}

// Counts the reads that these columns will take, and returns whether it's time to lengthen the
// table.
pub inline fn Table.count_reads(edit self, radix: Radix, columns: Columns) -> Bool {
  claim @shape == old @shape and @bytes() == old @bytes()

  match edit @contents {
    :logarithms(held) => held.count_reads(radix, columns)
    else => false
  }
}

// Makes the table quicker to read, if that can be done without ever holding more than `max_bytes`.
pub fn Table.lengthen(edit self, max_bytes: Size) {
  claim @shape == old @shape and @bytes() <= max(old @bytes(), max_bytes)

  if edit @contents is :logarithms(held) { held.lengthen(max_bytes) }
}

// Returns the product of G at the total's windows, divided by that at the parts'. It's below the
// table's own power, but only its remainder by `power` is right.
pub inline fn Table.read_ints(self, power: PrimePower, ints: IntParts) -> u64 {
  match @contents {
    :products(held) => held.read_ints(ints, power)
    :checkpoints(held) => held.read_ints(ints)
    :tiny(held) => held.read_ints(ints)
    :logarithms(held) => held.read_ints(ints)
  }
}

// The same, for long parts.
pub inline fn Table.read_columns(self, power: PrimePower, radix: Radix, columns: Columns) -> u64 {
  match @contents {
    :products(held) => held.read_columns(radix, columns, power)
    :checkpoints(held) => held.read_columns(radix, columns)
    :tiny(held) => held.read_columns(radix, columns)
    :logarithms(held) => held.read_columns(radix, columns)
  }
}
