// The table of factorials for a higher power p^e of an odd prime, as discrete logarithms, so that
// products and quotients become sums and differences.
//
// Cut a window into its low h digits b and the rest a, where h is about a third of e. Then
// log G(a p^h + b) is a quadratic in a, since the later terms of its Taylor series are multiples of
// p^e. So the table needs only an entry for each b. A sum of such quadratics is another, so a
// longer table can cover the windows at several places with one entry.

import ./carries { Columns, IntParts }
import ./divisor { Divisor }
import ./modular { Ring, max_narrow_modulus }
import ./primes { PrimePower }
import ./products
import ./rows { lanes }
import ./words { Radix, max_places }

// Both pieces of a window fit in 16 bits.
const piece_limit = 1 << 16

// A longer table than this is too slow to read.
const max_block_size = 1 << 15

// Building an entry takes about as long as reading this many.
const reads_per_build = 16

// Windows are cut out of the words, and then looked up, this many rows at a time.
const max_batch = max_places

// A batch's quadratics are added up before they're reduced, and any level's b is a piece.
claim max_batch * lanes * piece_limit * piece_limit * piece_limit <= Int.max_value()
claim max_block_size <= piece_limit

// Each quadratic is fitted to this many of its values.
const fitted_values = 3

// `Logarithms.new` lists the generator's powers. For each b, it also lists an exponent, the values
// that are fitted, and an entry.
const bytes_per_power = 4
const bytes_per_exponent = 4
const bytes_per_fitted_value = 2
const bytes_per_entry = 8
const bytes_per_b = bytes_per_exponent + fitted_values * bytes_per_fitted_value + bytes_per_entry

// The logarithm is constant + cycle * (linear * a + square * a^2). The three share a u64, so that a
// row of entries can be fetched and then taken apart together.
type Entry = u64

inline fn pack(constant: u32, linear: u16, square: u16) -> Entry {
  u64(constant) | (u64(linear) << 32) | (u64(square) << 48)
}

inline fn unpack(entry: Entry) -> (Int, Int, Int) {
  (Int(entry % (1 << 32)), Int((entry >> 32) % piece_limit), Int(entry >> 48))
}

// Each entry covers `stride` places, and is chosen by `low_digits` digits.
type Level { stride: Int, low_digits: Int, step: Divisor, size: Divisor, entries: List<Entry> }

pub type Logarithms {
  power: PrimePower,
  ring: Ring,
  high: Divisor,      // This is p^(e - h), which a is below.
  cycle: Divisor,     // The generator's powers repeat modulo p^h after this many,
  order: Divisor,     // and modulo p^e after this many.
  powers: List<u32>,  // These are its powers up to `cycle`.
  level: Level,
  best_stride: Int,  // The level is lengthened to this once it has had enough use, if there's room.
  reads_left: Int,
}

// Returns what the table and its working lists take together, just before it's finished.
pub inline fn building_bytes(power: PrimePower, low_digits: Int) -> Int {
  size = power.prime.pow(low_digits)
  cycle = size - size / power.prime
  bytes_per_power * (cycle + 1) + bytes_per_b * size
}

// This does nothing, but each caller has to prove that the lists which it's holding fit.
inline fn holding(bytes: ProofOnly<Int>, max_bytes: Size) {
  proved require bytes <= max_bytes
}

// The same, but they have to come to just what was counted for them.
inline fn holding_exactly(bytes: ProofOnly<Int>, counted: ProofOnly<Int>) {
  proved require bytes == counted
}

// Returns h, or none if this kind of table doesn't suit the power, or can't be built in these
// bytes.
pub fn low_digits_for(power: PrimePower, max_bytes: Size) -> Int? {
  require max_bytes <= 4 * power.value  // So a has room for the three values that are fitted.
  claim if result is some(found) { found >= 1 and building_bytes(power, found) <= max_bytes }

  // Each piece of a window fits in 16 bits, and the terms after the quadratic's vanish.
  claim if result is some(found) {
    max(Int(power.prime).power(found), Int(power.prime).power(power.exponent - found))
        <= piece_limit
      and 3 * found >= power.exponent + if power.prime == 3 { 2 } else { 0 }
  }

  if power.value > max_narrow_modulus { return none }

  // The series' cubic term has 9 in its denominator if p is 3.
  (prime, exponent) = (power.prime, power.exponent)
  var digits = (if prime == 3 { exponent + 2 } else { exponent }).ceil_div(3)

  // No lower power can overflow.
  prove every lower in 0..=exponent { 1 <= Int(prime).power(lower) <= power.value } by {
    power_grows_with_exponent(prime, lower, exponent)
  }

  while prime.pow(exponent - digits) > piece_limit {
    decreases exponent - digits

    digits += 1
  }

  if prime.pow(digits) > piece_limit or building_bytes(power, digits) > max_bytes { return none }
  digits
}

// `low_digits` must come from `low_digits_for`.
pub fn Logarithms.new(power: PrimePower, low_digits: Int) -> Logarithms {
  proved require low_digits >= 1
  claim 0 < result.bytes() <= building_bytes(power, low_digits)

  (prime, ring) = (power.prime, Ring(power.value))
  size = Divisor(prime.pow(low_digits))
  high = Divisor(power.value / size.value)
  cycle = Divisor(size.value / prime * (prime - 1))

  generator = find_generator(prime)
  var powers = List.filled(cycle.value + 1, u32(1)), exponents = List.filled(size.value, u32(0))
  for exponent in 0..cycle.value {
    exponents[size.remainder(powers[exponent])] = u32(exponent)
    powers[exponent + 1] = u32(ring.mul(powers[exponent], generator))
  }

  // What's left after the low digits' exponent is 1 modulo p^h, where two terms of a series do.
  high_ring = Ring(high.value)
  per_cycle = high_ring.inverse(series(powers[cycle.value], ring, size))
  var cycles = List.filled(fitted_values * size.value, u16(0)), entries = List<Entry>()
  entries.reserve(size.value)
  products.each_entry(power, fitted_values * size.value, (window, factorial) => {
    invariant entries.size == min(window, size.value)

    exponent = Int(exponents[size.remainder(Int(factorial))])
    left = ring.mul(factorial, powers[cycle.value - exponent])
    count = high.remainder(Int(series(left, ring, size) * per_cycle) + high.value - 1)
    cycles[window] = u16(count)
    if window < size.value {
      entries.push(pack(u32(exponent + cycle.value * count), 0, 0))
    }
  })

  // Each quadratic is fitted to its values where a is 0, 1 and 2.
  for b, edit entry in entries {
    (at_0, at_1, at_2) =
      (Int(cycles[b]), Int(cycles[b + size.value]), Int(cycles[b + 2 * size.value]))
    square = high.remainder((at_2 + 2 * (high.value - at_1) + at_0) * (high.value / 2 + 1))
    linear = high.remainder(at_1 + 2 * high.value - at_0 - square)
    entry |= pack(0, u16(linear), u16(square))
  }

  holding_exactly(
    proof_only(4 * powers.size + 4 * exponents.size + 2 * cycles.size + 8 * entries.size),
    proof_only(building_bytes(power, low_digits)),
  )
  var made = Logarithms {
    power,
    ring,
    high,
    cycle,
    order: Divisor(cycle.value * high.value),
    powers,
    level: Level { stride: 1, low_digits, step: Divisor(prime), size, entries },
    best_stride: 1,
    reads_left: 0,
  }

  made.best_stride = made.stride_within(Int.max_value())
  made.restart_count()
  made
}

// Returns a number whose powers are all the units, modulo every power of the prime.
pub fn find_generator(prime: Int) -> u64 {
  (ring, square_ring) = (Ring(prime), Ring(prime * prime))
  factors = primes.factor(prime - 1)
  for candidate in 2..square_ring.modulus {
    residue = ring.reduce(candidate)
    if residue != 0
        and factors.all(factor => ring.pow(residue, (prime - 1) / factor.prime) != 1)
        and square_ring.pow(candidate, prime - 1) != 1 {
      return candidate
    }
  }

  panic("the square of an odd prime has a primitive root")
}

// Returns log(1 + z) = z - z^2 / 2, divided by `size`, which must divide z.
inline fn series(number: u64, ring: Ring, size: Divisor) -> u64 {
  z = number - 1
  half_square = ring.mul(ring.mul(z, z), ring.modulus / 2)
  u64(size.quotient(Int(ring.add(z, half_square))))
}

pub fn Logarithms.bytes(self) -> Size { 4 * @powers.size + 8 * @level.entries.size }

// A stride has to divide a word. Its level has to fit beside this first one, in `max_bytes` and in
// what the plain table would take.
fn Logarithms.stride_within(self, max_bytes: Int) -> Int {
  claim result == 1
    or (result > 1
      and @bytes() + 8 * @level.size.value * @level.step.value.power(result - 1) <= max_bytes)

  digits_per_word = words.digits_per_word(@power.prime)
  room = min(max_bytes, 4 * @power.value) - @bytes()
  var best = 1, size = @level.size.value
  for stride in 2..=digits_per_word - @power.exponent + 1 {
    invariant size == @level.size.value * @level.step.value.power(stride - 2)

    size *= @level.step.value
    if size > max_block_size or 8 * size > room { break }
    if digits_per_word % stride == 0 { best = stride }
  }

  best
}

fn Logarithms.restart_count(edit self) {
  @reads_left = reads_per_build * @level.size.value * @power.prime.pow(@best_stride - 1)
}

// Counts the reads that these columns will take, and returns whether a longer level is now due.
pub inline fn Logarithms.count_reads(edit self, radix: Radix, columns: Columns) -> Bool {
  if @level.stride > 1 or @best_stride == 1 { return false }
  @reads_left -= columns.row_count() * lanes * radix.digits_per_word
  @reads_left < 0
}

// Replaces the first level with the best one that fits beside it in `max_bytes`, if any does.
pub fn Logarithms.lengthen(edit self, max_bytes: Size) {
  require @level.stride == 1
  claim @bytes() <= max(old @bytes(), max_bytes)

  stride = @stride_within(max_bytes)
  if stride == 1 {
    @restart_count()
    return
  }

  (prime, high) = (@level.step, @high)
  top_scale = prime.value.pow(stride - 1)
  size = Divisor(@level.size.value * top_scale)
  entries = List.filled_by(size.value, low => {
    // At each place, the first level's a is `offset` plus `scale` times this one's.
    var constant = 0, cycles = 0, linear = 0, square = 0, rest = low, scale = top_scale
    for _ in 0..stride {
      (own_constant, own_linear, own_square) = unpack(@level.entries[@level.size.remainder(rest)])
      offset = @level.size.quotient(rest)
      constant += own_constant
      cycles += offset * (own_linear + offset * own_square)
      linear += scale * (own_linear + 2 * offset * own_square)
      square += scale * scale * own_square
      (rest, scale) = (prime.quotient(rest), prime.quotient(scale))
    }

    pack(u32(@fold(constant, cycles)), u16(high.remainder(linear)), u16(high.remainder(square)))
  })

  holding(proof_only(@bytes() + 8 * entries.size), max_bytes)
  low_digits = @level.low_digits + stride - 1
  step = Divisor(top_scale * prime.value)
  @level = Level { stride, low_digits, step, size, entries }
}

// Returns constant + cycle * cycles, modulo the order.
inline fn Logarithms.fold(self, constant: Int, cycles: Int) -> Int {
  @order.remainder(constant + @cycle.value * @high.remainder(cycles))
}

// Returns the generator to the power above - below, by the binomial series for its whole cycles.
// Both must be less than the order.
inline fn Logarithms.antilogarithm(self, above: Int, below: Int) -> u64 {
  logarithm = @order.remainder(above + @order.value - below)
  cycles = u64(@cycle.quotient(logarithm))
  z = u64(@powers[@cycle.value]) - 1
  pairs = (cycles * cycles - cycles) / 2
  @ring.mul(
    @ring.reduce(1 + cycles * z + pairs * @ring.mul(z, z)),
    @powers[@cycle.remainder(logarithm)],
  )
}

// Adds the entry for this number's lowest window, modulo the order.
inline fn Logarithms.add(self, logarithm: Int, number: Int) -> Int {
  (constant, linear, square) = unpack(@level.entries[@level.size.remainder(number)])
  a = @high.remainder(@level.size.quotient(number))
  @fold(logarithm + constant, a * (linear + a * square))
}

// Returns the product of G at the total's windows, divided by that at the parts'.
pub fn Logarithms.read_ints(self, ints: IntParts) -> u64 {
  var above = 0, below = 0
  ints.each_quotient(
    @level.step,
    number => { above = @add(above, number) },
    number => { below = @add(below, number) },
  )

  @antilogarithm(above, below)
}

// The same, for long parts.
pub simd fn Logarithms.read_columns(self, radix: Radix, columns: Columns) -> u64 {
  size = @level.size.value
  (per_size, spread) = (1.0 / F64(size), F64(piece_limit - size))
  middle = F64(@high.value / 2 * piece_limit + size / 2)
  per_row = radix.digits_per_word / @level.stride
  width = @level.stride - 1 + @power.exponent

  // A window is cut, with b in its low 16 bits and a in the next 16. One copy is read a lane at a
  // time and the other a row at a time, which is faster than moving lanes out of a vector.
  var lows = [[u64(0); lanes]; max_batch], highs = [[u64(0); lanes]; max_batch]
  var count = 0, above = 0, logarithm = 0
  for at in 0..columns.count() {
    number = columns.number(at)
    for row_at in 0..number.size {
      radix.each_window(number, row_at, @level.stride, width, centered => {
        var cut = [u64(0); lanes]
        for k in 0..lanes {
          cut[k] =
            rows.low_bits(rows.nearest(centered[k], per_size).mul_add(spread, centered[k]), middle)
        }

        (lows[count], highs[count]) = (cut, cut)
        count += 1
      })

      is_last = row_at + 1 == number.size and (at == 0 or at + 1 == columns.count())
      if is_last or count + per_row > max_batch {
        (logarithm, count) = (@add_all(logarithm, lows[..count], highs[..count]), 0)
      }
    }

    if at == 0 { (above, logarithm) = (logarithm, 0) }
  }

  @antilogarithm(above, logarithm)
}

inline fn Logarithms.add_all(
  self,
  logarithm: Int,
  lows: [[u64; lanes]],
  highs: [[u64; lanes]],
) -> Int {
  require lows.size <= max_batch, highs.size == lows.size

  entries = @level.entries[..]
  var constants = [u64(0); lanes], cycles = [u64(0); lanes]
  for at in 0..lows.size {
    var fetched = [u64(0); lanes]
    for k in 0..lanes { fetched[k] = entries[Int(lows[at][k] % piece_limit)] }
    for k in 0..lanes {
      (constant, linear, square) = unpack(fetched[k])
      a = Int(highs[at][k] / piece_limit % piece_limit)
      constants[k] += u64(constant)
      cycles[k] += u64(a * (linear + a * square))
    }
  }

  @fold(logarithm + rows.sum_integers(constants), rows.sum_integers(cycles))
}
