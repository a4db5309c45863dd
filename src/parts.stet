// The parts of a multinomial coefficient, in the form that vector code reads fastest.

import big { Nat }
import ./legendre
import ./limbs { ones_in }
import ./meaning { is_short, multinomial, product_of_factorials, times_dividing }
import ./rows { Row, lanes }

// A long part is cut into *chunks* of this many bits, with the lowest first. Eighty products of a
// chunk and a word can then be added up exactly.
pub const chunk_bits = 44
pub const row_bits = lanes * chunk_bits

// A coefficient is *short* if its parts, leaving out one largest, add up to at most this.
const max_beside_largest = 1000

// A part is *small* if it fits in one chunk together with the small ones before it, and any other
// is *long*. Parts that are zero are left out.
pub type Parts {
  chunks: List<Row>,  // Each long part fills whole rows, and the longest is first.
  ends: List<Size>,   // The rows of each long part end here.
  pub readonly small: List<Int>,
  pub readonly small_total: Int,
  pub readonly total_bits: Size,
  pub readonly binary_carries: Size,
  pub readonly has_short_coefficient: Bool,
  pub readonly beside_largest: Int,  // If it's short, the parts but one largest add up to this.
  given: ProofOnly<Given>,
}
  claim every part in @small { part >= 0 }
  claim @small_total == @small.sum()
  claim every value in @given.values { value >= 0 }
  claim @given.values.sum() < 1 << @total_bits
  claim @binary_carries == times_dividing(multinomial(@given.values), 2)
  claim if @ends.size == 0 { multinomial(@small) == multinomial(@given.values) }
  claim @has_short_coefficient == is_short(@given.values)

// The numbers that the parts were made from, for claims.
spec data Given { values: List<Int> }

pub spec fn Parts.values(self) -> [Int] { @given.values }

pub spec fn Parts.coefficient(self) -> Int { multinomial(@values()) }

// Each number is given by its limbs.
pub fn Parts.new(numbers: [[u64]]) -> Parts {
  spec values = numbers.map(number => big.limbs_value(number))

  claim result.values() == values
  claim if values.sum() < 1 << chunk_bits and numbers.all(number => number.last() != some(0)) {
    result.long_count() == 0
  }

  var small = List<Int>(), small_total = 0, long = List<[u64]>(), ones = 0, tally = Tally {}
  for at, number in numbers {
    invariant small_total == small.sum() and every part in small { part >= 0 }
    invariant if long.size > 0 and numbers.all(each => each.last() != some(0)) {
      values[..at].sum() >= 1 << chunk_bits
    }

    invariant tally.is_of(values[..at])
    invariant ones == values[..at].sum(value => ones_in(value))
    invariant small_total + long.sum(part => big.limbs_value(part)) == values[..at].sum()
    invariant if long.size == 0 {
      product_of_factorials(small) == product_of_factorials(values[..at])
    }

    prove values[..at + 1][..at] == values[..at] and values[at] == big.limbs_value(number)
    if number.is_empty() { continue }
    ones += limbs.count_ones(number)
    if number.size == 1 and number[0] < (1 << chunk_bits) - small_total {
      small.push(Int(number[0]))
      small_total += Int(number[0])
      tally.add(Int(number[0]))
    } else {
      proof limbs.two_limbs_are_large(number)
      long.push(number)
      tally.add(limbs.at_most(number, past_limit))
    }
  }

  long.sort_with((a, b) => limbs.bit_length(a) > limbs.bit_length(b))
  var total = List.filled((long.first()?.size else 0) + 1, u64(0))
  total[0] = u64(small_total)
  proof limbs.only_lowest_limb(total)
  for at, number in long {
    invariant big.limbs_value(total) == small_total + long[..at].sum(part => big.limbs_value(part))

    limbs.add(edit total, number)
  }

  prove big.limbs_value(total) == values.sum()
  proof legendre.counts_twos(values)

  (chunks, ends) = cut_into_chunks(long)
  Parts {
    chunks,
    ends,
    small,
    small_total,
    total_bits: limbs.bit_length(total),
    binary_carries: ones - limbs.count_ones(total),  // Each carry turns two ones into one.
    has_short_coefficient: tally.others <= max_beside_largest,
    beside_largest: tally.others,
    given: proof_only(Given { values }),
  }
}

// The largest of some parts, and the sum of the others. Each is only right up to `past_limit`.
type Tally { largest: Size = 0, others: Int = 0 }

const past_limit = max_beside_largest + 1

spec fn Tally.is_of(self, values: [Int]) -> Bool {
  min(@largest, past_limit) == min(meaning.largest(values), past_limit)
    and 0 <= min(@others, past_limit) == min(values.sum() - meaning.largest(values), past_limit)
}

inline fn Tally.add(edit self, part: Size) {
  @others += min(part, @largest)
  @largest = max(part, @largest)
}

spec fn start_of(ends: [Size], at: Int) -> Int {
  if 1 <= at <= ends.size { ends[at - 1] } else { 0 }
}

// These rows hold the number's chunks exactly, and it has no bits above them.
spec fn is_cut(number: [u64], chunks: [Row], start: Int, end: Int) -> Bool {
  0 <= start <= end <= chunks.size
    and big.limbs_value(number) < 1 << ((end - start) * row_bits)
    and every at in start..end { is_row_of(number, at - start, chunks[at]) }
}

spec fn is_row_of(number: [u64], row_at: Int, row: Row) -> Bool {
  opaque

  row_at >= 0 and every k in 0..lanes {
    row[k] == F64(
      big.limbs_value(number) / (1 << ((row_at * lanes + k) * chunk_bits)) % (1 << chunk_bits)
    )
  }
}

fn cut_into_chunks(numbers: [[u64]]) -> (List<Row>, List<Size>) {
  claim result.1.size == numbers.size
  claim every at, number in numbers {
    is_cut(number, result.0, start_of(result.1, at), result.1[at])
  }

  var chunks = List<Row>(), ends = List<Size>()
  chunks.reserve(numbers.sum(number => limbs.bit_length(number).ceil_div(row_bits)))
  ends.reserve(numbers.size)
  for at, number in numbers {
    // Each number's rows follow those of the one before.
    invariant ends.size == at and start_of(ends, at) == chunks.size

    spec before = chunks
    bits = limbs.bit_length(number)
    for row_at in 0..bits.ceil_div(row_bits) {
      invariant chunks.size == before.size + row_at and identical(chunks[..before.size], before)
      invariant every done in before.size..chunks.size {
        is_row_of(number, done - before.size, chunks[done])
      }

      chunks.push(row_of(number, row_at))
    }

    ends.push(chunks.size)
  }

  (chunks, ends)
}

inline fn row_of(number: [u64], row_at: Size) -> Row {
  claim is_row_of(number, row_at, result)

  var row = rows.zeros
  for k in 0..lanes {
    bits = limbs.bits_at(number, (row_at * lanes + k) * chunk_bits)
    row[k] = F64(Int(bits % (1 << chunk_bits)))
  }

  row
}

pub inline fn Parts.count(self) -> Int { @ends.size + @small.size }

// Returns how many rows of chunks they'd fill, with a row for each small one.
pub inline fn Parts.row_count(self) -> Int { @chunks.size + @small.size }

pub inline fn Parts.long_count(self) -> Size { @ends.size }

pub inline fn Parts.long(self, at: Size) -> [Row] {
  @chunks[(if at == 0 { 0 } else { @ends[at - 1] })..@ends[at]]
}

// Returns the 64 bits of a long part from this place up.
pub inline fn bits_at(part: [Row], place: Size) -> u64 {
  (at, shift) = (place / chunk_bits, place % chunk_bits)
  above = chunk(part, at + 1) | (chunk(part, at + 2) <<% chunk_bits)
  (chunk(part, at) >> shift) | (above <<% (chunk_bits - shift))
}

// The same, but only a chunk's worth of the bits are right.
pub inline fn few_bits_at(part: [Row], place: Size) -> u64 {
  (at, shift) = (place / chunk_bits, place % chunk_bits)
  (chunk(part, at) >> shift) | (chunk(part, at + 1) <<% (chunk_bits - shift))
}

inline fn chunk(part: [Row], at: Int) -> u64 {
  row = part.get(at / lanes) else return 0
  rows.low_bits(row[at % lanes], 0.0) % (1 << chunk_bits)
}

pub inline fn bit_length(part: [Row]) -> Size {
  var top = part.size * lanes - 1
  while top > 0 and chunk(part, top) == 0 { top -= 1 }
  top * chunk_bits + chunk(part, top).bit_width()
}

// The top limbs may be zero.
pub fn limbs_of(part: [Row]) -> List<u64> {
  List.filled_by((part.size * row_bits).ceil_div(64), at => bits_at(part, 64 * at))
}

// Returns all the parts, with the longest first if any is long.
pub fn Parts.numbers(self) -> List<Nat> {
  List.filled_by(@ends.size, at => Nat.from_limbs(limbs_of(@long(at))))
    + @small.map(part => Nat.from_u64(u64(part)))
}
