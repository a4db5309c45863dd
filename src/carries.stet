// Adds up the parts of a multinomial coefficient in the base of a prime, and counts the carries. By
// Kummer's theorem, that's how many times the prime divides the coefficient.
//
// Most questions are settled by the parts' lowest words, so those are tried first, and then more
// and more rows of words.

import ./divisor { Divisor }
import ./legendre { in_factorial }
import ./meaning { is_prime, times_dividing }
import ./parts as chunked { Parts, chunk_bits }
import ./primes { Exponent, Prime }
import ./rows { Row, lanes, whole }
import ./words { Radix, WordSum, max_word_base }

// This many words can be added before their sum has to be settled.
const max_unsettled = 16
claim (1 + max_unsettled) * max_word_base < rows.exact_limit

// An addition that hasn't gone far enough starts again with this many times the rows.
const growth = 16

// The total and then the parts, in words. The high words that the total shares with the longest
// part may be left out, since they cancel in the coefficient.
pub type Columns { words: List<Row> = [], ends: List<Size> = [] }

// Returns a total that has no parts, from its chunks.
pub fn Columns.of_total(radix: Radix, chunks: [Row]) -> Columns {
  var total = List.filled(chunked.bit_length(chunks).ceil_div(radix.row_bits), rows.zeros)
  radix.convert(chunks, edit total)
  Columns { ends: [total.size], words: total }
}

pub inline fn Columns.count(self) -> Size { @ends.size }

pub inline fn Columns.row_count(self) -> Size { @ends.last() else 0 }

pub inline fn Columns.number(self, at: Size) -> [Row] {
  @words[(if at == 0 { 0 } else { @ends[at - 1] })..@ends[at]]
}

// The total and the parts as Ints, which a table reads more quickly than columns. The others are
// the small parts, and the first is any stand-in for a long one.
pub type IntParts { first: Int, others: [Int], total: Int }

// Returns a total that has no parts.
pub fn IntParts.of_total(total: Int) -> IntParts { IntParts { first: 0, others: [], total } }

// Divides each number by `step` again and again, and visits all the quotients, beginning with the
// number itself. It leaves out zeros, and those that the total shares with the first part.
pub inline fn IntParts.each_quotient(self, step: Divisor, of_total: fn(Int), of_part: fn(Int)) {
  var total = @total, first = @first
  while total != first {
    of_total(total)
    of_part(first)
    (total, first) = (step.quotient(total), step.quotient(first))
  }

  for part in @others {
    var rest = part
    while rest > 0 {
      of_part(rest)
      rest = step.quotient(rest)
    }
  }
}

// Says what a table is read from, in place of the long parts.
pub type LongParts =
  | unread         // There are none, or the unit needs no table.
  | stand_in(Int)  // There's one, and the carries and the unit are the same with this number.
  | in_columns

// Counts carries for one prime, and keeps its memory from one coefficient to the next. Its
// `low_word`, `long_parts` and `columns` may only be read if its count is complete.
pub type Addition {
  pub readonly prime: Prime,
  width: Exponent,  // This is how many digits the caller will read from each place up.
  made_radix: Box<Radix>? = none,
  pub readonly carries: Size = 0,
  pub readonly low_word: Int? = none,  // This is the total's lowest, if it was added in words.
  pub readonly long_parts: LongParts = :unread,
  pub readonly columns: Columns = Columns {},
  total_rows: Size = 0,  // The total took this many rows of the columns.
  enough: ProofOnly<Int> = proof_only(0),
}

// The latest count didn't stop early.
pub spec fn Addition.is_complete(self) -> Bool { @carries < @enough }

pub inline fn Addition.new(prime: Prime, width: Exponent) -> Addition {
  claim result.prime == prime

  Addition { prime, width }
}

// The other counts need floats, and are only tested.
pub spec fn is_proved_case(parts: Parts, prime: Int) -> Bool {
  prime == 2 or (is_prime(prime) and parts.long_count() == 0)
}

// Returns how many carries there are, or if there are at least `enough`, any count from that up.
pub inline fn Addition.count_carries(edit self, parts: Parts, enough: Int) -> Size {
  claim result == @carries and @prime == old @prime and @is_complete() == (result < enough)
  claim if is_proved_case(parts, @prime) and enough > 0 {
    result == times_dividing(parts.coefficient(), @prime)
  }

  (@low_word, @long_parts) = (none, :unread)
  if @prime == 2 {
    @carries = parts.binary_carries
  } else if parts.count() < 2 or enough <= 0 {
    proof if parts.count() < 2 { legendre.one_part_gives_one(parts.small) }
    @carries = 0
  } else if parts.long_count() == 0 {
    @carries = count_small(parts, @prime)
  } else if @prime > max_word_base {
    // No columns are written. Any table that could be allowed for so large a prime comes with a
    // stand-in, from `unit.plan_table`.
    (@carries, @long_parts) = (count_by_limbs(parts, u64(@prime), enough), :in_columns)
  } else {
    @count_long(parts, enough)
  }

  @enough = proof_only(enough)
  @carries
}

pub fn Addition.use_stand_in(edit self, stand_in: Int) { @long_parts = :stand_in(stand_in) }

pub fn Addition.swap_columns(edit self, edit other: Addition) {
  swap(edit @columns, edit other.columns)
}

// Writes the columns as they were when these parts' carries were counted.
pub simd fn Addition.rewrite_columns(edit self, parts: Parts) {
  _ = @columns.add(radix_of(@prime, @made_radix), parts, @total_rows)
}

// Returns the parts as Ints, or none if they have to be read from the columns.
pub inline fn Addition.int_parts(self, parts: Parts) -> IntParts? {
  first = match @long_parts {
    :unread => 0  // A part of 0 changes no coefficient.
    :stand_in(number) => number
    :in_columns => return none
  }

  IntParts { first, others: parts.small, total: first + parts.small_total }
}

// Returns how many windows its columns have, or 0 if they aren't read.
pub inline fn Addition.window_count(self) -> Int {
  if @long_parts is :in_columns {
    @columns.row_count() * lanes * @radix().digits_per_word
  } else {
    0
  }
}

// Returns the radix that the columns are in.
pub inline fn Addition.radix(self) -> read Radix { radix_of(@prime, @made_radix) }

inline fn radix_of(prime: Prime, made: Box<Radix>?) -> read Radix {
  if made is some(radix) { return radix.value }
  words.common_radix(prime) else panic("a radix is made before long parts are added")
}

// This is Legendre's formula.
inline fn count_small(parts: Parts, prime: Prime) -> Size {
  claim if is_prime(prime) and parts.long_count() == 0 {
    result == times_dividing(parts.coefficient(), prime)
  }

  proof if is_prime(prime) { legendre.counts_multinomial(parts.small, prime) }
  times_in_factorial(parts.small_total, prime)
    - parts.small.sum(part => times_in_factorial(part, prime))
}

pub fn times_in_factorial(number: Int, prime: Prime) -> Int {
  claim result == in_factorial(number, prime)

  var times = 0, rest = number
  while rest >= prime {
    // The terms that are left are those for `rest`.
    invariant times + in_factorial(rest, prime) == in_factorial(number, prime)
    decreases rest

    rest /= prime
    times += rest
  }

  times
}

// A digit of this prime doesn't fit in a word, so the parts are divided by it a limb at a time.
fn count_by_limbs(parts: Parts, prime: u64, enough: Int) -> Size {
  var unread = parts.numbers().map(number => number.limbs), carry: u64 = 0, carries = 0
  while carries < enough and (unread.size > 1 or (unread.size == 1 and carry > 0)) {
    var sum = i128(carry)
    for edit limbs in unread {
      var digit: u64 = 0
      for edit limb in reverse limbs { (limb, digit) = digit.div_wide(limb, prime) }
      if limbs.last() == some(0) { _ = limbs.pop() }
      sum += digit
    }

    carry = u64(sum / prime)
    carries += Int(carry)
    unread.retain(limbs => not limbs.is_empty())
  }

  // If every part has run out, the last carry is too small to cause another.
  carries
}

// Tries the lowest words, if they may be enough.
simd fn Addition.count_long(edit self, parts: Parts, enough: Int) {
  if words.common_radix(@prime) is none and @made_radix is none {
    @made_radix = Box.of(Radix(@prime))
  }

  radix = radix_of(@prime, @made_radix)
  @long_parts = :in_columns

  // Each part after the first usually carries at about half of the places.
  if parts.long_count() == 1 or enough <= (parts.count() - 1) * radix.digits_per_word {
    first = radix.low_word(parts.long(0))
    var sum = WordSum(first)
    for at in 1..parts.long_count() { sum.add(radix, radix.low_word(parts.long(at))) }
    for part in parts.small { sum.add(radix, radix.reduce(F64(part))) }
    @carries = sum.count_carries()
    if @carries >= enough { return }

    if parts.long_count() == 1 and radix.keeps_top(first, F64(parts.small_total), @width - 1) {
      (@long_parts, @low_word) = (:stand_in(whole(first)), whole(sum.total))
      return
    }

    // Parts that don't carry at all in many places were probably chosen not to.
    least_rows = if @carries == 0 and radix.digits_per_word >= 8 { growth } else { 1 }
    @count_by_rows(parts, enough, least_rows)
  } else {
    @count_by_rows(parts, enough, 1)
  }
}

simd fn Addition.count_by_rows(edit self, parts: Parts, enough: Int, least_rows: Size) {
  radix = radix_of(@prime, @made_radix)
  likely_rows = enough / (3 * (parts.count() - 1) * radix.digits_per_word) + 1

  // The other parts and their carries usually end within these rows.
  other_bits = if parts.long_count() > 1 {
    parts.long(1).size * chunked.row_bits
  } else {
    chunk_bits
  }

  all_rows = parts.total_bits.ceil_div(radix.row_bits)
  var row_count = min(max(likely_rows, least_rows), other_bits / radix.row_bits + 2)
  loop {
    decreases all_rows - row_count

    if 3 * row_count >= 2 * all_rows { row_count = all_rows }
    (carries, is_top_unchanged) = @columns.add(radix, parts, row_count)
    (@carries, @low_word, @total_rows) = (carries, whole(@columns.words[0][0]), row_count)
    if carries >= enough or row_count == all_rows { return }
    if is_top_unchanged and other_bits <= row_count * radix.row_bits { return }
    row_count *= growth
  }
}

// Adds the lowest rows of the parts. Returns the carries, and whether the top word of the total is
// just that of the longest part.
inline fn Columns.add(edit self, radix: Radix, parts: Parts, row_count: Size) -> (Size, Bool) {
  @ends.clear()
  @ends.reserve(parts.count() + 1)
  var end = row_count
  @ends.push(end)
  for at in 0..parts.count() {
    chunk_rows = if at < parts.long_count() { parts.long(at).size } else { 0 }
    end += min(row_count, max(1, (chunk_rows * chunked.row_bits).ceil_div(radix.row_bits)))
    @ends.push(end)
  }

  @words.grow_to(end, rows.zeros)
  @words[..row_count].fill(rows.zeros)
  var carry_out = 0.0
  for at in 0..parts.count() {
    (start, size) = (@ends[at], @ends[at + 1] - @ends[at])
    if at < parts.long_count() {
      radix.convert(parts.long(at), edit @words[start..start + size])
    } else {
      @words[start] = radix.small_words(F64(parts.small[at - parts.long_count()]))
    }

    add_rows(edit @words[..row_count], @words[row_count..][start - row_count..][..size])
    if at % max_unsettled == max_unsettled - 1 or at == parts.count() - 1 {
      carry_out += radix.settle(edit @words[..row_count])
    }
  }

  // Each carry turns `prime` units in one place into a single unit in the next.
  lost = radix.digit_sum(@words[row_count..end])
    - radix.digit_sum(@words[..row_count])
    - whole(carry_out)
  (carries, left_over) = u64(lost >> 64).div_wide(u64.wrap(lost), u64(radix.prime - 1))
  if left_over != 0 { panic("the sums of words and of digits are exact") }
  longest_top = if @ends[1] == 2 * row_count { @words[2 * row_count - 1][lanes - 1] } else { 0.0 }
  (Size(carries), carry_out == 0.0 and @words[row_count - 1][lanes - 1] == longest_top)
}

inline fn add_rows(edit total: [Row], part: [Row]) {
  require part.size <= total.size

  for at, row in part {
    for k in 0..lanes { total[at][k] += row[k] }
  }
}
