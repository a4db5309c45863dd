// Writes long numbers in the base of an odd prime.
//
// Digits are packed into *words*, as many as fit in 48 bits, and words into rows, with the lowest
// first. If `middle` is taken from a word, its digits run from -(p - 1) / 2 to (p - 1) / 2.
// Dropping low digits is then rounding to the nearest, which a fused multiply-add does by itself.

import ./parts { chunk_bits }
import ./primes { Prime }
import ./rows { Row, lanes, nearest, rounder, shifted_up, whole }

pub const max_word_base = 1 << 48

// A word has at most 30 digits, which is in base 3.
const place_rows = 4
pub const max_places = place_rows * lanes
pub type Place = Int where 0 <= it <= 30

// The products of this many rows of chunks can be added up before they're reduced.
const group_rows = 10

// A sum of such products is split into a multiple of 2^47 and a rest, which are each exact.
const split_unit = 1 << 47
const splitter = rounder * F64(split_unit)

// At worst, each of a group's products has the largest chunk and half of the largest base.
const group_products = group_rows * lanes
claim group_products * (1 << chunk_bits) * (max_word_base / 2) < rows.rounding_limit * split_unit
claim group_products * (split_unit / 2) + max_word_base < rows.exact_limit

// Its quotient is carried to the next word, which then has to be divided in its turn.
claim group_products * (1 << chunk_bits) / 2 + 2 * max_word_base < rows.rounding_limit

// `low_word` reduces a word and a rest from each lane, and weights are multiplied by each other.
claim (lanes + 2) * max_word_base < rows.dividend_limit
claim max(max_word_base, 1 << chunk_bits) < rows.quotient_limit

// `digit_sum` adds this many rows in floats. A digit can be as large as a word, but if a word has
// several, they add up to less than `small_digits`.
const large_digit_rows = 4
const small_digit_rows = 1 << 20
const small_digits = 1 << 25
claim large_digit_rows * lanes * (max_word_base / 2) < rows.exact_limit
claim small_digit_rows * lanes * small_digits < rows.exact_limit
claim max_word_base <= (small_digits / 2) * (small_digits / 2)  // Two digits are the worst case.

// These primes' radixes are constants, and each has a matrix that converts a group of rows.
const common_primes = [3, 5, 7, 11, 13]
const max_common_prime = common_primes[common_primes.size - 1]
const common_radixes: List<Radix> = common_primes.map(prime => Radix(prime))
const matrices: List<Row> = common_radixes.flat_map(radix => radix.make_matrix())

// Looking up a prime's position is quicker than searching for it. Only odd primes are looked up.
const common_positions: List<Int> =
  List.filled_by(max_common_prime + 1, number => common_primes.find(number) else 0)

// A chunk is smaller than these primes' words, so a row of chunks adds nothing to higher rows of
// words.
const matrix_rows = lanes * group_rows * (group_rows + 1) / 2
const are_words_wider = common_radixes.all(radix => radix.word_base > 1 << chunk_bits)
claim are_words_wider

pub data Radix {
  prime: Prime,
  common_at: Int?,  // This is its position among the common primes.
  digits_per_word: Place,
  word_base: Int,  // This is the prime to the power `digits_per_word`.
  base: F64,       // So is this.
  reciprocal: F64,
  middle: F64,  // This is the word whose digits are all (p - 1) / 2.
  row_bits: Int,  // A row of words can hold any number of this many bits.
  places: [F64; max_places],  // These are 1, p, p^2 and so on, up to the base.
  place_reciprocals: [F64; max_places + 1],  // These are 1 over each, and then zeros.
  weights: [Row; group_rows + 1],  // What each chunk is worth, modulo the base.
} where digits_per_word >= 1 and 3 <= word_base <= max_word_base and row_bits >= 1

pub fn digits_per_word(prime: Prime) -> Int {
  claim result >= 1 and Int(prime).power(result + 1) > max_word_base
  claim result == 1 or Int(prime).power(result) <= max_word_base

  var digits = 1, power: Int = prime
  while power.checked_mul(prime) is some(larger) and larger <= max_word_base {
    invariant digits >= 1 and power == Int(prime).power(digits)
    decreases max_word_base - power

    (digits, power) = (digits + 1, larger)
  }

  digits
}

pub simd fn Radix.new(prime: Prime) -> Radix {
  require prime % 2 == 1, prime <= max_word_base
  claim result.prime == prime and result.word_base == Int(prime).power(result.digits_per_word)

  // Two words hold a chunk, and a row of words holds `row_bits` bits.
  claim result.word_base * result.word_base > 1 << chunk_bits
  claim 1 << (result.row_bits / lanes) <= result.word_base and result.row_bits % lanes == 0

  digits = digits_per_word(prime)
  word_base = prime.pow(digits)
  var places = [0.0; max_places], place_reciprocals = [0.0; max_places + 1], power = 1.0
  for place in 0..=digits {
    (places[place], place_reciprocals[place]) = (power, 1.0 / power)
    power *= F64(prime)
  }

  (base, reciprocal) = (F64(word_base), 1.0 / F64(word_base))
  var weights = [rows.zeros; group_rows + 1], weight = 1.0
  for k in 0..lanes {
    weights[0][k] = weight
    weight = rows.mul_mod(weight, F64(1 << chunk_bits), base, reciprocal)
  }

  for at in 1..=group_rows {
    for k in 0..lanes {
      weights[at][k] = rows.mul_mod(weights[at - 1][k], weight, base, reciprocal)
    }
  }

  Radix {
    prime,
    common_at: common_primes.find(prime),
    digits_per_word: digits,
    word_base,
    base,
    reciprocal,
    middle: F64(word_base / 2),
    row_bits: lanes * (u64(word_base).bit_width() - 1),
    places,
    place_reciprocals,
    weights,
  }
}

// Returns the prime's radix, if that's a constant.
pub inline fn common_radix(prime: Prime) -> read Radix? {
  if prime > max_common_prime { return none }
  common_radixes[common_positions[prime]]
}

// For each row of words in turn, this lists what each chunk is worth there, beginning with the
// first row of chunks that reaches it. The words are centered on zero.
fn Radix.make_matrix(self) -> List<Row> {
  var worths = List<[Row; group_rows]>(), worth = [rows.zeros; group_rows]
  worth[0][0] = 1.0
  for _ in 0..group_rows * lanes {
    worths.push(worth)
    var carry = i128(@word_base / 2)
    for edit row in worth {
      for edit word in row {
        sum = (i128(whole(word)) << chunk_bits) + carry
        word = F64(Int(sum.floor_mod(@word_base)) - @word_base / 2)
        carry = sum.floor_div(@word_base) + @word_base / 2
      }
    }
  }

  List.filled_by(group_rows, at => worths[at * lanes..].map(chunk => chunk[at])).flatten()
}

// Returns the lowest word of a number, from its chunks.
pub inline fn Radix.low_word(self, chunks: [Row]) -> F64 {
  var word = 0.0, end = chunks.size
  while end > group_rows {
    start = (end - 1) / group_rows * group_rows
    word = @reduce(word + @weigh(chunks[start..end]))
    word = rows.mul_mod(word, @weights[group_rows][0], @base, @reciprocal)
    end = start
  }

  @reduce(word + @weigh(chunks[..end]))
}

// Returns x modulo the base.
pub inline fn Radix.reduce(self, x: F64) -> F64 {
  nearest(x - @middle, @reciprocal).mul_add(-@base, x)
}

// Returns a number below 2^51 in size that has the same lowest word as these chunks.
inline fn Radix.weigh(self, chunks: [Row]) -> F64 {
  require chunks.size <= group_rows

  var high = [splitter; lanes], low = rows.zeros
  for at, row in chunks {
    for k in 0..lanes {
      add_product(edit high[k], edit low[k], row[k], @weights[at][k])
    }
  }

  for k in 0..lanes { low[k] = @divide(high[k] - splitter, low[k]).1 }
  rows.sum(low)
}

inline fn add_product(edit high: F64, edit low: F64, x: F64, y: F64) {
  rounded = x.mul_add(y, high)
  low += x.mul_add(y, high - rounded)
  high = rounded
}

// Divides high + low by the base, and returns about the nearest quotient, and what that leaves.
inline fn Radix.divide(self, high: F64, low: F64) -> (F64, F64) {
  quotient = nearest(high + low, @reciprocal)
  (quotient, quotient.mul_add(-@base, high) + low)
}

// Returns whether adding to a word leaves its top digits alone, and doesn't carry out of it.
pub inline fn Radix.keeps_top(self, word: F64, added: F64, top_digits: Size) -> Bool {
  if top_digits >= @digits_per_word { return false }
  reciprocal = @place_reciprocals[@digits_per_word - top_digits]
  nearest(word + added - @middle, reciprocal) == nearest(word - @middle, reciprocal)
}

// Returns the words of a number that fits in a chunk, which are at most two.
pub inline fn Radix.small_words(self, number: F64) -> Row {
  var row = rows.zeros
  (row[0], row[1]) = (@reduce(number), nearest(number - @middle, @reciprocal))
  row
}

// Fills `words` with the lowest words of a number, from its chunks.
pub simd fn Radix.convert(self, chunks: [Row], edit words: [Row]) {
  if @common_at is some(at) and words.size <= chunks.size <= group_rows {
    @convert_by_matrix(matrices[at * matrix_rows..][..matrix_rows], chunks, edit words)
  } else {
    @convert_by_pieces(chunks, edit words)
  }

  _ = @settle(edit words)
}

// Adds up what each chunk is worth. The words are left below 2^53 in size.
inline fn Radix.convert_by_matrix(self, matrix: [Row], chunks: [Row], edit words: [Row]) {
  require words.size <= chunks.size <= group_rows, matrix.size == matrix_rows

  var below = rows.zeros, start = 0
  for at, edit word_row in words {
    reaching = chunks[at..]
    worths = matrix[start..][..reaching.size * lanes]
    start += (group_rows - at) * lanes

    // With four sums, no product has to wait for the one before.
    var high = [[splitter; lanes]; 4], low = [rows.zeros; 4]
    for row_at, row in reaching {
      block = worths[row_at * lanes..][..lanes]
      for lane in 0..lanes {
        for k in 0..lanes {
          add_product(edit high[lane % 4][k], edit low[lane % 4][k], row[lane], block[lane][k])
        }
      }
    }

    var excess = rows.zeros, left = rows.zeros
    for k in 0..lanes {
      (excess[k], left[k]) = @divide(
        (high[0][k] - 2.0 * splitter + high[1][k]) + (high[2][k] - 2.0 * splitter + high[3][k]),
        (low[0][k] + low[1][k]) + (low[2][k] + low[3][k]),
      )
    }

    incoming = shifted_up(excess, below)
    for k in 0..lanes { word_row[k] = left[k] + incoming[k] }
    below = excess
  }
}

// This is Horner's rule, with all the words multiplied at once. The number is fed in from the top,
// a *piece* at a time, and each piece fills one more word.
simd fn Radix.convert_by_pieces(self, chunks: [Row], edit words: [Row]) {
  var horner = Horner(self, chunks), held = [rows.zeros; held_rows]
  horner.grow<1>(edit held, words.size)
  horner.grow<2>(edit held, words.size)
  horner.grow<3>(edit held, words.size)
  horner.grow<4>(edit held, words.size)
  horner.grow<5>(edit held, words.size)
  horner.grow<6>(edit held, words.size)

  words.fill(rows.zeros)
  for at in 0..held_rows {
    if at < words.size { words[at] = held[at] }
  }

  var filled = held_rows * lanes
  while horner.place > 0 {
    decreases horner.place

    var below = [horner.next_piece(); lanes]
    for edit row in words[..min(filled / lanes + 1, words.size)] {
      horner.step(edit row, edit below)
    }

    filled += 1
  }
}

// While there are no more rows than this, they stay in registers.
const held_rows = 6

// The pieces below `place` haven't been fed in yet.
type Horner {
  chunks: [Row],
  piece_bits: Int,
  place: Size,
  scale: F64,
  scale_per_base: F64,
  minus_inverse: F64,
} where 1 <= piece_bits <= chunk_bits

// A piece is under half of the base, so the words stay about as small as the base.
inline fn Horner.new(radix: Radix, chunks: [Row]) -> Horner {
  piece_bits = min(radix.row_bits / lanes - 1, chunk_bits)
  place = parts.bit_length(chunks).round_up(piece_bits)
  scale = F64(1 << piece_bits)
  Horner {
    chunks,
    piece_bits,
    place,
    scale,
    scale_per_base: scale * radix.reciprocal,
    minus_inverse: -radix.base / scale,
  }
}

// Feeds in pieces until this many rows are full, or until the end if no more rows are wanted.
inline fn Horner.grow<count>(edit self, edit held: [Row; held_rows], wanted_rows: Size) {
  end = if count < wanted_rows { max(0, @place - lanes * @piece_bits) } else { 0 }
  while @place > end {
    decreases @place

    var below = [@next_piece(); lanes]
    for at in 0..count { @step(edit held[at], edit below) }
  }
}

inline fn Horner.next_piece(edit self) -> F64 {
  @place -= @piece_bits
  F64(Int(parts.few_bits_at(@chunks, @place) & ((1 << @piece_bits) - 1)))
}

// Multiplies a row by the scale. Each word hands its excess to the next, and no further.
inline fn Horner.step(self, edit row: Row, edit below: Row) {
  var excess = rows.zeros
  for k in 0..lanes { excess[k] = nearest(row[k], @scale_per_base) }
  incoming = shifted_up(excess, below)
  for k in 0..lanes {
    row[k] = excess[k].mul_add(@minus_inverse, row[k]).mul_add(@scale, incoming[k])
  }

  below = excess
}

// Carries between words until each is from 0 up to the base, and returns the carry out of the top.
pub inline fn Radix.settle(self, edit words: [Row]) -> F64 {
  var below = rows.zeros, strays = rows.zeros
  for edit row in words {
    var carries = rows.zeros
    for k in 0..lanes { carries[k] = nearest(row[k] - @middle, @reciprocal) }
    incoming = shifted_up(carries, below)
    for k in 0..lanes {
      row[k] = carries[k].mul_add(-@base, row[k]) + incoming[k]
      strays[k] = if (row[k] - @middle).abs() > @middle { 1.0 } else { strays[k] }
    }

    below = carries
  }

  // One round is enough, unless a carry has to run through a word.
  if rows.sum(strays) == 0.0 { below[lanes - 1] } else { below[lanes - 1] + @ripple(edit words) }
}

fn Radix.ripple(self, edit words: [Row]) -> F64 {
  var carry = 0
  for edit row in words {
    for edit word in row {
      sum = whole(word) + carry
      (word, carry) = (F64(sum.floor_mod(@word_base)), sum.floor_div(@word_base))
    }
  }

  F64(carry)
}

// Returns the sum of all the digits.
pub inline fn Radix.digit_sum(self, words: [Row]) -> i128 {
  batch_rows = if @digits_per_word == 1 { large_digit_rows } else { small_digit_rows }
  var total = i128(0)
  for batch in words.chunks(batch_rows) {
    var sums = rows.zeros
    for row in batch {
      var centered = rows.zeros, quotients = [[rounder; lanes]; 4]
      for k in 0..lanes { centered[k] = row[k] - @middle }
      for place in 0..@digits_per_word - 1 by 4 {
        for offset in 0..4 {
          reciprocal = @place_reciprocals[1 + place + offset]
          for k in 0..lanes {
            quotients[offset][k] = centered[k].mul_add(reciprocal, quotients[offset][k])
          }
        }
      }

      // By Legendre's formula, the digits add up to the word less p - 1 times all its quotients.
      for k in 0..lanes {
        all = (quotients[0][k] - 2.0 * rounder + quotients[1][k])
          + (quotients[2][k] - 2.0 * rounder + quotients[3][k])
        sums[k] += all.mul_add(F64(1 - @prime), centered[k])
      }
    }

    total += whole(rows.sum(sums))
  }

  total + i128(words.size * lanes * @digits_per_word) * (@prime / 2)
}

// A number has a *window* at each place: the `width` digits from that place up, read as a number.
// This visits the windows at every `stride`th place of the words in one row, and centers them by
// taking p^width / 2 from each.
pub inline fn Radix.each_window(
  self,
  words: [Row],
  at: Size,
  stride: Place,
  width: Place,
  visit: fn(Row),
) {
  require stride >= 1, 1 <= width <= @digits_per_word

  (row, above) = (words[at], words.get(at + 1) else rows.zeros)
  var own = rows.zeros, next = rows.shifted_down(row, above), windows = rows.zeros
  for k in 0..lanes { (own[k], next[k]) = (row[k] - @middle, next[k] - @middle) }

  var place = 0
  window_base = @places[width]
  while place + width <= @digits_per_word {
    decreases @digits_per_word - place

    (start, end) = (@place_reciprocals[place], @place_reciprocals[place + width])
    for k in 0..lanes {
      windows[k] = nearest(own[k], end).mul_add(-window_base, nearest(own[k], start))
    }

    visit(windows)
    place += stride
  }

  // These windows take the low digits of the next word.
  while place < @digits_per_word {
    decreases @digits_per_word - place

    taken = place + width - @digits_per_word
    (start, scale) = (@place_reciprocals[place], @places[@digits_per_word - place])
    (modulus, reciprocal) = (@places[taken], @place_reciprocals[taken])
    for k in 0..lanes {
      windows[k] = rows.reduce(next[k], modulus, reciprocal).mul_add(scale, nearest(own[k], start))
    }

    visit(windows)
    place += stride
  }
}

// Adds up words modulo the base, and counts the carries at each place.
pub type WordSum {
  pub readonly total: F64,
  carries: [Row; place_rows] = [[rounder; lanes]; place_rows],
}

pub inline fn WordSum.new(first: F64) -> WordSum { WordSum { total: first } }

// The carry into a place is what the sum's quotient has over those of the two words.
pub inline fn WordSum.add(edit self, radix: Radix, word: F64) {
  sum = @total + word
  for at in 0..place_rows {
    for k in 0..lanes {
      reciprocal = radix.place_reciprocals[1 + at * lanes + k]
      var count = (-radix.middle).mul_add(reciprocal, @carries[at][k])
      count = (radix.middle - word).mul_add(reciprocal, count)
      count = (radix.middle - @total).mul_add(reciprocal, count)
      @carries[at][k] = (sum - radix.middle).mul_add(reciprocal, count)
    }
  }

  @total = radix.reduce(sum)
}

pub inline fn WordSum.count_carries(self) -> Size {
  var counts = rows.zeros
  for k in 0..lanes {
    counts[k] = (@carries[0][k] - 2.0 * rounder + @carries[1][k])
      + (@carries[2][k] - 2.0 * rounder + @carries[3][k])
  }

  whole(rows.sum(counts))
}
