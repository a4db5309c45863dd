import big { Nat }
import random
import ../tests/helpers/internals { parts_of }
import ../tests/helpers/nats { divide, highest_digits, int, nat }
import ../tests/helpers/samples { random_part }

// These include the primes on each side of 2^24, where a word goes from two digits to one.
const sample_primes = [3, 5, 7, 11, 13, 37, 65_521, 16_777_213, 16_777_259, (1 << 48) - 59]

fn plain_words(number: Nat, base: Int, count: Int) -> List<Int> {
  var words = List<Int>(), rest = number
  for _ in 0..count {
    division = divide(rest, base)
    words.push(int(division.remainder))
    rest = division.quotient
  }

  words
}

fn plain_digit_sum(word: Int, prime: Int) -> Int {
  if word == 0 { 0 } else { word % prime + plain_digit_sum(word / prime, prime) }
}

// `number` must be too large for one chunk.
fn expect_conversion(radix: Radix, number: Nat, row_count: Size) {
  all = parts_of([number])
  var words = List.filled(row_count, [-1.0; lanes])
  radix.convert(all.long(0), edit words)

  expected = plain_words(number, radix.word_base, row_count * lanes)
  expect words.flat_map(row => row.map(word => whole(word))) == expected
  expect whole(radix.low_word(all.long(0))) == expected[0]
  expect radix.digit_sum(words) == expected.sum(word => plain_digit_sum(word, radix.prime))
}

test "the words of a number match repeated division" {
  radix = Radix(each(sample_primes))
  var rng = random.new(radix.prime)
  for bits in [60, 351, 352, 353, 1000, 3519, 3520, 3521, 7100] {
    ones = highest_digits(2, bits)
    for number in [random_part(edit rng, bits), ones] {
      for row_count in [1, 3, bits.ceil_div(radix.row_bits)] {
        expect_conversion(radix, number, row_count)
      }
    }
  }
}

test "any number matches repeated division" (limbs: List<u64>, row_count: u8) {
  number = Nat.from_limbs(limbs).add(nat(1 << 44))
  for prime in sample_primes { expect_conversion(Radix(prime), number, 1 + row_count % 4) }
}

test "rounding doesn't disturb a run of zeros, or of middle or highest digits" {
  radix = Radix(each(sample_primes))
  for words in [2, 7, 8, 9, 30] {
    for extra in [0, 1] {
      digits = words * radix.digits_per_word + extra
      (power, highest) = (nat(radix.prime).pow(digits), highest_digits(radix.prime, digits))
      for number in [power, highest, highest.shr(1), highest.shr(1).add(nat(1))] {
        expect_conversion(radix, number, words / lanes + 1)
      }
    }
  }
}

test "a sum of words counts the carries that its digits lose" (numbers: List<u64>) {
  for prime in sample_primes {
    radix = Radix(prime)
    base = radix.word_base
    words = numbers.map(number => Int(number % u64(base))) + [base - 1, base - 1, 1, base / 2]
    var sum = WordSum(0.0)
    for word in words { sum.add(radix, F64(word)) }

    total = words.sum()
    lost = words.sum(word => plain_digit_sum(word, prime)) - plain_digit_sum(total % base, prime)
    expect whole(sum.total) == total % base
    expect sum.count_carries() == (lost - total / base) / (prime - 1)
  }
}

test "the windows match repeated division, at every width" (limbs: [u64; 8], stride: u8) {
  number = Nat.from_limbs(limbs).add(nat(1 << 44))
  for prime in [3, 7, 251, 16_777_259] {
    radix = Radix(prime)
    var words = List.filled(3, rows.zeros)
    radix.convert(parts_of([number]).long(0), edit words)
    digits = plain_words(number, prime, (3 * lanes + 1) * radix.digits_per_word)
    step = 1 + Int(stride) % 6
    for width in 1..=radix.digits_per_word {
      for at in 0..3 {
        var place = 0
        radix.each_window(words, at, step, width, centered => {
          for k in [Int(stride) % 7, 7] {
            var expected = 0
            start = (at * lanes + k) * radix.digits_per_word + place
            for digit in reverse digits[start..][..width] { expected = expected * prime + digit }
            expect whole(centered[k]) + prime.pow(width) / 2 == expected
          }

          place += step
        })

        expect place == radix.digits_per_word.round_up(step)
      }
    }
  }
}

test "each common prime has its own radix" {
  for prime in [3, 5, 7, 11, 13, 17, 19] {
    expect common_radix(prime)?.prime == if prime <= 13 { some(prime) } else { none }
  }
}

test "a matrix's sums are exact even where its words all have one sign" {
  radix = Radix(each(common_primes))
  matrix = radix.make_matrix()
  for (k, sign) in [(0, 1.0), (0, -1.0), (5, 1.0), (7, -1.0)] {
    var number = nat(1).shl(group_rows * lanes * chunk_bits - 1)
    for at, worths in matrix[..group_rows * lanes - 1] {
      if worths[k] * sign > 0.0 {
        number = number.add(nat((1 << chunk_bits) - 1).shl(at * chunk_bits))
      }
    }

    expect_conversion(radix, number, group_rows)
  }
}

// For each length of word, these are the primes with the smallest and the largest words, where the
// samples lack them.
const extreme_primes = [
  17, 19, 23, 29, 41, 61, 67, 113, 127, 251, 257, 773, 787, 4093, 4099, 65_537,
]

test "a word of any length is converted exactly" {
  radix = Radix(each(extreme_primes))
  var rng = random.new(radix.prime)
  for bits in [700, 3520] {
    ones = highest_digits(2, bits)
    for number in [random_part(edit rng, bits), ones] {
      expect_conversion(radix, number, bits.ceil_div(radix.row_bits))
    }
  }
}

test "the lowest word is exact even where the weights all have one sign" {
  radix = Radix(each(sample_primes))
  for sign in [1.0, -1.0] {
    var number = nat(1).shl(3 * group_products * chunk_bits)
    for at in 0..3 * group_products {
      if radix.weights[at / lanes % group_rows][at % lanes] * sign > 0.0 {
        number = number.add(nat((1 << chunk_bits) - 1).shl(at * chunk_bits))
      }
    }

    expected = plain_words(number, radix.word_base, 1)[0]
    expect whole(radix.low_word(parts_of([number]).long(0))) == expected
  }
}

test "words of any exact size and either sign are settled" (xs: [u64; 16], shift: u8) {
  for prime in sample_primes {
    radix = Radix(prime)
    (base, limit) = (radix.word_base, rows.exact_limit - max_word_base)
    var words = [rows.zeros; 2], expected = List<Int>(), carry = 0
    for at, x in xs {
      // Half of them are next to a multiple of the base, where a carry is decided or runs on.
      drawn = (Int(x % u64(2 * limit)) - limit) >> (shift % 8)
      word = if shift < 128 { drawn } else { drawn / base * base - Int(x % 2) }
      words[at / lanes][at % lanes] = F64(word)
      expected.push((word + carry).floor_mod(base))
      carry = (word + carry).floor_div(base)
    }

    expect radix.settle(edit words) == F64(carry)
    expect words.flat_map(row => row.map(word => whole(word))) == expected
  }
}

test "the digits of many lowest or highest words are added exactly" {
  radix = Radix(each(sample_primes))
  for word in [0, radix.word_base - 1] {
    // One odd word would be lost by a sum that had outgrown its float.
    var words = List.filled(300, [F64(word); lanes])
    words[0][0] = 1.0
    expect radix.digit_sum(words) == 1 + i128(300 * lanes - 1) * plain_digit_sum(word, radix.prime)
  }
}

test "an addition keeps a word's top digits unless it reaches them" (x: u64, y: u64) {
  for prime in sample_primes {
    radix = Radix(prime)
    word = Int(x % u64(radix.word_base))
    for top_digits in 0..radix.digits_per_word {
      place = prime.pow(radix.digits_per_word - top_digits)
      room = place - 1 - word % place
      for added in [0, room, room + 1, Int(y % (1 << chunk_bits))] {
        expect radix.keeps_top(F64(word), F64(added), top_digits) == (added <= room)
      }
    }

    expect not radix.keeps_top(F64(word), 1.0, radix.digits_per_word)
  }
}
