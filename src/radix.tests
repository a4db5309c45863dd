import big { Nat }
import ../tests/plain

// These include the primes on each side of 2^32, where a word goes from two digits to one.
const sample_primes = [2, 3, 5, 7, 251, 65_521, 4_294_967_291, 4_294_967_311, Int.max_value() - 24]

fn all_words(radix: Radix, number: Nat) -> List<u64> {
  var limbs = copy number.limbs, words = List<u64>()
  while not limbs.is_empty() { words.push(radix.pop_word(edit limbs)) }
  words
}

fn plain_digit_sum(word: u64, prime: u64) -> u64 {
  if word == 0 { 0 } else { word % prime + plain_digit_sum(word / prime, prime) }
}

test "the words of a number add back up to it" (limbs: List<u64>) {
  number = Nat.from_limbs(limbs)
  for prime in sample_primes {
    radix = Radix(prime)
    words = all_words(radix, number)
    expect words.all(word => word < radix.word_base) and words.last() != some(0)

    var total = Nat.zero()
    for word in reverse words {
      total = total.mul(Nat.from_u64(radix.word_base)).add(Nat.from_u64(word))
    }

    expect total == number
  }
}

test "a digit sum matches repeated division" (x: u64) {
  for prime in sample_primes {
    radix = Radix(prime)
    word = x % radix.word_base
    expect radix.digit_sum(word) == plain_digit_sum(word, radix.prime)
  }
}

test "rounding doesn't disturb a run of zeros or of highest digits" {
  radix = Radix(each(sample_primes))
  for zeros in 0..radix.digits_per_word {
    power = radix.prime.pow(zeros)
    for word in [power - 1, power, radix.word_base - power] {
      expect radix.digit_sum(word) == plain_digit_sum(word, radix.prime)
    }
  }
}

test "the windows match repeated division, at every width" (limbs: [u64; 3]) {
  for prime in sample_primes {
    radix = Radix(prime)
    words = all_words(radix, Nat.from_limbs(limbs))
    for width in 1..=min(radix.digits_per_word, 62) {
      window_base = Int.of(radix.prime.pow(width)) else break
      var expected = List<Int>(), rest = Nat.from_limbs(limbs)
      for _ in 0..words.size * radix.digits_per_word {
        expected.push(plain.int(plain.divide(rest, window_base).remainder))
        rest = plain.divide(rest, prime).quotient
      }

      var windows = List<Int>()
      radix.each_window(words, width, window => windows.push(Int(window)))
      expect windows == expected.reversed()
    }
  }
}
