// Writes long numbers in the base of a prime.
//
// Digits are packed into *words*, as many as fit in 64 bits, so that one pass of long division
// yields a whole word of them. A list of words has the lowest first.

import ./primes { Exponent, Prime }

pub type Radix {
  pub readonly prime: u64,
  digits_per_word: Int,
  pub readonly word_base: u64,  // This is the prime to the power `digits_per_word`.
} where 2 <= prime <= word_base and 1 <= digits_per_word <= 63

pub fn Radix.new(prime: Prime) -> Radix {
  var digits_per_word = 1, word_base = u64(prime)
  while word_base.checked_mul(u64(prime)) is some(larger) {
    word_base = larger
    digits_per_word += 1
  }

  Radix { prime: u64(prime), digits_per_word, word_base }
}

// Returns the lowest word of a number, and leaves the rest of the number in `limbs`. Those are its
// digits in base 2^64, as in a big.Nat, so there are none once it's used up.
pub fn Radix.pop_word(self, edit limbs: List<u64>) -> u64 {
  var word: u64 = 0
  if @prime == 2 {
    // The word base is 2^63, so shifts can do the division.
    for edit limb in reverse limbs {
      (limb, word) = ((word << 1) | (limb >> 63), limb % (1 << 63))
    }
  } else {
    for edit limb in reverse limbs { (limb, word) = word.div_wide(limb, @word_base) }
  }

  if limbs.last() == some(0) { _ = limbs.pop() }
  word
}

pub fn Radix.digit_sum(self, word: u64) -> u64 {
  require word < @word_base

  if @prime == 2 { return u64(word.count_ones()) }
  var fraction = @fraction(word), sum: u64 = 0
  for _ in 0..@digits_per_word { sum += @pop_digit(edit fraction) }
  sum
}

// A number has a *window* at each place: the `width` digits from that place up, read as a number.
// This visits the window at each place in `words`, from the highest to the lowest.
pub inline fn Radix.each_window(self, words: [u64], width: Exponent, visit: fn(u64)) {
  require width <= @digits_per_word

  // `leaving` holds the digits from the top of the window down to the end of their word.
  window_base = @prime.pow(width)
  var window: u64 = 0, leaving: u64 = 0
  for word in reverse words {
    fraction = @fraction(word)

    // While the window straddles two words, it loses a digit of one and gains a digit of the other.
    var entering = fraction
    for _ in 0..width {
      window =
        window *% @prime -% @pop_digit(edit leaving) *% window_base +% @pop_digit(edit entering)
      visit(window)
    }

    leaving = fraction
    for _ in width..@digits_per_word {
      _ = @pop_digit(edit leaving)
      window = leaving.mul_high(window_base)
      visit(window)
    }
  }
}

// Returns word / word_base in 64-bit fixed point, from which digits can be read with no division.
// It's too high by at most 2^-64, which is less than the last digit is worth, so every digit of the
// word comes out exactly.
inline fn Radix.fraction(self, word: u64) -> u64 { word.div_wide(0, @word_base).0 + 1 }

// Removes the first digit after the point, and returns it.
inline fn Radix.pop_digit(self, edit fraction: u64) -> u64 {
  digit = fraction.mul_high(@prime)
  fraction = fraction *% @prime
  digit
}
