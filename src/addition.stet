// Adds up the parts of a multinomial coefficient in the base of a prime, and counts the carries. By
// Kummer's theorem, that's how many times the prime divides the coefficient.
//
// The parts are converted as they're added, from the lowest word up, so an addition that stops
// early never pays for converting the rest.

import big { Nat }
import ./primes { Exponent, Prime }
import ./radix { Radix }

pub type Part { unread_limbs: List<u64>, pub readonly words: List<u64> = [] }

// A finished addition leaves out the high words of the longest part that no carry reaches. The
// total has the same ones, so they cancel in the coefficient.
pub type Addition {
  pub readonly radix: Radix,
  pub readonly parts: List<Part>,  // The longest is first.
  active_parts: Size,              // The parts after these have been read to their ends.
  pub readonly total: List<u64> = [],
  carry: u64 = 0,  // This goes into the next word.
  pub readonly carries: Size = 0,
  pub readonly is_finished: Bool,
}

pub fn Addition.new(numbers: [Nat], prime: Prime) -> Addition {
  var parts = List<Part>()
  for number in numbers {
    if not number.is_zero() { parts.push(Part { unread_limbs: number.limbs }) }
  }

  parts.sort_with((a, b) => a.unread_limbs.size > b.unread_limbs.size)
  Addition { radix: Radix(prime), active_parts: parts.size, is_finished: parts.size < 2, parts }
}

// Finishes the addition, and returns how many carries it took.
pub fn Addition.count_carries(edit self) -> Size {
  while not @is_finished { @add_next_words() }
  @carries
}

// Returns whether the addition takes at least `count` carries, and goes only far enough to tell.
pub fn Addition.has_carries(edit self, count: Int) -> Bool {
  while @carries < count and not @is_finished { @add_next_words() }
  @carries >= count
}

// Returns how many carries go into `first_place` and the places above it. The units are place 0.
pub fn Addition.carries_from(self, first_place: Exponent) -> Size {
  require @is_finished, not @total.is_empty()

  var carries = @carries, place_value: u64 = 1
  for _ in 1..first_place {
    place_value *= @radix.prime
    carries -= Int(@parts.sum(part => i128(part.words[0] % place_value)) / place_value)
  }

  carries
}

fn Addition.add_next_words(edit self) {
  // If just the longest part is left, this word of it is the last that matters. It can't carry, but
  // a window of digits that starts in the word below can reach into it.
  @is_finished = @active_parts <= 1 and @carry == 0

  var sum = i128(@carry), digit_sum = i128(@carry)
  for edit part in @parts[..@active_parts] {
    if part.unread_limbs.is_empty() { continue }
    word = @radix.pop_word(edit part.unread_limbs)
    part.words.push(word)
    sum += word
    digit_sum += @radix.digit_sum(word)
  }

  (carry, total_word) = u64(sum >> 64).div_wide(u64.wrap(sum), @radix.word_base)
  @total.push(total_word)
  @carry = carry

  // Each carry turns `prime` units in one place into a single unit in the next.
  lost = digit_sum - @radix.digit_sum(total_word) - carry
  @carries += Int(lost / (@radix.prime - 1))

  while @active_parts > 0 and @parts[@active_parts - 1].unread_limbs.is_empty() {
    @active_parts -= 1
  }

  if @active_parts == 0 and @carry == 0 { @is_finished = true }
}
