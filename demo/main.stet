// A program that uses the package, on coefficients with more digits than any computer could hold.

import big { Nat }
import binomod { Modulus, binomial }

fn main() {
  n = Nat.from_u64(7).pow(300)
  selections = binomial(n, Nat.from_u64(3).pow(300))
  zeros = selections.times_divisible_by(10) else panic("k is less than n")
  digits = selections.last_nonzero_digits(6) else panic("k is less than n")
  Console.print("C(7^300, 3^300) ends in {digits.zero_pad(6)} and then {zeros} zeros")

  // The carries settle this one, so it needs no memory for tables.
  Console.print("mod 10^18, it's {selections.remainder(10.pow(18), max_table_bytes: 0)}")

  // A Modulus keeps its tables from one coefficient to the next.
  var modulus = Modulus(8 * 7.pow(5))
  for hands in 2..=4 {
    deals = binomod.multinomial(List.filled(hands, n))
    Console.print(
      "ways to deal {hands} hands of 7^300 cards, mod 134456: {modulus.remainder_of(deals)}"
    )
  }

  // This would need a table for 5^18.
  _ = selections.last_nonzero_digits(18) catch refusal {
    Console.print("18 digits are refused: {refusal}")
  }

  show_ratios(n)
}

fn show_ratios(n: Nat) {
  giant = binomod.factorial(Nat.from_u64(10).pow(100))
  digits = giant.last_nonzero_digits(12) else panic("a factorial isn't zero")
  Console.print("the last nonzero digits of (10^100)! are {digits}")
  Console.print("the Catalan number for 7^300, mod 7^5: {binomod.catalan(n).remainder(7.pow(5))}")

  // A probability has a remainder unless its denominator shares a prime with the modulus.
  hands = binomod.product(choose(13, 2), choose(39, 3))
  chance = binomod.quotient(hands, choose(52, 5))
  Console.print("the chance of two hearts, mod 998244353: {chance.remainder(998_244_353)}")
  _ = chance.remainder(1000) catch binomod.SharedPrime(shared) {
    Console.print("mod 1000, there's no answer: {shared}")
  }
}

fn choose(n: u64, k: u64) -> binomod.Coefficient { binomial(Nat.from_u64(n), Nat.from_u64(k)) }
