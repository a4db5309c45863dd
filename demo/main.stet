// A program that uses the package, on coefficients with more digits than any computer could hold.

import big { Nat }
import binomod { Modulus }

fn main() {
  n = Nat.from_u64(7).pow(300)
  selections = binomod.binomial(n, Nat.from_u64(3).pow(300))
  zeros = selections.times_divisible_by(10) else panic("k is less than n")
  digits = selections.last_nonzero_digits(6) else panic("k is less than n")
  Console.print("C(7^300, 3^300) ends in {digits.zero_pad(6)} and then {zeros} zeros")

  // The carries settle this one, so it needs no memory for tables.
  Console.print("mod 10^18, it's {selections.remainder(10.pow(18), max_table_bytes: 0)}")

  // A Modulus keeps its tables from one coefficient to the next.
  var modulus = Modulus(8 * 7.pow(5))
  for hands in 2..=4 {
    deals = binomod.multinomial(List.filled(hands, n))
    Console.print(
      "ways to deal {hands} hands of 7^300 cards, mod 134456: {modulus.remainder_of(deals)}"
    )
  }

  // This would need a table for 5^18.
  _ = selections.last_nonzero_digits(18) catch refusal {
    Console.print("18 digits are refused: {refusal}")
  }
}
