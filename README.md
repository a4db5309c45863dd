# binomod
This package answers questions about numbers that are far too large to calculate, such as the number of ways to choose 3^300 things from 7^300. It finds their remainders, how many times a base divides them, and their last nonzero digits. It handles binomial and multinomial coefficients, factorials and ratios of factorials, and their arguments can be hundreds of digits long. The modulus doesn't have to be prime.

## Getting started
In your project, run `stet add DIR local/binomod`, where DIR is this folder. Then this program runs as it is, and prints the numbers in its comments.

```stet
import big { Nat }
import local/binomod { Modulus }

fn main() {
  n = Nat.from_u64(7).pow(300)  // Nat.parse_decimal reads one from text.
  selections = binomod.binomial(n, Nat.from_u64(3).pow(300))
  Console.print("{selections.remainder(1_000_000)}")  // 0
  if selections.times_divisible_by(10) is some(zeros) { Console.print("{zeros}") }  // 110
  if selections.last_nonzero_digits(6) is some(digits) { Console.print("{digits}") }  // 297408

  // For many questions with one modulus, keep a Modulus.
  var modulus = Modulus(134_456)
  Console.print("{modulus.remainder_of(binomod.multinomial([n, n, n]))}")  // 7552

  // The chance of exactly two hearts in five cards is 9,139 / 33,320.
  chance = binomod.quotient(binomod.product(choose(13, 2), choose(39, 3)), choose(52, 5))
  Console.print("{chance.remainder(998_244_353)}")  // 382190973
}

fn choose(n: u64, k: u64) -> binomod.Coefficient {
  binomod.binomial(Nat.from_u64(n), Nat.from_u64(k))
}
```

First you describe a number, which calculates nothing. It's either a Coefficient or a Ratio.

| Call | What it describes |
|-|-|
| `binomial(n, k)` | The Coefficient C(n, k), which is zero if k is more than n |
| `multinomial(parts)` | The Coefficient (a + b + …)! / (a! b! …) |
| `factorial(n)`, `catalan(n)` | The Ratios n! and (2n)! / (n! (n + 1)!) |
| `arrangements(n, k)` | The Ratio n! / (n − k)!, which is zero if k is more than n |
| `ratio(above, below)` | The Ratio (a! b! …) / (c! d! …), for any two lists |
| `product(a, b)`, `quotient(a, b)` | A Ratio, from any two Coefficients or Ratios. Dividing by zero fails with `DivisionByZero` |
| `c.to_ratio()` | A Coefficient as a Ratio |

Then you can ask it three questions.
- `remainder(modulus)` gives its remainder, for any positive Int.
- `times_divisible_by(base)` counts how many times the base divides it. A Ratio's count is a Nat.
- `last_nonzero_digits(count, base = 10)` gives the last digits before its trailing zeros, as a number. It fails with `TooManyDigits` unless base^count fits in an Int.

The last two give none if the number is zero. A modulus or a count below 1, or a base below 2, panics, so test outside input with `Positive.of(x)` or `Base.of(x)`.

Many questions are quicker on a `Modulus(modulus)` or an `Ending(count, base = 10)`, which keep their work between calls. Ask the first by `remainder_of` or `remainder_of_ratio`, and the second by `digits_of` or `digits_of_ratio`. demo/main.stet is a longer example.

## Ratios that aren't whole
Say that a ratio is u / v in lowest terms. Its remainder modulo m is the r from 0 to m − 1 for which m divides r·v − u. Its divisibility count is that of u, and its last digits are its remainder modulo base^count once those zeros are dropped. If v shares a prime with the modulus or the base, the question fails with `SharedPrime`, which gives the least such prime.

**So an answer doesn't show that a ratio is whole.** 2! / 3! is a third, but it's 7 modulo 10.

## Memory, and when a question is refused
Remainders and last digits come from tables, with up to one for each odd prime in the modulus or the base. Together they may take `max_table_bytes`, an allowance that's 64 MiB unless you pass another to the question, the Modulus or the Ending. A question that needs more builds nothing, and fails with `TablesTooLarge`. That gives the bytes that it needs, which a later version may change. `table_bytes()` tells what a Modulus or an Ending holds now.

| With the default allowance | This always fits | This may be refused |
|-|-|-|
| Last decimal digits | Up to 12 | 13 or more |
| A prime modulus | Up to 268,434,949 | Any larger. 1,000,000,007 needs 250 MB |
| A power of 2 | Any, since it needs no table | None |
| A higher power p^e of an odd prime | Those where p^⌈e/2⌉ is below 2^16, such as 3^20 and 5^12 | The rest, such as 5^13 and 257^3 |
| Several primes | Those whose odd part is at most 2^24 | Those whose tables don't fit together |

Small arguments need less, and any one table fits if every factorial in the formula is of a number below 2^23. A prime needs a smaller table, or none, when it divides the answer. Divisibility counts never need one.

**A short coefficient is never refused for memory.** C(n, k) is *short* if k or n − k is at most 1,000, and a multinomial is short if its parts, leaving out one largest, add up to at most 1,000. So C(10^18, 2) is answered modulo 1,000,000,007, even with an allowance of 0. A Ratio is never short, so `arrangements` and products of short coefficients can be refused.

There are three things to watch for.
- **The allowance is taken on trust,** up to 2^40 bytes, and a larger one counts as 2^40. If you allow more than the machine has, your program can run out of memory and end.
- **The allowance counts only tables.** A question also works on copies of its arguments, and a Modulus or an Ending keeps that memory. A copy takes about 70 bytes a part, or up to twice a long part's size, and briefly two or three times as much. Each odd prime has its own, unless there are thousands of parts or dozens of very long ones, when they share one.
- **Tables that don't fit together may be rebuilt again and again.** Modulo 10^18, 1,500 random binomials with n below 16,000,000 took 18 s by default, and 0.5 s with 256 MiB.

## Speed
With arguments of 500 digits and its tables built, a question about a coefficient takes from 40 ns to about 10 µs on one server core, and one about a factorial about 25 µs. The time grows with the square of the arguments' length. Building the table for 1,000,003 takes 0.1 ms, and factoring a hard modulus takes 1 ms. bench/main.stet measures these on your machine. Expect long arguments to be much slower in JavaScript or Wasm.

A ratio can be built step by step, with the running value on either side. A series of short coefficients only builds tables that repay their cost, so it takes at most about four times as long as with an allowance of 0.

## What's proved, and what's only tested
The package works out a piece of the answer for each prime, and then combines the pieces. Combining them is proved, but most of the work of finding them is only tested. **So no remainder, and no set of last digits, is proved from start to finish.**

These are proved, for every call that doesn't panic:
- `binomial`, `multinomial`, `factorial`, `catalan`, `arrangements` and `ratio` describe the numbers in the table above.
- If the modulus or the base was split into true primes, and each prime's piece is right, the answer is that of the full number. A count or a set of last digits is none exactly when the number is zero.
- The count of how often 2 divides a coefficient is right. So is the count for any other prime, if the parts add up to less than 2^44.
- If the modulus or the base was split into true primes, a ratio's divisibility count is exact, and a shared prime is found exactly when there is one.
- If a prime's count shows that its piece of the remainder is zero, no table is built for it. A divisibility count builds no table.
- The tables' entries never take more than the allowance, even while one is being built.
- A short coefficient is never refused for memory, and the kept tables can still answer all that they could before it.
- Any other question is refused for memory exactly when the tables chosen for it add up to more than the allowance, unless it has already failed for a shared prime or too many digits. A refusal builds no table, and drops none.

These are only tested:
- **Each prime's piece of a remainder or of the last digits, and the other counts.** Answers are compared with the full number wherever it can be calculated, and otherwise with slow, simple versions and known identities.
- **That a factor above 37 is really prime.**
- **That `product`, `quotient` and `to_ratio` describe the right numbers,** and that the size in `TablesTooLarge` and the prime in `SharedPrime` reach you unchanged.
- **How large a table each question needs,** and that earlier questions never change an answer or a refusal.
- **The memory that the program really uses,** and that the full number is never calculated. Tests run under limits on the heap.
- **That tables aren't built more often than they should be.** No bound on time is proved, and the times above are only measured.

A few steps, and any index or arithmetic that the compiler couldn't prove safe, are checked as the program runs, and panic if they're wrong.

To work on the package, start with NOTES.md for its rules, and src/README.md for how it works.
