# binomod
Finds remainders, divisibility counts and final nonzero digits of binomial and multinomial coefficients whose arguments are hundreds of digits long, without forming the coefficient. The modulus may be composite, and may have repeated prime factors.

Add it with `stet add DIR local/binomod`, where DIR is this folder.

```stet
import big { Nat }
import local/binomod { Modulus }

fn main() {
  n = Nat.from_u64(7).pow(300)  // Nat.parse_decimal reads one from text.
  selections = binomod.binomial(n, Nat.from_u64(3).pow(300))
  Console.print("{selections.remainder(1_000_000)}")  // 0
  if selections.times_divisible_by(10) is some(zeros) { Console.print("{zeros}") }  // 110
  if selections.last_nonzero_digits(6) is some(digits) { Console.print(digits.zero_pad(6)) }  // 297408

  // A Modulus keeps its tables for the next coefficient.
  var modulus = Modulus(134_456, max_table_bytes: 1 << 20)
  Console.print("{modulus.remainder_of(binomod.multinomial([n, n, n]))}")  // 7552
}
```

| Call | What it gives |
|-|-|
| `binomial(n, k)` | A Coefficient, which holds its arguments and no answers. It's zero if k is more than n. |
| `multinomial(parts)` | The Coefficient (a + b + …)! / (a! b! …). For n!, pass n ones. |
| `c.remainder(modulus)` | Its remainder, for any positive Int. |
| `c.times_divisible_by(base)` | How many times a base of 2 or more divides it, or none if it's zero. This needs no table. |
| `c.last_nonzero_digits(count, base = 10)` | The last digits before its trailing zeros, as a number, or none if it's zero. It fails with `TooManyDigits` unless base^count fits in an Int. |
| `Modulus(modulus)`, then `remainder_of(c)` | Remainders of many coefficients, with the factors and tables kept. |
| `Ending(count, base = 10)`, then `digits_of(c)` | The same, for final nonzero digits. |

A modulus or count below 1, or a base below 2, is the caller's mistake, and panics. Test one from outside with `Positive.of(x)` or `Base.of(x)`. demo/main.stet is a longer example.

## Memory
`remainder`, `last_nonzero_digits`, `Modulus` and `Ending` take `max_table_bytes`, which is 64 MiB by default. Each table counts against that at its planned size, given below, which can be far more than it really takes. If one answer's tables together come to more, the call builds nothing, and fails with `TablesTooLarge`, which gives that total. A Modulus or an Ending tells how much of the allowance it uses now by `table_bytes()`.

Say that the modulus has the factor p^e, and the parts carry c times when they're added in base p.
- If c is at least e, the remainder modulo p^e is zero, and p gets no table.
- A power of 2 needs no table either, so it takes none of the allowance.
- Otherwise p's table is planned with at most p^(e - c) entries, and never more than twice n. An entry takes 4 bytes, or 8 if p^(e - c) is above 2^32.

So the default allows any modulus whose odd part is at most 2^24, and up to 10 final decimal digits, whatever the arguments. A larger prime fits while n is below 2^24, or 2^23 if the prime is above 2^32. Beyond that, 1,000,000,007 can need an allowance of up to 4 GB.

A table never takes more than was planned. Most powers up to 2^32 have a compact form, which is used whenever it fits in the plan, however small the arguments are. The table for 5^9 is planned at 7.8 MB and takes 125 KB, and that of a prime from 2^13 to 2^32 takes a quarter as many bytes as the prime.

## Speed
These are from bench/main.stet, for arguments of 500 digits, on one core of an EPYC server with AVX-512. The time grows with the square of the arguments' length, and the last six digits take 5 ms at 100,000 digits.

| Question | Time |
|-|-|
| A remainder modulo 10^6 that the carries show to be zero | 40 ns |
| A remainder modulo 3^10 with no carries, once its table is built | 0.7 µs |
| How many times 10 divides it | 0.3 µs |
| The last six nonzero digits, once the table is built | 0.7 µs |
| Building the table for 1,000,003 | 0.1 ms |
| Factoring a modulus with two 32-bit primes | 1 ms |

bench/counting.stet asks a million mixed questions in under 0.4 s and 2.6 MB, or in 0.65 s with only AVX2. Long arguments are worked on by fused multiply-adds, so expect them to be much slower on a target that has to emulate those, such as JavaScript or Wasm.

## What's proved, and what's tested
An answer is made in two stages. For each prime, the package finds how often it divides the coefficient (the *count*) and the last digits of what's left (the *unit*). Then it joins those. The joining is proved, and most of the finding is only tested. The proofs cover calls that return or are refused, and not ones that panic.

Proved, with the coefficient defined by its factorials (src/meaning.stet):
- **Joining.** If each prime's count and unit are right, a remainder or an ending is that of the full coefficient. If each prime's count is right, and the base's factors are really primes, so is a divisibility count. The last two are none exactly when the coefficient is zero. The carries that are counted are always those of the coefficient that was asked about. A count that stopped early is never used to find a unit.
- **Some counts.** The count for 2 is right for arguments of any length. The count for an odd prime is right if the parts add up to less than 2^44.
- **Zeros get no table.** A table is only planned or built for a prime whose count, as it was found, doesn't show a zero, and only for the power that remains. A divisibility count builds none.
- **Refusals.** A question is refused exactly when its planned tables add up to more than the allowance, whatever is already kept. A refusal builds no table, and drops none. Every table that's counted holds something, but it may be far smaller than its plan. How many entries are planned is only tested.
- **Memory.** The entries that the kept tables really hold never add up to more than the allowance, and a table is only begun when there's room for its plan beside the others. The four lists that a table of logarithms is built with fit in its plan, and so do both levels while it's lengthened.
- **Kept tables.** One only answers for a power that divides its own, and only if it was planned at least as long as the one that was asked for. That it then gives the same answer is only tested.
- **Integer arithmetic.** `Ring` and `Divisor` are exact. A modulus's factors multiply back to it, and those up to 37 are prime. A long part is cut into exactly its own chunks. Each entry of a plain table is the product that it stands for.
- **Limits for floats.** The sizes of chunks, words and batches stay within the bounds that keep the floats exact. Those bounds were worked out by hand, so this catches a constant that has grown too large, and doesn't show that the float code is right.

Only tested:
- **Every unit, and an odd prime's count for longer parts.** This takes in all the arithmetic in floats, reading chunks back, conversion to a prime's base, the compact tables and the polynomials for powers of 2. Answers are compared with the full coefficient wherever it can be formed. When every part is long, they're compared with slow versions, known identities and a few answers from other programs. Each kind of compact table is tried at the largest size that it serves, up to 2^32, and the float helpers at their stated limits.
- **That a factor above 37 is prime.** Remainders and endings rest on this through their counts and units.
- **That earlier questions change no answer and no plan.** Series of long questions are compared with fresh calls, and higher and lengthened tables with a slow version.
- **That smaller arguments don't get a much larger table** than the longest ones would.
- **That the heap holds no more than the lists that the proofs count.** Tests run each kind of table under a limit on the heap, with 8 KB for everything else.
- **That the coefficient is never formed.** Arguments of hundreds of digits are answered under those same limits, and test/large.stet asks about ones of 10,000 digits. No bound on the work is proved.

Checked at run time, by a panic:
- Indexes and arithmetic that the compiler couldn't prove safe.
- That a number which is inverted has an inverse, and that the digits lost in a long addition come to a whole number of carries.

## How it works
| File in src/ | Its job |
|-|-|
| primes.stet | Factors the modulus |
| parts.stet, limbs.stet | Hold the arguments, cut into chunks for vector code |
| words.stet, rows.stet | Write them in a prime's base, by exact arithmetic on rows of floats |
| carries.stet, zeros.stet | Count carries, which is how often the prime divides the coefficient (Kummer's theorem) |
| factorials.stet, table_cache.stet | Plan and keep tables of factorials with the prime removed |
| twos.stet, tiny.stet, logarithms.stet, checkpoints.stet, products.stet | The forms of table: for powers of 2, powers up to 64, higher powers, large primes, and the rest |
| unit.stet | Finds the rest of the coefficient from a table (Granville's theorem) |
| residues.stet | Takes a question through those steps for each prime |
| shares.stet, modular.stet, divisor.stet | Join the primes' pieces (the Chinese remainder theorem) |
| meaning.stet, legendre.stet, congruence.stet, proofs/ | Define the answers and prove lemmas. Nothing in them runs |
