# binomod
Finds remainders, divisibility counts and final nonzero digits of binomial and multinomial coefficients, factorials and ratios of factorials whose arguments are hundreds of digits long, without forming the number itself. The modulus may be composite, and may have repeated prime factors.

Add it with `stet add DIR local/binomod`, where DIR is this folder.

```stet
import big { Nat }
import local/binomod { Modulus }

fn main() {
  n = Nat.from_u64(7).pow(300)  // Nat.parse_decimal reads one from text.
  selections = binomod.binomial(n, Nat.from_u64(3).pow(300))
  Console.print("{selections.remainder(1_000_000)}")  // 0
  if selections.times_divisible_by(10) is some(zeros) { Console.print("{zeros}") }  // 110
  if selections.last_nonzero_digits(6) is some(digits) { Console.print(digits.zero_pad(6)) }  // 297408

  // A Modulus keeps its tables for the next coefficient.
  var modulus = Modulus(134_456, max_table_bytes: 1 << 20)
  Console.print("{modulus.remainder_of(binomod.multinomial([n, n, n]))}")  // 7552
}
```

| Call | What it gives |
|-|-|
| `binomial(n, k)` | A Coefficient, which holds its arguments and no answers. It's zero if k is more than n. |
| `multinomial(parts)` | The Coefficient (a + b + …)! / (a! b! …). |
| `c.remainder(modulus)` | Its remainder, for any positive Int. |
| `c.times_divisible_by(base)` | How many times a base of 2 or more divides it, or none if it's zero. This needs no table. |
| `c.last_nonzero_digits(count, base = 10)` | The last digits before its trailing zeros, as a number, or none if it's zero. It fails with `TooManyDigits` unless base^count fits in an Int. |
| `Modulus(modulus)`, then `remainder_of(c)` | Remainders of many coefficients, with the factors and tables kept. |
| `Ending(count, base = 10)`, then `digits_of(c)` | The same, for final nonzero digits. |

A modulus or count below 1, or a base below 2, is the caller's mistake, and panics. Test one from outside with `Positive.of(x)` or `Base.of(x)`. demo/main.stet is a longer example.

## Factorials, and ratios of them
```stet
import big { Nat }
import local/binomod { Coefficient }

fn choose(n: u64, k: u64) -> Coefficient { binomod.binomial(Nat.from_u64(n), Nat.from_u64(k)) }

fn main() {
  giant = binomod.factorial(Nat.from_u64(10).pow(100))
  if giant.times_divisible_by(10) is some(zeros) { Console.print("{zeros}") }  // 2499…9982
  if giant.last_nonzero_digits(12) is some(digits) { Console.print("{digits}") }  // 473738735616

  trees = binomod.catalan(Nat.from_u64(7).pow(300))
  if trees.last_nonzero_digits(9) is some(digits) { Console.print("{digits}") }  // 848333312

  // The chance of exactly two hearts in five cards is 9,139 / 33,320.
  chance = binomod.quotient(binomod.product(choose(13, 2), choose(39, 3)), choose(52, 5))
  Console.print("{chance.remainder(998_244_353)}")  // 382190973
  _ = chance.remainder(1000) catch binomod.SharedPrime(shared) {
    Console.print("{shared.prime}")  // 2
  }
}
```

| Call | What it gives |
|-|-|
| `ratio(above, below)` | The Ratio (a! b! …) / (c! d! …). Either list may be empty, and their sums needn't match. |
| `factorial(n)` | The Ratio n!. |
| `arrangements(n, k)` | The Ratio n! / (n − k)!, which is zero if k is more than n. |
| `catalan(n)` | The Ratio (2n)! / (n! (n + 1)!). |
| `product(a, b)`, `quotient(a, b)` | A Ratio, from any two Ratios or Coefficients. A quotient fails with `DivisionByZero` if b is zero. |
| `c.to_ratio()` | A Coefficient as a Ratio. |
| `r.remainder(modulus)`, `r.last_nonzero_digits(count, base = 10)` | The same as for a Coefficient, in the sense below. |
| `r.times_divisible_by(base)` | The exact count as a Nat, however long, or none if the ratio is zero. This needs no table. |
| `modulus.remainder_of_ratio(r)`, `ending.digits_of_ratio(r)` | The same answers from a Modulus or an Ending, with the tables and allowance that it has for coefficients. |

A ratio can be built step by step, and that's about as quick whichever side of a product or a quotient the running value is on.

A ratio needn't be whole. Say that it's u / v in lowest terms.
- Its remainder modulo m is the r from 0 to m − 1 for which m divides r·v − u.
- Its divisibility count is that of u. Its final digits are the remainder, in that same sense, modulo base^count, once those zeros are dropped from u.
- If v shares a prime with the modulus or the base, the question fails with `SharedPrime`, which gives the least such prime. That comes before any refusal for memory, and builds no table and drops none.

**So an answer doesn't show that a ratio is whole.** 2! / 3! is a third, but it's 7 modulo 10, and its last three digits are 667.

## Short coefficients are never refused
A coefficient is *short* if it's
- a binomial C(n, k) where k or n − k is at most 1,000, or
- a multinomial whose parts, leaving out one largest, add up to at most 1,000.

The largest part may be of any length. A short coefficient's remainder and final digits are never refused for memory, even with an allowance of 0, in a single call or by a Modulus or an Ending. So C(10^18, 2) modulo 1,000,000,007 is simply 1,176. With no table, its few factors are multiplied. That takes about 10 µs for C(n, 1,000) modulo 1,000,000,007, where n has 500 digits.

**It only gets a table that's worth building.** One is built when the time that it would have saved so far pays for it, and only if it fits beside the kept ones, or serves all that those it replaces did. So a series of short coefficients takes at most about four times as long as with an allowance of 0, and a long series on one Modulus or Ending gets the speed of its tables. The times are estimates for native code, and bench/short.stet checks them on your machine.

That it's never refused, and loses nothing that the kept tables could answer, is proved. **Its answers are only tested,** against the full coefficient, though the last step, which joins the primes' pieces, is proved.

Asking for too many digits still fails. A Ratio is never short, so `arrangements`, and a product or a quotient of short coefficients, can be refused.

## Memory
`remainder`, `last_nonzero_digits`, `Modulus` and `Ending` take `max_table_bytes`, which is 64 MiB by default. A table counts against that at what it really takes: the most that it holds at once while it's built. If one answer's tables together need more, the call builds nothing, and fails with `TablesTooLarge`, which gives that sum. An allowance of just that size is enough, up to the limit below, though a later version may need a different amount. A short coefficient is answered instead, with no tables. A Modulus or an Ending tells what its tables hold now by `table_bytes()`.

**An allowance above 2^40 bytes (1 TiB) counts as 2^40,** and a refusal then gives 2^40 as the allowance. Up to that limit it's taken on trust, so a smaller allowance can still exhaust the machine and end your program.

Say that the modulus has the factor p^e, and the parts carry c times when they're added in base p.
- If c is at least e, the remainder modulo p^e is zero, and p gets no table.
- A power of 2 needs no table either, so it takes none of the allowance.
- Otherwise p needs a table for p^(e - c). A plain one has that many entries, or n + 1 if that's fewer. An entry takes 4 bytes, or 8 if the power is above 2^32.
- Many powers up to 2^32 have a compact form, which is used wherever it takes no more than the plain one. That of a prime from 2^13 up takes a quarter as many bytes as the prime. That of a higher power never needs more than 1.5 MB, and 5^9 needs 2,654 bytes.

For a ratio, c is how often p divides it, and n is its largest argument, once the factorials that are both above and below have canceled. All its factorials share one table for each prime. For final digits, c is what's left once the zeros are dropped.

| By default | Allowed, whatever the arguments | Refused, unless the coefficient is short, n is small or the carries lower the power |
|-|-|-|
| Final decimal digits | Up to 12 | 13 or more |
| A prime | Up to 268,434,949 | Any larger. 1,000,000,007 needs 250 MB |
| A higher power p^e of an odd prime | If p^⌈e/2⌉ is below 2^16, as for 3^20, 5^12, 7^10, 251^4 or 65,521^2 | The rest, which have no compact form, such as 5^13, 7^11, 257^3 or one above 2^32 |
| Several primes | Whenever their tables fit together, as they do if the odd part of the modulus is at most 2^24 | The rest |

For one table, n is small enough if it's below 2^24, or below 2^23 if the power is above 2^32.

Spare room in the allowance is used for speed, and is no part of what a question needs. A plain table is rounded up toward a power of two entries, and a well-used compact one may be lengthened, to 125 KB for 5^9. When the kept tables get crowded, one of a higher power replaces several, so questions that one table can serve don't keep rebuilding it.

**Other coefficients, and ratios, may keep rebuilding tables that don't fit together,** and a larger allowance helps. Modulo 10^18, 1,500 random binomials with n below 16,000,000 took 18 s by default, and 0.5 s with 256 MiB.

**The allowance counts only tables.** Outside it, a question works on a copy of the arguments, which takes about 70 bytes a part, or for a long part one to two times its own size. It may briefly take two or three times that, and a Modulus or an Ending keeps the copy's memory for its next question. Each odd prime has its own copy if the coefficient is short or has at most 32 parts, or if a copy is under about half a megabyte. Otherwise they all share one, so a million parts take about 75 MB, however many primes there are.

## Speed
These are from bench/main.stet, for arguments of 500 digits, on one core of an EPYC server with AVX-512. The time grows with the square of the arguments' length, and the last six digits take 5 ms at 100,000 digits.

| Question | Time |
|-|-|
| A remainder modulo 10^6 that the carries show to be zero | 40 ns |
| A remainder modulo 3^10 with no carries, once its table is built | 0.7 µs |
| How many times 10 divides it | 0.3 µs |
| The last six nonzero digits, once the table is built | 0.7 µs |
| A factorial's count of zeros | 16 µs |
| The last six nonzero digits of a factorial, or of a Catalan number | 25 µs, or 50 µs |
| Building the table for 1,000,003 | 0.1 ms |
| Factoring a modulus with two 32-bit primes | 1 ms |

bench/counting.stet asks a million mixed questions in under 0.4 s and 2.6 MB, or in 0.65 s with only AVX2. Long arguments are worked on by fused multiply-adds, so expect them to be much slower on a target that has to emulate those, such as JavaScript or Wasm.

## What's proved, and what's tested
An answer is made in two stages. For each prime, the package finds how often it divides the coefficient (the *count*) and the last digits of what's left (the *unit*). Then it joins those. The joining is proved, and most of the finding is only tested. **So no remainder or ending (the final nonzero digits) is proved from start to finish.** The proofs cover calls that return or fail, and not ones that panic.

Proved, with the coefficient defined by its factorials (src/meaning.stet):
- **Joining.** If each prime's count and unit are right, a remainder or an ending is that of the full coefficient. If each prime's count is right, and the base's factors are really primes, so is a divisibility count. An ending or a divisibility count is none exactly when the coefficient is zero. The carries that are counted are those of the coefficient that was asked about, and a unit is never found from an unfinished count.
- **Some counts.** The count for 2 is right for arguments of any length. The count for an odd prime is right if the parts add up to less than 2^44.
- **Zeros get no table.** If the count that was found for p shows that the answer is zero modulo p^e, no table is planned or built for p. Otherwise a question needs a table for just the power that the count leaves, though the one that's built may be for a higher power. A divisibility count builds none.
- **Short coefficients.** One is never refused for memory, whatever the allowance, and that covers every binomial and multinomial that the rule above calls short. If its tables don't fit, none is built, and the kept ones stay as they are. If they do, any question that the kept tables covered before it is still covered afterward.
- **Refusals.** A question about any other coefficient is refused exactly when the tables that it needs add up to more than the allowance, whatever is already kept. A refusal builds no table, and drops none. How many entries a question needs is only tested.
- **Real sizes.** A table counts against the allowance at exactly the bytes in its lists, including any that are only used to build it. That's never more than 4 bytes for each entry needed, or 8 if the power is above 2^32.
- **Memory.** The entries that the kept tables hold never add up to more than the allowance, which counts as at most 2^40. A table is only begun when there's room to build it beside the others, and only lengthened when there's room for both its old and its new entries.
- **Kept tables.** A kept table is only used if it has enough entries, and is for the power that's needed or a higher one. That it then gives the same answer is only tested. If the kept tables will do, no new one is built, though one may be lengthened.
- **Integer arithmetic.** The helpers for modular arithmetic and division are exact. A modulus's factors multiply back to it, and those up to 37 are prime. Cutting a long part into 44-bit *chunks* loses nothing. Each entry of a plain table is right.
- **Limits for floats.** Long arguments are worked on in floats, and the code's constants stay within the bounds that keep those exact. Those bounds were worked out by hand, so this catches a constant that has grown too large, and doesn't show that the float code is right.

Proved of ratios, with the fraction defined by its factorials and then put in lowest terms. All but the first assume that the factors found for the modulus or base are really primes:
- **What a ratio stands for.** `ratio`, `factorial`, `arrangements` and `catalan` give the fractions above. The steps inside `product` and `quotient` that multiply and divide two ratios are exact, and dividing fails exactly when the divisor is zero. Canceling doesn't change how often any prime divides the fraction, and it's the ratio with fewer factorials that's merged into the other.
- **Counts and shared primes,** for arguments of any length. A divisibility count is exact. A question fails with `SharedPrime` exactly when the denominator shares a prime, and the least one is found. A count or an ending is none exactly when the ratio is zero.
- **Joining.** If each prime's unit is right, a remainder or an ending is that of the fraction, however many zeros are dropped. The units that are found are always those of the fraction that was asked about.
- **Tables.** A question that shares no prime is refused exactly when its tables add up to more than the allowance. Neither failure builds a table or drops one. What's proved above of zeros, sizes, memory and kept tables holds for ratios too.

Only tested:
- **Every unit, and an odd prime's count for longer parts.** This takes in all the arithmetic in floats, reading chunks back, conversion to a prime's base, the compact tables and the polynomials for powers of 2. Answers are compared with the full coefficient wherever it can be formed. When every part is long, they're compared with slow versions, known identities and a few answers from other programs. Each kind of compact table is tried at the largest size that it serves, up to 2^32, and the float helpers at their stated limits.
- **When a short coefficient gets a table.** Tests limit the bytes that a series builds by the work of doing without, and show that a long series gets its table, and that this doesn't crowd out the others later. The times themselves are only measured, by bench/short.stet.
- **A short coefficient's units when it has no tables,** and so its answers. They're compared with the full coefficient, for moduli and bases up to the largest Int, and with carries that run far into the largest part.
- **Every unit of a ratio.** Answers are compared with the exact fraction wherever it can be formed. Long factorials are compared with slow versions, for each compact form of table and the plain one, and long ratios with multinomials and known identities.
- **`to_ratio`, and that `product` and `quotient` multiply or divide the right ratios, the right way round.** So is that a step doesn't copy the running value.
- **That a failure reaches the caller unchanged.** The size in `TablesTooLarge` and the prime in `SharedPrime` are proved where they're worked out, but not in every call that passes them on.
- **How much a ratio needs:** that what cancels adds nothing, that the order of the lists doesn't matter, and that the table which is planned reaches just to the largest argument. Only the function that sizes it is proved.
- **That a factor above 37 is prime.** Remainders and endings rest on this through their counts and units, and so do a ratio's counts and failures.
- **That earlier questions change no answer and no plan.** Series of long questions are compared with fresh calls, and higher and lengthened tables with a slow version.
- **That questions asked in turn soon stop building tables,** if one table for each prime could serve them all, and that rising arguments seldom need a new one.
- **That smaller arguments don't get a much larger table** than the longest ones would.
- **That the heap holds no more than the lists that the proofs count.** Each form of table is compared, to the byte, with what building it asks of the heap. Tests also run each under a limit on the heap, with 8 KB for everything else.
- **That many parts' working memory doesn't multiply with the primes.** Each kind of question is asked under a limit on the heap, and test/many_parts.stet asks about a million parts.
- **That the coefficient or fraction is never formed.** Arguments of hundreds of digits are answered under those same limits, and test/work.stet asks about ones of 10,000 digits. No bound on the work is proved.

Checked at run time, by a panic:
- Indexes and arithmetic that the compiler couldn't prove safe.
- That a short coefficient's smaller parts fit in 64 bits when they're read back.
- That a number which is inverted has an inverse, and that the digits lost in a long addition come to a whole number of carries.

## How it works
| File in src/ | Its job |
|-|-|
| primes.stet | Factors the modulus |
| parts.stet, limbs.stet | Hold the arguments, cut into chunks for vector code |
| words.stet, rows.stet | Write them in a prime's base, by exact arithmetic on rows of floats |
| carries.stet, zeros.stet | Count carries, which is how often the prime divides the coefficient (Kummer's theorem) |
| fraction.stet | Holds a ratio as an exponent for each factorial, and counts how often a prime divides it (Legendre's formula) |
| factorials.stet, table_cache.stet | Plan and keep tables of factorials with the prime removed |
| twos.stet, tiny.stet, logarithms.stet, checkpoints.stet, products.stet | The forms of table: for powers of 2, powers up to 64, higher powers, large primes, and the rest |
| unit.stet | Finds the rest of the coefficient or ratio from a table (Granville's theorem) |
| short.stet | Finds the same for a short coefficient with no table, from its few factors, and reckons how long that takes |
| residues.stet | Takes a question through those steps for each prime |
| shares.stet, modular.stet, divisor.stet | Join the primes' pieces (the Chinese remainder theorem) |
| meaning.stet, legendre.stet, congruence.stet, proofs/ | Define the answers and prove lemmas. Nothing in them runs |
