# binomod
Finds remainders, divisibility counts and final nonzero digits of binomial and multinomial coefficients whose arguments are hundreds of digits long, without forming the coefficient. The modulus may be composite, and may have repeated prime factors.

Add it with `stet add DIR local/binomod`, where DIR is this folder.

```stet
import big { Nat }
import local/binomod { Modulus }

fn main() {
  n = Nat.from_u64(7).pow(300)  // Nat.parse_decimal reads one from text.
  selections = binomod.binomial(n, Nat.from_u64(3).pow(300))
  Console.print("{selections.remainder(1_000_000)}")  // 0
  if selections.times_divisible_by(10) is some(zeros) { Console.print("{zeros}") }  // 110
  if selections.last_nonzero_digits(6) is some(digits) { Console.print(digits.zero_pad(6)) }  // 297408

  // A Modulus keeps its tables for the next coefficient.
  var modulus = Modulus(134_456, max_table_bytes: 1 << 20)
  Console.print("{modulus.remainder_of(binomod.multinomial([n, n, n]))}")  // 7552
}
```

| Call | What it gives |
|-|-|
| `binomial(n, k)` | A Coefficient, which holds its arguments and no answers. It's zero if k is more than n. |
| `multinomial(parts)` | The Coefficient (a + b + …)! / (a! b! …). For n!, pass n ones. |
| `c.remainder(modulus)` | Its remainder, for any positive Int. |
| `c.times_divisible_by(base)` | How many times a base of 2 or more divides it, or none if it's zero. This needs no table. |
| `c.last_nonzero_digits(count, base = 10)` | The last digits before its trailing zeros, as a number, or none if it's zero. It fails with `TooManyDigits` unless base^count fits in an Int. |
| `Modulus(modulus)`, then `remainder_of(c)` | Remainders of many coefficients, with the factors and tables kept. |
| `Ending(count, base = 10)`, then `digits_of(c)` | The same, for final nonzero digits. |

A modulus or count below 1, or a base below 2, is the caller's mistake, and panics. Test one from outside with `Positive.of(x)` or `Base.of(x)`. demo/main.stet is a longer example.

## Memory
`remainder`, `last_nonzero_digits`, `Modulus` and `Ending` take `max_table_bytes`, which is 64 MiB by default. Each table counts against that at its planned size, given below. If one answer's tables together come to more, the call builds nothing, and fails with `TablesTooLarge`, which says how many bytes they need. A Modulus or an Ending tells how much of the allowance it uses now by `table_bytes()`.

Say that the modulus has the factor p^e, and the parts carry c times when they're added in base p.
- If c is at least e, the remainder modulo p^e is zero, and p gets no table.
- Otherwise its table is planned with at most p^(e - c) entries, and never more than twice n. An entry takes 4 bytes, or 8 if p^(e - c) is above 2^32.

So the default allows any modulus up to 2^24, and up to 10 final decimal digits, whatever the arguments. A larger prime such as 1,000,000,007 fits while n is below 2^24, and beyond that can need an allowance of up to 4 GB.

A table never takes more than was planned, and one that covers its whole power usually takes far less. The table for 5^9 is planned at 7.8 MB and takes 125 KB, that of a large prime takes a sixteenth of its plan, and a power of 2 needs none.

## Speed
These are from bench/main.stet, for arguments of 500 digits, on one core of an EPYC server with AVX-512. The time grows with the square of the arguments' length, and the last six digits take 5 ms at 100,000 digits.

| Question | Time |
|-|-|
| A remainder modulo 10^6 that the carries show to be zero | 40 ns |
| A remainder modulo 3^10 with no carries, once its table is built | 0.7 µs |
| How many times 10 divides it | 0.3 µs |
| The last six nonzero digits, once the table is built | 0.7 µs |
| Building the table for 1,000,003 | 0.1 ms |
| Factoring a modulus with two 32-bit primes | 1 ms |

bench/counting.stet asks a million mixed questions in under 0.4 s and 2.6 MB, or in 0.65 s with only AVX2. Long arguments are worked on by fused multiply-adds, so expect them to be much slower on a target that has to emulate those, such as JavaScript or Wasm.

## What's proved, and what's tested
Proved:
- The tables that are kept never add up to more than the allowance, counting each at its planned size. That a table takes no more than its planned size is only tested.
- A set of tables is refused exactly when their planned sizes add up to more than the allowance, whatever is already kept. A refusal builds no table, and drops none. Choosing which tables an answer needs, and skipping this step when they're all kept already, are only tested.
- Reducing, adding and multiplying one integer at a time in src/modular.stet give the exact remainder. The faster arithmetic that most of the work uses, in floats and by reciprocals, is only tested.

Only tested:
- That remainders, counts and final digits are right. They're compared with the full coefficient wherever it can be formed. When every part is long, they're compared with slow versions, known identities and a few answers from Python.
- That a prime whose carries show a zero gets no table, and that earlier questions don't change an answer.
- Factoring, inverses, conversion to a prime's base, and that each compact table agrees with a plain product.

Indexes and arithmetic that the compiler couldn't prove safe are checked at run time.

## How it works
| File in src/ | Its job |
|-|-|
| primes.stet | Factors the modulus |
| parts.stet, limbs.stet | Hold the arguments, cut into chunks for vector code |
| words.stet, rows.stet | Write them in a prime's base, by exact arithmetic on rows of floats |
| carries.stet, zeros.stet | Count carries, which is how often the prime divides the coefficient (Kummer's theorem) |
| factorials.stet, table_cache.stet | Plan and keep tables of factorials with the prime removed |
| twos.stet, tiny.stet, logarithms.stet, checkpoints.stet, products.stet | The forms of table: for powers of 2, powers up to 64, higher powers, large primes, and the rest |
| unit.stet | Finds the rest of the coefficient from a table (Granville's theorem) |
| residues.stet, modular.stet, divisor.stet | Join the primes' pieces (the Chinese remainder theorem) |
