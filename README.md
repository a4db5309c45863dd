# binomod
Finds remainders, divisibility counts and final nonzero digits of binomial and multinomial coefficients whose arguments are hundreds of digits long, without forming the coefficient. The modulus may be composite, and may have repeated prime factors.

Add it with `stet add DIR local/binomod`, where DIR is this folder.

```stet
import big { Nat }
import local/binomod { Modulus }

fn main() {
  n = Nat.from_u64(7).pow(300)  // Nat.parse_decimal reads one from text.
  selections = binomod.binomial(n, Nat.from_u64(3).pow(300))
  Console.print("{selections.remainder(1_000_000)}")  // 0
  if selections.times_divisible_by(10) is some(zeros) { Console.print("{zeros}") }  // 110
  if selections.last_nonzero_digits(6) is some(digits) { Console.print(digits.zero_pad(6)) }  // 297408

  // A Modulus keeps its tables for the next coefficient.
  var modulus = Modulus(134_456, max_table_bytes: 1 << 20)
  Console.print("{modulus.remainder_of(binomod.multinomial([n, n, n]))}")  // 7552
}
```

| Call | What it gives |
|-|-|
| `binomial(n, k)` | A Coefficient, which holds only its arguments. It's zero if k is more than n. |
| `multinomial(parts)` | The Coefficient (a + b + …)! / (a! b! …). For n!, pass n ones. |
| `c.remainder(modulus)` | Its remainder, for any positive Int. |
| `c.times_divisible_by(base)` | How many times a base of 2 or more divides it, or none if it's zero. This needs no table. |
| `c.last_nonzero_digits(count, base = 10)` | The last digits before its trailing zeros, as a number, or none if it's zero. It fails with `TooManyDigits` unless base^count fits in an Int. |
| `Modulus(modulus)`, then `remainder_of(c)` | Remainders of many coefficients, with the factors and tables kept. |
| `Ending(count, base = 10)`, then `digits_of(c)` | The same, for final nonzero digits. |

A modulus or count below 1, or a base below 2, is the caller's mistake, and panics. Test one from outside with `Positive.of(x)` or `Base.of(x)`. demo/main.stet is a longer example.

## Memory
`remainder`, `last_nonzero_digits`, `Modulus` and `Ending` take `max_table_bytes`, which is 64 MiB by default. If one answer's tables would together take more, the call builds nothing, and fails with `TablesTooLarge`, which says how many bytes they need. A Modulus or an Ending tells what it holds now by `table_bytes()`.

Say that the modulus has the factor p^e, and the parts carry c times when they're added in base p.
- If c is at least e, the remainder modulo p^e is zero, and p gets no table.
- Otherwise its table has at most p^(e - c) entries, and never more than twice n. An entry takes 4 bytes, or 8 if p^(e - c) is above 2^32.

So the default allows any modulus up to 2^24, and up to 10 final decimal digits, whatever the arguments. A larger prime such as 1,000,000,007 fits while n is below 2^24, and beyond that can need up to 4 GB.

## Speed
These are from bench/main.stet, for arguments of 500 digits, on one core of a Xeon server. The time grows with the square of the arguments' length, and the last six digits take 0.2 s at 100,000 digits.

| Question | Time |
|-|-|
| A remainder modulo 10^6 that the carries show to be zero | 0.6 µs |
| A remainder modulo 3^10 with no carries, once its table is built | 14 µs |
| The last six nonzero digits, once the table is built | 11 µs |
| Building a table of a million entries | 2.6 ms |
| Factoring a modulus with two 32-bit primes | 1 ms |

## What's proved, and what's tested
Proved:
- The tables that are kept never add up to more than the allowance, counting each at its planned size. That a table takes just its planned size is only tested.
- A set of tables is refused exactly when their planned sizes add up to more than the allowance, whatever is already kept. A refusal builds no table, and drops none. Choosing which tables an answer needs is only tested.
- Reducing, adding and multiplying modulo a number give the exact remainder.

Only tested:
- That remainders, counts and final digits are right. They're compared with the full coefficient wherever it can be formed. When every part is long, remainders and counts are compared with slow versions and known identities, and final digits with a few answers from Python.
- That a prime whose carries show a zero gets no table, and that earlier questions don't change an answer.
- Factoring, inverses, and conversion to a prime's base.

Indexes and arithmetic that the compiler couldn't prove safe are checked at run time.

## How it works
| File in src/ | Its job |
|-|-|
| primes.stet | Factors the modulus |
| radix.stet | Writes the arguments in a prime's base |
| addition.stet, zeros.stet | Count carries, which is how often the prime divides the coefficient (Kummer's theorem) |
| factorials.stet, table_cache.stet | Build and keep tables of factorials with the prime removed |
| unit.stet | Finds the rest of the coefficient from a table (Granville's theorem) |
| residues.stet, modular.stet | Join the primes' pieces (the Chinese remainder theorem) |
