# Reviews

## 2027-01-09, of 7d29552
**No bug was found.**

### What I tried
I called the package from a program that isn't committed, and compared it with a separate model in Python and C, or with the full number for most short coefficients.
- **About 400,000 mixed questions,** built natively, without AVX-512, and for JavaScript. They had up to 40 parts of up to 4,000 bits, near powers of 2 and of the prime, with long runs of one digit, and with few carries or none. Kept and fresh calls always agreed, no short coefficient was refused, and a failure left the tables' size alone. Where a refusal gave up to 20 MB, that much was enough, and a byte less wasn't. Some 6,000 more answers were too costly for the model to check.
- **Tables.** Every power of every odd prime below 66,000 is allowed or refused as README.md says, and those that are allowed answered rightly. So did long arguments under 3^20, 65,521^2, 2^62, 1,000,000,007 and 4,294,967,291, and with lengthened tables.
- **Factoring.** 68,000 moduli, among them strong pseudoprimes, powers of large primes and 2^63 − 1.
- **Time.** Arguments of 100,000 digits, a million parts, 100,000 factorials in a ratio, and a ratio squared 5,000 times. No question took over 1.4 s. Rising, falling and shuffled arguments didn't make a kept Modulus keep rebuilding.

### For the owner to decide
NOTES.md names each of these, so I don't count them as bugs. They could still hurt a user.
1. **Should a single call build a large table for a short coefficient?** Adding up `binomial(n, 2).remainder(1_000_000_007)` for the 2,000 values of n from 16,000,000 takes **116 s** and 64 MB. With `max_table_bytes: 0` it gives the same sum in 0.08 s, and a kept Modulus takes 0.1 s. From n = 2^24 up it's quick again, since the table no longer fits. The ticket allows this, but these are just the sums that it's about.
2. **Should the allowance cover working copies?** Take the multinomial of 10^100, 7^100 and a million random parts below 2^20. Its last nonzero digit in base 614,889,782,588,491,410 (the first 15 primes), with an allowance of 10,000 bytes, took the process from 104 MB to 926 MB.
3. **Should a table that no machine could hold be refused, whatever the allowance?** With `max_table_bytes: 1 << 56`, as someone might write for "no limit", asking for the last 33 digits of (10^100)! in base 3 ends the program, out of memory.

### What README.md calls proved
In a copy, I made four slips at once, and all 321 claims were still proved, though 25 tests failed. A coefficient's refusal gave a size of 1, `Ratio.remainder` gave 4 as the shared prime, `quotient` swapped its operands, and `to_ratio` turned a coefficient upside down. README.md now says that those steps are only tested. It also said that nothing is built if the kept tables cover a question, but one may be lengthened then, as from 1,404 to 125,404 bytes for nine decimal digits.
