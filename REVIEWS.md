# Reviews

## 2027-01-09, of 7d29552
**No bug was found.**

### What I tried
I called the package from a program that isn't committed, and compared it with a separate model in Python and C, or with the full number for most short coefficients.
- **About 400,000 mixed questions,** built natively, without AVX-512, and for JavaScript. They had up to 40 parts of up to 4,000 bits, near powers of 2 and of the prime, with long runs of one digit, and with few carries or none. Kept and fresh calls always agreed, no short coefficient was refused, and a failure left the tables' size alone. Where a refusal gave up to 20 MB, that much was enough, and a byte less wasn't. Some 6,000 more answers were too costly for the model to check.
- **Tables.** Every power of every odd prime below 66,000 is allowed or refused as README.md says, and those that are allowed answered rightly. So did long arguments under 3^20, 65,521^2, 2^62, 1,000,000,007 and 4,294,967,291, and with lengthened tables.
- **Factoring.** 68,000 moduli, among them strong pseudoprimes, powers of large primes and 2^63 − 1.
- **Time.** Arguments of 100,000 digits, a million parts, 100,000 factorials in a ratio, and a ratio squared 5,000 times. No question took over 1.4 s. Rising, falling and shuffled arguments didn't make a kept Modulus keep rebuilding.

### For the owner to decide
NOTES.md names each of these, so I don't count them as bugs. They could still hurt a user.
1. **Should a single call build a large table for a short coefficient?** Adding up `binomial(n, 2).remainder(1_000_000_007)` for the 2,000 values of n from 16,000,000 takes **116 s** and 64 MB. With `max_table_bytes: 0` it gives the same sum in 0.08 s, and a kept Modulus takes 0.1 s. From n = 2^24 up it's quick again, since the table no longer fits. The ticket allows this, but these are just the sums that it's about.
2. **Should the allowance cover working copies?** Take the multinomial of 10^100, 7^100 and a million random parts below 2^20. Its last nonzero digit in base 614,889,782,588,491,410 (the first 15 primes), with an allowance of 10,000 bytes, took the process from 104 MB to 926 MB.
3. **Should a table that no machine could hold be refused, whatever the allowance?** With `max_table_bytes: 1 << 56`, as someone might write for "no limit", asking for the last 33 digits of (10^100)! in base 3 ends the program, out of memory.

### What README.md calls proved
In a copy, I made four slips at once, and all 321 claims were still proved, though 25 tests failed. A coefficient's refusal gave a size of 1, `Ratio.remainder` gave 4 as the shared prime, `quotient` swapped its operands, and `to_ratio` turned a coefficient upside down. README.md now says that those steps are only tested. It also said that nothing is built if the kept tables cover a question, but one may be lengthened then, as from 1,404 to 125,404 bytes for nine decimal digits.

## 2027-01-09, of df95f18
**One bug was found, which is about time.** No answer was wrong. This review looked where the one above didn't.

### The bug
**A running quotient takes minutes if the running value is the divisor.** This finds 60,000!! from n!! = n! / (n − 1)!!:

```stet
var running = binomod.factorial(Nat.zero())
for n in 1..=60_000 { running = binomod.quotient(binomod.factorial(Nat.from_u64(u64(n))), running) }
Console.print("{running.remainder(1_000_000_007)}")
```

It should print 66487903 in well under a second, since the same ratio takes 0.02 s if it's built with `product(running, …)` and `quotient(running, …)`. It prints the right number after **131 s**. The time grows with the square of the steps: 1 s for 5,000, and 16 s for 20,000. Neither README.md nor NOTES.md says that the side matters, and the compiler gives no warning. It takes thousands of different factorials to show.

### What I tried
- **The ticket's "nothing else changes".** I asked 59,000 mixed questions of this commit and of 5b635c6, from before the ticket. Answers, refusals' sizes and `table_bytes()` were the same, but for the refusals of short coefficients, which all became answers. About 24,000 answers also matched a separate model. Over 40 runs, bench/counting.stet was 2% to 4% slower, which is far less than this machine's noise.
- **As a user gets it.** After `stet add` in a new project, both of README.md's examples print what it says, and a release passes. A release, `--dev`, `--min` and Wasm all agreed with a plain build on the 59,000 questions. Sixteen tasks, each with a copy of one used Ending, agreed with single calls.
- **Raised allowances.** Long arguments were answered rightly from plain tables of up to 7.9 GB, for 257^3, 1,009^3, 5^13 and 7^11.
- **Gaps that NOTES.md and README.md name.** While tables were dropped and rebuilt, the process never passed an allowance of 64 MiB or 1 GiB by more than 10 MB. The last six digits at 100,000 digits take 2.4 s in Wasm and 4.3 s in JavaScript.
- **Ratios built a step at a time,** in a variable, a field and a list, and with arguments that differ only in their high bits. Besides the bug, `running = quotient(running, …) catch _ { continue }` is slow too, at 9 s for 20,000 steps, but there the compiler warns of the copy.

### For the owner to decide
**Should a kept Modulus drop a table to build one for a short coefficient?** Take one `Modulus(10.pow(14))`, and add up its remainders of C(n, 2), where n is i × 9,876,543 % 16,000,000, for i from 1 to 20,000. That takes **401 s**. With an allowance of 0, the same sum takes 0.03 s. Just asking C(8,000,002, 2) and C(12,000,005, 2) in turn costs over 60 ms each time, since each one's table fits, but not both.

The ticket and NOTES.md allow this, so I don't count it as a bug. But it widens the first question above, since keeping a Modulus doesn't always avoid that cost. Other coefficients meet it too: 1,500 random binomials with n below 16,000,000 took 21 s modulo 10^18, against 0.3 s with n below 8,000,000.
