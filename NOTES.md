# Notes

## Open questions about the spec
None.

## Rules that must always hold
1. A remainder is the one that I'd get by dividing the full coefficient, even if the modulus has
   repeated prime factors. For a ratio, it's that of the exact fraction in lowest terms, however I
   wrote it.
2. A divisibility count and the final nonzero digits are those of the full coefficient, or of that
   fraction, too. A count is exact, however long it is.
3. If a prime's count shows that its share of the remainder is zero, no table is built for it.
4. The tables never take more memory than I allowed, and a refusal rests on their real sizes. A
   question that needs more is refused before anything is built for it, unless rule 9 covers it.
   An allowance above 2^40 bytes counts as 2^40, and that's what a refusal gives as the allowance.
5. What I asked earlier never changes an answer, a refusal, or the size that a refusal gives.
6. The coefficient or fraction is never formed. Apart from building tables, the work depends on how
   many arguments there are and how long, and not on how large.
7. A question that was answered when tables counted at 4 or 8 bytes a window still gets the same
   answer with the same allowance, up to 2^40.
8. If a fraction's denominator in lowest terms shares a prime with the modulus or the base, I get a
   failure that gives the least such prime, and never a number. That's so even if other shares are
   zero or the tables wouldn't fit, and it builds no table and drops none.
9. A short coefficient is never refused for memory, whatever the allowance. It's short if its parts,
   leaving out one largest, add up to at most 1,000, and the parts of C(n, k) are k and n − k. If
   its tables don't fit, it's answered with none built and none dropped.
10. A series of questions about short coefficients takes at most about four times as long as with an
    allowance of 0, by single calls or kept ones. A short coefficient never gets a kept table
    dropped, unless a new one serves all that the old one did. Where its tables fit beside the kept
    ones and repay their building, a long series gets them.
11. With very many parts, the working memory doesn't multiply with the number of primes.

## Other rules
- A table counts at the most that it holds at once while it's built. A question needs the sum of
  that over its tables, each for the power that its own count leaves. Unless it's about a short
  coefficient, it's refused exactly when the sum is above the allowance. A later tuning may change
  what a question needs.
- If a short coefficient's tables aren't within the allowance together, it uses none of them.
  Otherwise each prime uses a kept table only where that's reckoned quicker than multiplying. Times
  are reckoned from the arguments and never measured, so a series always builds the same tables.
- A short coefficient's missing tables are built together, once the time that short coefficients
  have lost for want of tables would pay for them. So the question that builds one can be slow.
- A short coefficient's table may take room that was only set aside for an earlier question's.
- A ratio is never short, even if it's made from short coefficients, or by `to_ratio` from just one.
- A ratio needs at most one table for each odd prime, which reaches no further than its largest
  argument. A factorial that's both above and below cancels first, across products and quotients
  too, and 0! and 1! need nothing. The order of its lists changes no answer, refusal or size.
- A binomial or multinomial in a product or a quotient counts as its factorials. So it may need a
  table where it needed a smaller one, or none, when it was asked about alone.
- If too many final digits are asked for, that's the failure, whatever the ratio is.
- The allowance counts only table entries, and the lists that a table is built with. Besides the
  working copies that README.md gives, a few hundred bytes that describe each table are outside it,
  and so are about 150 KB of constants in the program itself.
- When the primes share one copy of many parts, it may have to be written twice for a prime, so such
  a question can take half as long again as it would with a copy for each.
- A dropped table is freed at once, but the runtime may be slow to return its pages to the system,
  so the process can stay above the allowance for a while.
- Growth that's only for speed is no part of the need, and happens only where the allowance has room
  for it beside the other tables. That's lengthening a well-used table, and rounding a plain one up
  to a power of two entries.
- Building a table may take time in proportion to its size. For a power with no compact form, such
  as 257^3 or any above 2^32, that grows with n until n reaches the power.
- Where one table within the allowance could serve two questions, asking them in turn doesn't keep
  rebuilding tables. So a table may be for a higher power than its question needs.
- When any other question's tables don't fit beside the kept ones, those that were built for short
  coefficients are dropped, and if that isn't enough, all the rest. If there's room, those that
  replace them serve the earlier questions too, so a small question can be the one that builds a
  large table.
- Only trailing zeros are dropped from the final digits, so the last three of 1,204,000 are 204.
- Every coefficient is 0 modulo 1, and a multinomial of no parts is 1.
- If a coefficient has fewer digits than were asked for, all of them are returned.
