# Notes

## Open questions about the spec
- Is case 3 of the ticket "Tidy the package" a slip? It gives 295,385,386,496 as the first answer,
  but those are the digits of C(7^30 + 1, 1,000). The full C(7^30, 1,000) ends in 145,919,866,368,
  so by rule 1 that's still the answer. The case's sum is right for j from 0 to 999.

## Rules that must always hold
1. **Answers.** A remainder, a divisibility count and the final nonzero digits are those of the full
   coefficient, even if the modulus has repeated prime factors. For a ratio, they're those of the
   exact fraction in lowest terms, however I wrote it. A count is exact, however long it is.
2. **Shared primes.** If a fraction's denominator in lowest terms shares a prime with the modulus or
   the base, I get a failure that gives the least such prime, and never a number. That's so even if
   other shares are zero or the tables wouldn't fit, and it builds no table and drops none.
3. **Zero shares.** If a prime's count shows that its share of the remainder is zero, no table is
   built for it.
4. **The allowance.** The tables never take more memory than I allowed. A question needs the sum of
   its tables' real sizes, and unless it's about a short coefficient, it's refused exactly when that
   is above the allowance, before anything is built for it. An allowance above 2^40 bytes counts as
   2^40, and that's what a refusal gives as the allowance.
5. **Earlier questions.** What I asked earlier never changes an answer, a refusal, or the size that
   a refusal gives.
6. **Work.** The coefficient or fraction is never formed. Apart from building tables, the work
   depends on how many arguments there are and how long, and not on how large.
7. **Short coefficients.** A coefficient is short if its parts, leaving out one largest, add up to
   at most 1,000. The parts of C(n, k) are k and n − k, and a ratio is never short.
   - It's never refused for memory. If its tables aren't within the allowance together, it's
     answered with none used, built or dropped.
   - A series of them takes at most about four times as long as with an allowance of 0, by single
     calls or kept ones. A kept table is used only where that's reckoned quicker than multiplying.
     The missing ones are built together, once the time lost for want of tables would pay for them,
     so a long series gets them if they fit beside the kept ones, and the question that builds them
     can be slow. Times are reckoned from the arguments and never measured, so a series always
     builds the same tables.
   - It never gets a kept table dropped, unless a new one serves all that the old one did. It may
     take room that was only set aside, and its tables are the first to go when others need room.
8. **Many parts.** With very many parts, the working memory doesn't multiply with the number of
   primes. They share one copy of the parts, so a question can take half as long again.

## Other rules
- A table's real size is the most that it holds at once while it's built, for the power that its
  prime's count leaves. That's at most 4 bytes for each number up to that power, or up to n if
  that's less, and 8 if the power is above 2^32.
- The allowance leaves out a few hundred bytes that describe each table, and about 150 KB of
  constants. A dropped table is freed at once, but the runtime may be slow to return its pages.
- A ratio needs at most one table for each odd prime, which reaches no further than its largest
  argument. A factorial that's both above and below cancels first, across products and quotients
  too, and 0! and 1! need nothing. The order of its lists changes no answer, refusal or size.
- A binomial or multinomial in a product or a quotient counts as its factorials. So it may need a
  table where it needed a smaller one, or none, when it was asked about alone.
- If too many final digits are asked for, that's the failure, whatever the ratio is.
- Growth that's only for speed is no part of the need, and happens only where the allowance has room
  for it beside the other tables. That's lengthening a well-used table, and rounding a plain one up
  to a power of two entries.
- Building a table may take time in proportion to its size. For a power with no compact form, such
  as 257^3 or any above 2^32, that grows with n until n reaches the power.
- When the tables that a question must have don't fit beside the kept ones, those are dropped. If
  there's room, the new ones serve the earlier questions too, so that asking in turn doesn't keep
  rebuilding tables. So a small question can be the one that builds a large table, or one for a
  higher power than it needs.
- Only trailing zeros are dropped from the final digits, so the last three of 1,204,000 are 204. If
  there are fewer digits than were asked for, all of them are returned.
- Every coefficient is 0 modulo 1, and a multinomial of no parts is 1.
