# Notes

## Open questions about the spec
- **How large is a "modest" modulus?** Any positive Int is taken, so up to 2^63 - 1. What limits it
  in practice is the memory allowance.
- **Is the allowance for each table, or for all of them?** For all that one answer needs, together.
  The spec gives no amount, so the caller sets it, and it's 64 MiB otherwise.
- **Should a table count against the allowance at its real size?** It counts at its planned size, of
  an entry for each window, though most tables are kept in a far smaller form. So some questions
  are refused whose real tables would fit. By default, 11 final digits are refused as needing 195
  MB, and would take under 200 KB. Counting the real size would answer those, but refusals would
  then depend on which powers have a compact form, and could change with each tuning.
- **May a table be for a higher power than its question needs?** No, it's only for the power that
  the carries leave. So if two questions' tables don't fit together, asking them in turn rebuilds
  one each time. Modulo 3^39, C(3^14, 1) and C(10, 1) in turn take 25 ms each by default, and no
  time to speak of with twice the allowance. One table of the highest power would serve both.
- **Do "final nonzero digits" skip the zeros between digits?** No. Only the trailing zeros are
  dropped, so the last three of 1,204,000 are 204.

## Rules that must always hold
1. A remainder is the one that I'd get by dividing the full coefficient, even if the modulus has
   repeated prime factors.
2. A divisibility count and the final nonzero digits are those of the full coefficient too.
3. If the carries show that a prime's share of the remainder is zero, no table is built for it.
4. The tables never take more memory than I allowed. A question that needs more is refused before
   anything is built for it.
5. What I asked earlier never changes an answer, or whether a question is refused.
6. The coefficient is never formed, so the work depends on how long my arguments are, and not on
   how large.

## Other rules
- The allowance counts only table entries, and the lists that a table is built with. Working copies
  of the arguments, a few times their own size for each prime and at least 64 bytes a part, are
  outside it, and a Modulus or an Ending keeps that memory for its next question. So are about 150
  KB of constants in the program itself.
- The allowance is taken on trust. If it's more than the machine has, a table can run it out of
  memory.
- A table that needn't cover its whole prime power is rounded up to a power of two entries, and the
  rounded size is what counts against the allowance.
- Building a table is work beyond rule 6, in proportion to the table's size. For a power with no
  compact form, such as 257^3 or any above 2^32, that grows with n until n reaches the power.
- When a new question's tables don't fit beside the kept ones, all the kept ones are dropped.
- Every coefficient is 0 modulo 1, and a multinomial of no parts is 1.
- If a coefficient has fewer digits than were asked for, all of them are returned.
