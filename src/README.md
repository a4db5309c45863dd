# How the package works
For each prime of the modulus, it finds how often the prime divides the number (the *count*) and the last digits of what's left (the *unit*). Then it joins those. residues.stet lists the steps.

| File | Its job |
|-|-|
| primes.stet | Factors the modulus |
| parts.stet, limbs.stet | Hold the arguments, cut into chunks for vector code |
| words.stet, rows.stet | Write them in a prime's base, by exact arithmetic on rows of floats |
| carries.stet, zeros.stet | Count carries, which is how often the prime divides the coefficient (Kummer's theorem) |
| additions.stet | Keeps each prime's addition, and lends one working copy among them if there are many parts |
| fraction.stet | Holds a ratio as an exponent for each factorial, and counts how often a prime divides it (Legendre's formula) |
| factorials.stet | Plans tables of factorials with the prime removed, and chooses their forms |
| tiny.stet, logarithms.stet, checkpoints.stet, products.stet | Hold the forms: for powers up to 64, higher powers, large primes, and the rest |
| table_cache.stet, table_cache/ | Keep tables within the allowance |
| table_use.stet | Decides whether a coefficient uses its tables |
| unit.stet | Finds a unit from a table (Granville's theorem) |
| twos.stet, short.stet | Find one with no table, for a power of 2 and for a short coefficient |
| residues.stet, residues/ | Take a question through those steps for each prime |
| shares.stet, modular.stet, divisor.stet | Join the primes' pieces (the Chinese remainder theorem) |
| meaning.stet, legendre.stet, congruence.stet, proofs/ | Define the answers and prove lemmas. Nothing in them runs |

## Words
- A *share* is one prime's power in the modulus.
- Only a coefficient is *short*, as the package's README defines it. A part is *small* or *long* (parts.stet).
- A *chunk* is 44 bits of a long part, and a *word* is as many digits in a prime's base as fit in 48 bits. A *row* is eight of either.
- A *window* is the few digits of a number that choose an entry in a table.
- A *shape* describes a table before it's built, and a question's *plan* has a shape for each prime that needs one.
- A *Ratio* is the public type, and a *Fraction* is what it holds unless it's zero.

## The sizes of tables
Say that the modulus has the factor p^e, and that p divides the number c times once any zeros are dropped. If p is odd and c is less than e, it needs a table for p^(e − c).
- A plain table has that many entries, or n + 1 if that's fewer, where n is the total of the parts or a ratio's largest argument. An entry takes 4 bytes, or 8 if the power is above 2^32.
- Many powers up to 2^32 have a compact form, which is used wherever it takes no more than the plain one. That of a prime from 2^13 up takes a quarter as many bytes as the prime. That of a higher power never needs more than 1.5 MB.
- The table for 5^9 needs 2,654 bytes. If it's well used and there's room, it's lengthened to 125 KB, which is quicker to read.

## Benchmarks
bench/main.stet times each kind of question, and bench/counting.stet times a million mixed ones. bench/short.stet shows whether the estimates in short.stet and factorials.stet suit a machine.
