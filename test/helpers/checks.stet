// What the scripts share. Their expected answers came from Python's integers: by the full
// coefficient where it can be formed, and otherwise by splitting factorials. For the primes above
// 10^9, they came from Lucas's theorem and a plain running product.

import big { Nat }

pub data WrongAnswer { question: Text, answer: Int?, expected: Int }

pub fn check(question: Str, answer: Int?, expected: Int) {
  if answer != expected { fail WrongAnswer { question, answer, expected } }
}

pub fn power(base: u64, exponent: Size) -> Nat { Nat.from_u64(base).pow(exponent) }
