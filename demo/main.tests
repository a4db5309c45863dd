import system { FakeLog, FakeStdout }

// The numbers were checked with a separate program in Python.
test "the demo prints its answers" {
  var stdout = FakeStdout.new()
  code = with Console = edit stdout, Log = FakeLog.new() { main() }
  expect code == 0
  expect stdout.out.utf8_lossy().lines() == [
    "C(7^300, 3^300) ends in 297408 and then 110 zeros",
    "mod 10^18, it's 0",
    "ways to deal 2 hands of 7^300 cards, mod 134456: 3432",
    "ways to deal 3 hands of 7^300 cards, mod 134456: 7552",
    "ways to deal 4 hands of 7^300 cards, mod 134456: 8256",
    "18 digits are refused: the tables need 30517578125000 bytes, but max_table_bytes is 67108864",
    "the last nonzero digits of (10^100)! are 473738735616",
    "the Catalan number for 7^300, mod 7^5: 3432",
    "the chance of two hearts, mod 998244353: 382190973",
    "mod 1000, there's no answer: the denominator shares the prime 2 with the modulus or the base",
  ]
}
