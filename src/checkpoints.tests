import random
import ../tests/helpers/internals { parts_of }
import ../tests/helpers/nats { nat }
import ../tests/helpers/samples
import ../tests/models/plain { Factorials }
import ./carries { Addition }
import ./primes { PrimePower }
import ./products

test "checkpoints give every entry of the plain table" {
  prime = each(8209, 8219, 8221, 8231, 8263, 8273, 65_537)
  checkpoints = Checkpoints(prime)
  products.each_entry(PrimePower(prime, 1), prime, (digit, entry) => {
    var own: u64 = 1, other: u64 = 1
    checkpoints.multiply(edit own, edit other, digit)
    expect own == entry * other % u64(prime)
  })

  expect checkpoints.bytes() < prime / 3
}

test "long parts match the slow version" {
  prime = each(8209, 8219, 65_537, 70_001)
  (checkpoints, slow) = (Checkpoints(prime), Factorials(prime, prime))
  var rng = random.new(prime), addition = Addition(prime, 1)
  for _ in 0..10 {
    numbers =
      List.filled_by(2 + rng.below(3), _ => samples.random_part(edit rng, 100 + rng.below(900)))
    carries = addition.count_carries(parts_of(numbers), Int.max_value())
    unsigned = Int(checkpoints.read_columns(addition.radix(), addition.columns))
    expect (carries, if carries % 2 == 0 { unsigned } else { prime - unsigned })
      == slow.split(numbers)
  }
}

test "long parts may have digits at the ends of the table, and on each side of its fold" {
  prime = each(8209, 8219)
  (checkpoints, slow) = (Checkpoints(prime), Factorials(prime, prime))
  var addition = Addition(prime, 1)
  for digit in [1, 7, 8, 9, prime / 2 - 1, prime / 2, prime / 2 + 1, prime - 1] {
    numbers = [nat(digit).mul(nat(prime).pow(9)), nat(prime).pow(9).mul(nat(prime + 3))]
    carries = addition.count_carries(parts_of(numbers), Int.max_value())
    unsigned = Int(checkpoints.read_columns(addition.radix(), addition.columns))
    expect (carries, if carries % 2 == 0 { unsigned } else { prime - unsigned })
      == slow.split(numbers)
  }
}
