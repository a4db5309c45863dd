import ../tests/helpers/internals { parts_of }
import ../tests/helpers/nats { nat }

fn in_order(take numbers: List<Nat>) -> List<Nat> {
  numbers.sort_with((a, b) => a.compare(b) < 0)
  numbers
}

test "the parts that aren't zero come back as they went in" (
  long: List<List<u64>>,
  small: List<u32>,
) {
  numbers = long.map(part => Nat.from_limbs(part)) + small.map(part => nat(part))
  parts = parts_of(numbers)
  expect in_order(parts.numbers()) == in_order(numbers.filter(number => not number.is_zero()))

  var total = Nat.zero()
  for number in numbers { total = total.add(number) }
  expect parts.total_bits == total.bit_length()
  expect parts.binary_carries == numbers.sum(number => number.count_ones()) - total.count_ones()
}

test "a part is small only while the small ones fit in a chunk together" {
  half = nat(1 << 43)
  parts = parts_of([half, half, nat(5), nat(1).shl(352)])
  expect parts.small == [1 << 43, 5] and parts.small_total == (1 << 43) + 5
  expect parts.long_count() == 2 and parts.long(0).size == 2 and parts.long(1).size == 1
}

test "a coefficient is short if its parts, but for one largest, add up to at most 1,000" {
  (numbers, is_short_one) = each<(List<Int>, Bool)>(
    ([], true),
    ([5000], true),
    ([1000, 1000], true),
    ([1001, 0, 1000], true),
    ([1001, 1001], false),
    ([500, 500, 500], true),
    ([500, 501, 501], false),
    ([(1 << 44) - 1, 400, 600], true),
    ([400, 1 << 60, 601], false),
    (List.filled(1001, 1), true),
    (List.filled(1002, 1), false),
  )

  expect parts_of(numbers.map(number => nat(number))).has_short_coefficient == is_short_one
}

test "a part isn't taken for its lowest limb" {
  wide = nat(1).shl(64).add(nat(2))
  expect parts_of([wide, nat(1000)]).has_short_coefficient
  expect not parts_of([wide, nat(1001)]).has_short_coefficient
}

test "bits can be read from any place" (limbs: [u64; 7], place: u16) {
  number = Nat.from_limbs(limbs).add(nat(1).shl(64))
  expected = number.shr(place % 800).low_bits(64).to_u64()
  expect bits_at(parts_of([number]).long(0), place % 800) == expected
}
