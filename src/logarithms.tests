import random
import ../tests/helpers/internals { parts_of }
import ../tests/helpers/samples { any_parts }
import ./carries { Addition }
import ./products

fn table_for(power: PrimePower) -> Logarithms {
  Logarithms(power, low_digits_for(power, 4 * power.value) else panic("the power suits logarithms"))
}

test "the first level gives every entry of the plain table" {
  (prime, exponent) =
    each((3, 4), (3, 5), (3, 7), (3, 10), (5, 3), (5, 4), (5, 6), (7, 3), (7, 5), (11, 2), (29, 3))

  power = PrimePower(prime, exponent)
  logarithms = table_for(power)
  products.each_entry(power, power.value, (window, entry) => {
    expect logarithms.antilogarithm(logarithms.add(0, window), 0) == entry
  })
}

test "in a table too long to list, each entry follows from the one before" {
  // For 40,487, the least primitive root isn't one for its square.
  (prime, exponent) = each(
    (3, 13),
    (3, 16),
    (3, 20),
    (5, 9),
    (5, 10),
    (5, 12),
    (7, 9),
    (13, 8),
    (37, 6),
    (251, 3),
    (251, 4),
    (40_487, 2),
    (65_521, 2),
  )
  power = PrimePower(prime, exponent)
  logarithms = table_for(power)
  var rng = random.new(power.value)
  for _ in 0..300 {
    window = 1 + rng.below(power.value)
    factor = if window % prime == 0 { 1 } else { window }
    expect logarithms.antilogarithm(logarithms.add(0, window), logarithms.add(0, window - 1))
      == power.value - factor
  }
}

test "a longer level gives the same answers, within the plain table's bytes" {
  (prime, exponent) =
    each((3, 4), (3, 6), (3, 13), (3, 16), (5, 3), (5, 6), (5, 9), (13, 3), (17, 4))
  power = PrimePower(prime, exponent)
  first = table_for(power)
  var longer = copy first, rng = random.new(power.value)
  longer.lengthen(1 << 30)
  expect longer.bytes() + 8 * first.level.entries.size <= 4 * power.value or longer.best_stride == 1
  for _ in 0..20 {
    parts = parts_of(any_parts(edit rng, prime, 1 + rng.below(1000)))
    var addition = Addition(prime, exponent)
    _ = addition.count_carries(parts, Int.max_value())
    if addition.int_parts(parts) is some(ints) {
      expect longer.read_ints(ints) == first.read_ints(ints)
    } else {
      (radix, columns) = (addition.radix(), addition.columns)
      expect longer.read_columns(radix, columns) == first.read_columns(radix, columns)
    }
  }
}

test "a table is lengthened only once it has had enough use" {
  var logarithms = table_for(PrimePower(5, 6)), addition = Addition(5, 6), rng = random.new(1)
  _ = addition.count_carries(
    parts_of(List.filled(2, samples.random_part(edit rng, 3000))),
    Int.max_value(),
  )
  (radix, columns) = (addition.radix(), addition.columns)
  expected = logarithms.read_columns(radix, columns)
  expect not logarithms.count_reads(radix, columns)
  for _ in 0..15 {
    if logarithms.count_reads(radix, columns) { logarithms.lengthen(1 << 30) }
    expect logarithms.read_columns(radix, columns) == expected
  }

  expect logarithms.level.stride == 4
}

test "a table is lengthened only as far as there's room for both levels" {
  // The first level and the powers take 284 bytes, and a stride of 2 takes 1,000 more.
  (max_bytes, stride) = each((0, 1), (1283, 1), (1284, 2), (25_283, 2), (25_284, 4), (1 << 30, 4))
  var logarithms = table_for(PrimePower(5, 6))
  logarithms.lengthen(max_bytes)
  expect logarithms.level.stride == stride
}

test "a power is turned down if a piece of its windows wouldn't fit in 16 bits" {
  (prime, exponent) = each((3, 21), (5, 13), (7, 11), (257, 3), (257, 4), (65_537, 2))
  expect low_digits_for(PrimePower(prime, exponent), 4 * prime.pow(exponent)) is none
}

test "a batch of the largest entries is added exactly" {
  var logarithms = table_for(PrimePower(65_521, 2))
  (order, top) = (logarithms.order.value, logarithms.high.value - 1)
  logarithms.level.entries.fill(pack(u32(order - 1), u16(top), u16(top)))
  cuts = [[u64(top * piece_limit + top); lanes]; max_batch]
  one = i128(order - 1) + i128(logarithms.cycle.value) * top * (top + top * top)
  expect logarithms.add_all(order - 1, cuts, cuts) == (order - 1 + one * max_batch * lanes) % order
}

test "each entry of a longer level is the sum of those that it stands for" {
  // Both sides are quadratics in a, so if they agree at three values, they agree at all.
  (prime, exponent) = each((3, 6), (3, 13), (5, 9), (13, 5), (17, 4))
  first = table_for(PrimePower(prime, exponent))
  var longer = copy first
  longer.lengthen(1 << 30)
  for window in 0..3 * longer.level.size.value {
    var sum = 0
    for place in 0..longer.level.stride { sum = first.add(sum, window / prime.pow(place)) }
    expect longer.add(0, window) == sum
  }
}
