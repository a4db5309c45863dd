fn Products.entry_list(self, size: Size) -> List<Int> {
  List.filled_by(size, at => Int(@entry(at)))
}

test "a table skips the multiples of its prime, and negates every other entry" {
  expect Products(PrimePower(3, 2), 9).entry_list(9) == [1, 8, 2, 7, 8, 5, 4, 8, 8]
}

test "narrow and wide tables match a plain product" {
  (prime, exponent) =
    each((3, 1), (3, 2), (3, 20), (3, 21), (3, 39), (7, 3), (101, 1), (4_294_967_311, 1))
  power = PrimePower(prime, exponent)
  size = min(each(1, 2, 4, 8, 1024), power.value)
  var expected: List<Int> = [1], product = i128(1)
  for number in 1..size {
    if number % prime != 0 { product = product * number % power.value }
    expected.push(Int(if number % 2 == 0 { product } else { power.value - product }))
  }

  expect Products(power, size).entry_list(size) == expected
}
