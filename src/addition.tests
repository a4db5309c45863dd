import ../tests/plain { nat }

test "the carries are those of a sum done by hand" {
  // 101 + 011 = 1000 in base 2, and 2 + 2 + 2 = 20 in base 3, where one column carries two.
  var binary = Addition([nat(5), nat(3)], 2), ternary = Addition([nat(2), nat(2), nat(2)], 3)
  expect binary.count_carries() == 3
  expect ternary.count_carries() == 2
}

test "the carries into the low places can be left out" {
  // 1101 + 0101 carries into places 1, 3 and 4.
  var addition = Addition([nat(13), nat(5)], 2)
  _ = addition.count_carries()
  expect [1, 2, 3, 4, 5].map(place => addition.carries_from(place)) == [3, 2, 2, 1, 0]
}

test "a carry runs on through the words of the longest part" {
  prime = each(2, 3, 65_521, Int.max_value() - 24)
  highest_digits = nat(prime).pow(200).checked_sub(nat(1)) else panic("a power is positive")
  var addition = Addition([nat(1), highest_digits], prime)
  expect addition.count_carries() == 200
}

test "an addition that has enough carries stops, and can go on later" {
  highest_digits = nat(3).pow(1000).checked_sub(nat(1)) else panic("a power is positive")
  var addition = Addition([highest_digits, highest_digits], 3)
  expect addition.has_carries(5) and addition.total.size == 1
  expect addition.has_carries(1000)
  expect not addition.has_carries(1001)
  expect addition.count_carries() == 1000
}

test "a short part doesn't make the whole of a long one be converted" {
  var addition = Addition([nat(12), nat(10).pow(500)], 7)
  _ = addition.count_carries()
  expect addition.total.size == 2
}
