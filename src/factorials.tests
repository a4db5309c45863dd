import ./primes { Prime }

fn shape_for(prime: Prime, exponent: Exponent, largest: u64) -> Shape {
  Shape.reaching(PrimePower(prime, exponent), largest)
}

fn Table.entry_list(self) -> List<Int> {
  match @entries {
    :built_in => []
    :narrow(entries) => entries.map(entry => Int(entry))
    :wide(entries) => entries.map(entry => Int(entry))
  }
}

fn plain_entries(shape: Shape) -> List<Int> {
  var entries: List<Int> = [1], product = i128(1)
  for number in 1..shape.size {
    if number % shape.power.prime != 0 { product = product * number % shape.power.value }
    entries.push(Int(product))
  }

  entries
}

test "a table skips the multiples of its prime" {
  expect Table(shape_for(3, 2, 100)).entry_list() == [1, 1, 2, 2, 8, 4, 4, 1, 8]
}

test "narrow and wide tables match a plain product" {
  (prime, exponent) =
    each((3, 1), (3, 2), (3, 20), (3, 21), (3, 39), (7, 3), (101, 1), (4_294_967_311, 1))
  shape = shape_for(prime, exponent, each(0, 1, 2, 5, 1000))
  expect Table(shape).entry_list() == plain_entries(shape)
}

test "a table is no longer than its arguments or its power call for" {
  expect shape_for(1_000_000_007, 1, 1023).size == 1024
  expect shape_for(1_000_000_007, 1, 1024).size == 2048
  expect shape_for(7, 2, u64.max_value()).size == 49
}

test "a shape tells the bytes that its table takes" {
  shape = shape_for(3, each(3, 20, 21), 100)
  expect shape.bytes() == match Table(shape).entries {
    :built_in => 0
    :narrow(entries) => 4 * entries.size
    :wide(entries) => 8 * entries.size
  }
}

test "a window product matches reducing after each entry" (numbers: List<u64>) {
  for (prime, exponent, width) in [
    (3, 1, 1),
    (3, 5, 5),
    (3, 20, 4),
    (3, 30, 4),
    (3, 4, 2),
    (251, 1, 1),
  ] {
    radix = Radix(prime)
    words = numbers.map(number => number % radix.word_base)
    factorials = Table(shape_for(prime, exponent, 255))
    entries = factorials.entry_list()
    var expected = i128(1)
    radix.each_window(words, width, window => {
      expected = expected * entries[Int(window)] % prime.pow(exponent)
    })

    expect i128(factorials.window_product(radix, words, width)) == expected
  }
}
