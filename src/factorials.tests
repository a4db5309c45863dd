import ./primes { Exponent, Prime }

fn shape_for(prime: Prime, exponent: Exponent, largest: u64) -> Shape {
  Shape.reaching(PrimePower(prime, exponent), largest)
}

test "a table is no longer than its arguments or its power call for" {
  expect shape_for(1_000_000_007, 1, 1023).size == 1024
  expect shape_for(1_000_000_007, 1, 1024).size == 2048
  expect shape_for(7, 2, u64.max_value()).size == 49
}

test "a shape tells the bytes that its table takes" {
  shape = shape_for(3, each(3, 20, 21), 100)
  expect shape.bytes() == Table(shape).bytes()
}
