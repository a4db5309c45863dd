import sim
import ../tests/helpers/internals { shape_for }

test "a table is no longer than its arguments or its power call for" {
  expect shape_for(1_000_000_007, 1, 1023).size == 1024
  expect shape_for(1_000_000_007, 1, 1024).size == 1025
  expect shape_for(7, 2).size == 49
}

test "a table is rounded up to a power of two entries, as far as there's room" {
  (max_bytes, size) = each((4100, 1025), (6003, 1500), (8192, 2048), (1 << 40, 2048))
  expect shape_for(1_000_000_007, 1, 1024).rounded_up(max_bytes).size == size
}

test "a table that's rounded up to a compact form covers its whole power" {
  // The compact form takes 2,654 bytes, and 600 plain entries take 2,400.
  expect shape_for(5, 9, 599).rounded_up(2653).size == 663
  expect shape_for(5, 9, 599).rounded_up(2654).size == 5.pow(9)
  expect shape_for(5, 9, 511).rounded_up(1 << 40).size == 512
}

test "a shape tells the bytes that a plain table takes" {
  shape = shape_for(3, each(5, 20, 21), 100)
  expect shape.bytes() == Table(shape).bytes()
}

test "no kind of table takes more than its shape says" {
  for prime in [3, 5, 7, 11, 61, 67, 251, 257, 8191, 8209, 1_000_003] {
    var exponent = 1
    while prime.pow(exponent) <= 1 << 24 {
      shape = shape_for(prime, exponent)
      expect Table(shape).bytes() <= shape.bytes()
      exponent += 1
    }
  }
}

test "a table is counted at what building it asks of the heap" {
  prime = each(3, 5, 7, 11, 61, 67, 251, 257, 8191, 8209, 1_000_003, 4_294_967_311)
  var exponent = 1
  while prime.checked_pow(exponent) is some(power) {
    for largest in [0, 9, 100, 3000, u64(if power <= 1 << 24 { power } else { 30_000 })] {
      shape = shape_for(prime, exponent, largest)
      var table: Table? = none
      allocated = sim.bytes_allocated(() => { table = Table(shape) })

      // Logarithms begin by finding a generator, whose short list is gone before theirs are made.
      if shape.form() is :logarithms(_) {
        search = sim.bytes_allocated(() => { _ = logarithms.find_generator(prime) })
        expect shape.bytes() == allocated - search
      } else {
        expect shape.bytes() == allocated
      }

      // A copy has just the lists that are kept.
      built = table else panic("it was built")
      expect built.bytes() == sim.bytes_allocated(() => { table = copy built })
      expect built.bytes() > 0
    }

    exponent += 1
  }
}

test "a table for smaller arguments is never much larger than the one for any arguments" {
  prime = each(3, 5, 7, 11, 61, 67, 251, 257, 8191, 8209, 1_000_003)
  var exponent = 1
  while prime.pow(exponent) <= 1 << 22 {
    // A compact form also needs room for the lists that it's built with.
    limit = 3 * Table(shape_for(prime, exponent)).bytes()
    for bits in 0..u64(prime.pow(exponent)).bit_width() {
      expect Table(shape_for(prime, exponent, (1 << bits) - 1)).bytes() <= limit
    }

    exponent += 1
  }
}
