import ./primes { Exponent, Prime, PrimePower }

fn shape_for(prime: Prime, exponent: Exponent, largest: u64 = u64.max_value()) -> Shape {
  Shape.reaching(PrimePower(prime, exponent), largest)
}

test "tables that just fit are built, and one byte less is refused" {
  // These have a byte for each window and each unit, so 9 + 6 and 25 + 20.
  shapes: List<Shape?> = [shape_for(3, 2), none, shape_for(5, 2)]
  var enough = TableCache(60), too_little = TableCache(59)
  enough.prepare(shapes)
  expect enough.bytes() == 60
  expect too_little.prepare(shapes) fails TablesTooLarge { needed_bytes: 60, max_table_bytes: 59 }
  expect too_little.bytes() == 0
}

test "a need that's too large for an Int is still reported" {
  var cache = TableCache(1000)
  message = {
    cache.prepare([shape_for(3, 39)])
    "built"
  } catch refusal {
    "{refusal}"
  }

  expect message == "the tables need 32420441224151810136 bytes, but max_table_bytes is 1000"
}

test "a larger table replaces a smaller one, and then stands in for it" {
  var cache = TableCache(1000)
  for exponent in [2, 3, 1] { cache.prepare([shape_for(3, exponent)]) }
  expect cache.bytes() == 27 + 18
}

test "a short table of a high power is kept beside a long one of a lower power" {
  var cache = TableCache(1000)
  cache.prepare([shape_for(3, 10, 7)])
  cache.prepare([shape_for(3, 3)])
  expect cache.bytes() == 4 * 8 + 27 + 18
}

test "a need counts the lists that every table is built with, whichever were built before" {
  // These are built in 190 and 110 bytes, and then hold 100 and 60.
  (threes, fives) = (shape_for(3, 4), shape_for(5, 3))
  var cache = TableCache(299)
  cache.prepare([threes])
  cache.prepare([fives])
  expect cache.prepare([threes, fives]) fails TablesTooLarge { needed_bytes: 300, .. }
}

// Prepares the tables, and returns whether any had to be built.
fn TableCache.builds_for(edit self, shapes: [Shape]) -> Bool {
  is_missing = shapes.any(shape => @get(shape) is none)
  @prepare(shapes.map(shape => some(shape)))
  is_missing
}

test "rising arguments seldom need a new table, right up to the allowance" {
  (table_count, most_builds) = each((1, 13), (2, 26))
  var cache = TableCache(4 * 3000 * table_count), builds = 0
  for largest in 0..3000 {
    shapes = [1_000_003, 1_000_033][..table_count].map(prime => shape_for(prime, 1, u64(largest)))
    if cache.builds_for(shapes) { builds += 1 }
  }

  expect builds <= most_builds
}

type SmallExponent = Int where 1 <= it <= 4
data Need { exponent: SmallExponent, largest: u8 }

test "any series of questions gets its tables within the allowance" (
  allowance: u8,
  questions: List<[Need?; 3]>,
) {
  var cache = TableCache(4 * Int(allowance))
  for question in questions {
    var shapes = List<Shape>()
    for at, prime in [3, 5, 7] {
      need = question[at] else continue
      shapes.push(shape_for(prime, need.exponent, need.largest))
    }

    asked = shapes.map(shape => some(shape))
    if shapes.sum(shape => shape.bytes()) > 4 * Int(allowance) {
      expect cache.prepare(asked) fails TablesTooLarge { .. }
    } else {
      cache.prepare(asked)
      expect shapes.all(shape => cache.get(shape) is not none)
    }

    expect cache.bytes() <= 4 * Int(allowance)
  }
}
