import random
import ../tests/helpers/internals { shape_for }

test "tables that just fit are built, and one byte less is refused" {
  // These have a byte for each window and each unit, so 9 + 6 and 25 + 20.
  shapes: List<Shape?> = [shape_for(3, 2), none, shape_for(5, 2)]
  var enough = TableCache(60), too_little = TableCache(59)
  enough.prepare(shapes)
  expect enough.bytes() == 60
  expect too_little.prepare(shapes) fails TablesTooLarge { needed_bytes: 60, max_table_bytes: 59 }
  expect too_little.bytes() == 0
}

test "a need that's too large for an Int is still reported" {
  var cache = TableCache(1000)
  message = {
    cache.prepare([shape_for(3, 39)])
    "built"
  } catch refusal {
    "{refusal}"
  }

  expect message == "the tables need 32420441224151810136 bytes, but max_table_bytes is 1000"
}

test "a larger table replaces a smaller one, and then stands in for it" {
  var cache = TableCache(1000)
  for exponent in [2, 3, 1] { cache.prepare([shape_for(3, exponent)]) }
  expect cache.bytes() == 27 + 18
}

test "a short table of a high power is kept beside a long one of a lower power" {
  var cache = TableCache(1000)
  cache.prepare([shape_for(3, 10, 7)])
  cache.prepare([shape_for(3, 3)])
  expect cache.bytes() == 4 * 8 + 27 + 18
}

test "a need counts the lists that every table is built with, whichever were built before" {
  // These are built in 190 and 110 bytes, and then hold 100 and 60.
  (threes, fives) = (shape_for(3, 4), shape_for(5, 3))
  var cache = TableCache(299)
  cache.prepare([threes])
  cache.prepare([fives])
  expect cache.prepare([threes, fives]) fails TablesTooLarge { needed_bytes: 300, .. }
}

// Prepares the tables, and returns whether any had to be built.
fn TableCache.builds_for(edit self, shapes: [Shape]) -> Bool {
  is_missing = shapes.any(shape => @get(shape) is none)
  @prepare(shapes.map(shape => some(shape)))
  is_missing
}

test "rising arguments seldom need a new table, right up to the allowance" {
  (table_count, most_builds) = each((1, 13), (2, 26))
  var cache = TableCache(4 * 3000 * table_count), builds = 0
  for largest in 0..3000 {
    shapes = [1_000_003, 1_000_033][..table_count].map(prime => shape_for(prime, 1, u64(largest)))
    if cache.builds_for(shapes) { builds += 1 }
  }

  expect builds <= most_builds
}

type SmallExponent = Int where 1 <= it <= 4
data Need { exponent: SmallExponent, largest: u8 }

test "any series of questions gets its tables within the allowance" (
  allowance: u8,
  questions: List<[Need?; 3]>,
) {
  var cache = TableCache(4 * Int(allowance))
  for question in questions {
    var shapes = List<Shape>()
    for at, prime in [3, 5, 7] {
      need = question[at] else continue
      shapes.push(shape_for(prime, need.exponent, need.largest))
    }

    asked = shapes.map(shape => some(shape))
    if shapes.sum(shape => shape.bytes()) > 4 * Int(allowance) {
      expect cache.prepare(asked) fails TablesTooLarge { .. }
    } else {
      cache.prepare(asked)
      expect shapes.all(shape => cache.get(shape) is not none)
    }

    expect cache.bytes() <= 4 * Int(allowance)
  }
}

test "a long table and one of a high power give way to one that serves both" {
  (long, high) = (shape_for(3, 25, 999), shape_for(3, 39, 10))
  var cache = TableCache(8 * 1000)
  expect [long, high, long, high].map(shape => cache.builds_for([shape]))
    == [true, true, false, false]
  expect cache.slots.map(slot => slot.shape()) == [shape_for(3, 39, 999)]
}

test "room is kept for another prime's table, but it isn't built until it's needed" {
  // Each would be rounded up to 1,024 entries if it had the allowance to itself.
  (first, second) = (shape_for(1_000_003, 1, 599), shape_for(1_000_033, 1, 599))
  var cache = TableCache(2 * 4 * 600)
  cache.prepare([first])
  cache.prepare([second])
  expect cache.get(first) is none and cache.bytes() == 4 * 600
  expect [first, second, first].map(shape => cache.builds_for([shape])) == [true, false, false]
}

test "a compact table is merged by what was needed of it, and not by all that it covers" {
  (compact, high) = (shape_for(257, 2, 1999), shape_for(257, 3, 1899))
  var cache = TableCache(4 * 2000)
  expect [compact, high, compact, high].map(shape => cache.builds_for([shape]))
    == [true, true, false, false]
}

// Returns the shapes of a question about some of three primes, in any of the forms.
fn any_question(edit rng: random.Rng) -> List<Shape> {
  [(3, 39), (257, 5), (8209, 3)].filter_map(((prime, highest)) => {
    (exponent, largest) = (1 + rng.below(highest), rng.below(1 << rng.below(12)))
    if rng.chance(0.7) { shape_for(prime, exponent, u64(largest)) } else { none }
  })
}

// Returns what it would take to serve all of these with one table for each prime.
fn bytes_to_serve(shapes: [Shape]) -> Size {
  [3, 257, 8209].sum(prime => {
    own = shapes.filter(shape => shape.power.prime == prime)
    highest = own.max_by(shape => shape.power.exponent) else return 0
    Size(Shape { power: highest.power, size: own.map(shape => shape.size).max() else 1 }.bytes())
  })
}

test "questions that one table for each prime could serve soon need no more building" (seed: u64) {
  var rng = random.new(seed)
  for _ in 0..20 {
    questions = List.filled_by(2 + rng.below(2), _ => any_question(edit rng))
    least = bytes_to_serve(questions.flat_map(shapes => shapes))
    var cache = TableCache(least + rng.below(1 + least) * rng.below(2))
    for _ in 0..rng.below(4) {
      _ = cache.builds_for(any_question(edit rng)) catch _ { false }
    }

    for round in 0..6 {
      for shapes in questions {
        has_built = cache.builds_for(shapes)
        expect not has_built or round <= questions.size

        // Each table is used enough to be lengthened.
        for at, slot in copy cache.slots {
          if slot.table is some(table) and table.bytes() < slot.room { cache.lengthen(at) }
        }
      }
    }
  }
}

// This would pay for any table here.
const ample_time = 1 << 40

fn TableCache.shapes(self) -> List<Shape> { @slots.map(slot => slot.shape()) }

test "a table is built once the time that it would have saved pays for it, and that time is spent" {
  (first, second) = (shape_for(1_000_003, 1, 1023), shape_for(1_000_033, 1, 1023))
  var cache = TableCache(1 << 20)
  for shape in [first, second] {
    cache.offer([shape], Int(shape.building_time()) - 1)
    expect cache.get(shape) is none
    cache.offer([shape], 1)
    expect cache.get(shape) is not none
  }
}

test "an offered table replaces a kept one only by serving all that it did" {
  (long, high) = (shape_for(3, 25, 1023), shape_for(3, 39, 63))
  (allowance, kept) =
    each((8 * (1024 + 64), [long, high][..]), (8 * (1024 + 63), [shape_for(3, 39, 1023)][..]))
  var cache = TableCache(allowance)
  cache.prepare([long])
  cache.offer([high], ample_time)
  expect cache.shapes() == kept

  cache.offer([shape_for(5, 20, 63)], ample_time)
  expect cache.shapes() == kept
}

test "an offered table takes room that's set aside for another only if it has to" {
  (first, second) = (shape_for(1_000_003, 1, 599), shape_for(1_000_033, 1, 599))
  var cache = TableCache(4 * 1210)
  cache.prepare([first])
  cache.prepare([second])
  (small, large) = (shape_for(1_000_037, 1, 3), shape_for(1_000_039, 1, 599))
  cache.offer([small], ample_time)
  expect cache.slots.any(slot => slot.table is none and slot.needed == first)

  cache.offer([large], ample_time)
  expect [second, small, large].all(shape => cache.get(shape) is not none)
}

test "tables that are offered together leave each other room as they're rounded up" {
  var cache = TableCache(2 * 4 * 3000)
  for largest in 0..3000 {
    shapes = [1_000_003, 1_000_033].map(prime => shape_for(prime, 1, u64(largest)))
    missing = shapes.filter(shape => cache.get(shape) is none)
    if not missing.is_empty() { cache.offer(missing, ample_time) }
    expect shapes.all(shape => cache.get(shape) is not none)
  }
}
