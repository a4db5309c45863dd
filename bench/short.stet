// Times series of short coefficients with the default allowance, against the same with none. No
// ratio should be much above 3, and the long series of many factors should end far below 1. It
// takes a few minutes.

import big { Nat }
import binomod { Coefficient, Ending, Modulus }
import random

const moduli = [
  720_720,
  1_000_000,
  3.pow(20),
  257.pow(3),
  10.pow(14),
  3.pow(39),
  1_000_003,
  100_000_007,
  1_000_000_007,
  (1 << 61) - 1,
]

// The parts beside the largest are this many copies of this number.
const others = [(1, 2), (1, 12), (1, 100), (1, 1000), (200, 1)]

// A series is timed each time that its length doubles, until it has taken this long with no tables.
const longest_series = 150ms

table Largest | bits: Int {
  small       | 12
  medium      | 17
  large       | 23
  word        | 60
  long        | 1661
  carried     | 100  // A carry runs through its lowest digits.
}

type Call = single | kept | ending

fn nat(number: Int) -> Nat { Nat.from_u64(u64(number)) }

fn random_part(edit rng: random.Rng, largest: Largest, modulus: Int) -> Nat {
  part = Nat.from_limbs(List.filled_by(26, _ => rng.next())).low_bits(largest.bits)
  if largest is not :carried { return part }
  part.add(nat(1)).mul(nat(modulus).pow(3)).checked_sub(nat(1)) else panic("it's positive")
}

type Series { number: Int, allowance: Size, modulus: Modulus, ending: Ending, time: Duration = 0s }

fn Series.new(number: Int, allowance: Size) -> Series {
  Series {
    number,
    allowance,
    modulus: Modulus(number, allowance),
    ending: Ending(1, number, allowance),
  }
}

// Asks more questions, and returns a checksum of their answers.
fn Series.ask(edit self, call: Call, coefficients: [Coefficient], from: Size, to: Size) -> Int {
  start = Clock.monotonic()
  var checksum = 0
  for at in from..to {
    coefficient = coefficients[at % coefficients.size]
    checksum = checksum *% 31 +% match call {
      :single => coefficient.remainder(@number, @allowance)
      :kept => @modulus.remainder_of(coefficient)
      :ending => @ending.digits_of(coefficient) else panic("a multinomial isn't zero")
    }
  }

  @time += Clock.monotonic() - start
  checksum
}

// Returns the highest ratio that the series reaches, and then its last.
fn compare(call: Call, number: Int, coefficients: [Coefficient]) -> (F64, F64) {
  var with_tables = Series(number, binomod.default_max_table_bytes), without = Series(number, 0)
  var worst = 0.0, ratio = 0.0, asked = 0
  while without.time < if call is :single { longest_series / 20 } else { longest_series } {
    end = max(16, 2 * asked)
    if without.ask(call, coefficients, asked, end)
        != with_tables.ask(call, coefficients, asked, end) {
      panic("the allowance changed an answer")
    }

    // A shorter time than this is mostly noise.
    ratio = with_tables.time.float_seconds() / without.time.float_seconds()
    if with_tables.time > 1ms { worst = max(worst, ratio) }
    asked = end
  }

  (max(worst, ratio), ratio)
}

fn main() {
  var rng = random.new(1)
  Console.print("The worst and last ratios, for single calls, a Modulus and an Ending:")
  for number in moduli {
    for largest in Largest.all {
      for (count, part) in others {
        coefficients = List.filled_by(2000, _ => {
          binomod.multinomial(
            [random_part(edit rng, largest, number)] + List.filled(count, nat(part))
          )
        })

        ratios = Call.all.map(call => {
          (worst, last) = compare(call, number, coefficients)
          "{worst.to_fixed(2)} {last.to_fixed(2)}"
        })

        Console.print("{ratios.join("   ")}   mod {number}, {largest.name} and {count} of {part}")
      }
    }
  }
}
