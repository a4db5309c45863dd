import ../binomod { Modulus, SharedPrime, TablesTooLarge }
import ./helpers/questions { ratio_of }

test "a shared prime builds no table, and drops none" {
  var modulus = Modulus(101 * 103, max_table_bytes: 4 * 103)
  expect modulus.remainder_of_ratio(ratio_of([101], [100])) == 101
  expect modulus.table_bytes() == 4 * 103

  // The share for 101 would need the room that the table for 103 has.
  expect modulus.remainder_of_ratio(ratio_of([102], [103])) fails SharedPrime { prime: 103 }
  expect modulus.remainder_of_ratio(ratio_of([100], [99])) fails TablesTooLarge { .. }
  expect modulus.table_bytes() == 4 * 103
}
