// These measure the heap, and so don't rely on what a table reports of itself. A test fails if its
// work ever holds more than the limit.

import tasks
import ../binomod { binomial }
import ./helpers/heap { heap_limits }
import ./helpers/nats { nat }

test "a short coefficient whose tables don't fit takes no memory for them, and is never formed" {
  // The coefficient itself would take over 100 KB.
  (modulus, expected) = each((1_000_000_007, 874_495_345), (3.pow(39), 454_916_189_096_039_319))
  answer = tasks.isolated(limits: heap_limits(0), () => {
    binomial(nat(7).pow(300), nat(1000)).remainder(modulus)
  })

  expect answer == expected
}
