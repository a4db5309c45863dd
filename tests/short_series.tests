// A short coefficient only gets a table that's worth building, and never at a kept one's expense.

import ../binomod { Ending, binomial }
import ./helpers/nats { nat }

test "an Ending gives a long series its known digits" {
  var ending = Ending(12)
  answers = List.filled_by(1000, j => {
    ending.digits_of(binomial(nat(7).pow(30).add(nat(j)), nat(1000))) else panic("it isn't zero")
  })

  expect answers[..2] == [145_919_866_368, 295_385_386_496]
  expect answers.sum() == 506_303_606_644_712
}
