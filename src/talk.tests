test "only a connected call can be released, and the first to release it is named" {
  var talk = Talk()
  (first, second) = (each(Releaser.all), each(Releaser.all))
  expect not talk.release(second) and talk.status() is none

  talk.connect(1)
  expect talk.release(first)
  expect not talk.release(second)
  talk.drop_side(each(Side.all))
  expect talk.status()?.releaser == first
}

test "a call is kept until both sides are dropped, and the first of them releases it" {
  var talk = Talk()
  talk.connect(1)
  (first, second) = each((Side.caller, Side.terminal), (Side.terminal, Side.caller))
  for _ in 0..2 { talk.drop_side(first) }  // A cleanup may run twice.

  expect not talk.is_unused() and talk.status()?.releaser == first.releaser
  talk.drop_side(second)
  expect talk.is_unused()
}

test "only the terminal that stayed can open the door, and only until the call is released" {
  var talk = Talk()
  expect talk.open(1) == :not_connected

  talk.connect(1)
  expect [talk.open(1), talk.open(2), talk.open(1)] == [:opened, :not_connected, :opened]
  expect talk.release(each(Releaser.all))
  expect talk.open(1) == :not_connected
  expect talk.status()?.open_count == 2
}

test "an OPEN is over the limit after 1,000, but only while the call is connected" {
  var talk = Talk()
  talk.connect(1)
  for _ in 0..1000 { expect talk.open(1) == :opened }

  expect [talk.open(1), talk.open(2)] == [:over_limit, :not_connected]
  expect talk.release(:caller)
  expect talk.open(1) == :not_connected
}
