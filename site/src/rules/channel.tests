test "only the flooded squares heat the water" {
  var channel = Channel([1, 3])
  channel.soak(9)
  expect channel.degrees() == 20
  channel.soak(1)
  expect channel.degrees() == 22

  // That adds 80 heat to the 20 that it had, and shares them among 20 barrels.
  channel.soak(10)
  expect channel.degrees() == 25
}

test "a channel that boils before it's full isn't ready, and the last water cools it" {
  var channel = Channel([3, 0])
  channel.soak(10)
  for _ in 0..50 { channel.soak(0) }
  expect channel.degrees() == 100 and not channel.is_ready()

  channel.soak(10)
  expect channel.degrees() == 63 and not channel.is_ready()
  for _ in 0..12 { channel.soak(0) }
  expect channel.degrees() == 99 and not channel.is_ready()
  channel.soak(0)
  expect channel.is_ready()
}

expect not Channel([]).is_ready()
