fn Basin.run(edit self, minutes: Int) {
  for _ in 0..minutes { @advance() }
}

fn Basin.levels(self) -> (Int, Int) { (@channels.small.water, @channels.big.water) }

test "the spring is shared until one channel is full, and overflows once both are" {
  var basin = Basin(10, [0], [0, 0, 0])
  basin.run(2)
  expect basin.levels() == (10, 10)
  basin.run(2)
  expect basin.levels() == (10, 30) and basin.overflowed == 0
  basin.run(96)
  expect (basin.entered, basin.stored(), basin.erupted, basin.overflowed) == (1000, 40, 0, 960)
}

test "an eruption empties its channel and steals the neighbor's refill" {
  // The small channel is full in minute 10. At 60 heat a minute, it has its 800 in minute 23.
  var basin = Basin(2, [3], [0, 0, 0, 0, 0, 0])
  basin.run(23)
  expect basin.fired is none and basin.levels() == (10, 36)
  basin.run(1)
  expect basin.fired == :small and basin.levels() == (0, 38) and basin.is_robbed(:big)
  basin.run(5)
  expect basin.levels() == (10, 38) and not basin.is_robbed(:big)
  basin.run(1)
  expect basin.levels() == (10, 40)
}

test "in a tie the small geyser goes first, and the big one a minute later" {
  var basin = Basin(20, [2], [2])
  basin.run(21)
  expect basin.fired == :small
  basin.run(1)
  expect basin.fired == :big and basin.thief == :big
}

test "a geyser with no channel takes no water, and isn't robbed" {
  var basin = Basin(5, [], [3])
  basin.run(16)
  expect basin.fired == :big and basin.levels() == (0, 0) and not basin.is_robbed(:small)
}

test "an odd barrel goes to the big geyser, even if it's the only one" {
  var steady = Basin(5, [0], [0]), trickle = Basin(1, [0], [0])
  steady.run(1)
  trickle.run(12)
  expect steady.levels() == (2, 3) and trickle.levels() == (2, 10)
}
