test "a lone geyser keeps a steady beat" {
  // It's full after a minute, boils in 800 / 20 = 40, and erupts in the next.
  day = Day(Basin(10, [1], []))
  expect day.eruptions().map(it => Int(it.minute)) == List.filled_by(17, i => 41 * (i + 1))
  expect day.order_after_warm_up() == List.filled(13, Geyser.small)
}

test "eruptions at the very minutes of opening and closing are both seen" {
  seen = Day(Basin(10, [], [3])).eruptions(from: warm_up_minutes)
  expect seen.first() == Eruption { minute: 180, geyser: :big }
  expect seen.last() == Eruption { minute: 720, geyser: :big }
}

expect Day(Basin(10, [0, 0], [0])).eruptions().is_empty()
expect [clock_time(0), clock_time(185), clock_time(720)] == ["6:00", "9:05", "18:00"]
