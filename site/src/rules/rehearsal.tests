import ./basin { Basin }
import ./day { Day }
import ./geyser { order_of }

fn is_kept_all_day(flow: Flow, round: Round, small: [Embers], big: [Embers]) -> Bool {
  promise.judge(round, Day(Basin(flow, small, big)).order_after_warm_up()) == :kept
}

test "a rehearsal comes to the same verdict as the whole day" (
  flow: Flow,
  round: Round,
  small: List<Embers>,
  big: List<Embers>,
) {
  // A generated round is seldom kept, so the ones that the day begins with are tried too.
  seen = Day(Basin(flow, small, big)).order_after_warm_up()
  for tried in [round] + List.filled_by(min(6, seen.size), i => Round(seen[..i + 1])) {
    expect keeps_promise(flow, tried, small, big) == is_kept_all_day(flow, tried, small, big)
  }
}

test "a rehearsal agrees with the whole day for every flow, on channels of the sizes that get dug" {
  set_time_limit(120s)
  var kept = 0
  for flow in 1..=20 {
    for length in 1..=24 {
      small = List.filled_by(6 + length % 5, i => Embers((i + length) % 4))
      big = List.filled_by(length, i => Embers(i * flow % 3))
      seen = Day(Basin(flow, small, big)).order_after_warm_up()
      for letters in ["s", "ssssss", "sB", "ssB", "sssB", "ssBsB", "sssssB"] {
        is_kept = promise.judge(order_of(letters), seen) == :kept
        expect keeps_promise(flow, order_of(letters), small, big) == is_kept
        if is_kept { kept += 1 }
      }
    }
  }

  expect kept > 50
}

test "an eruption at closing time counts in a rehearsal" {
  // Three rounds are needed, and this erupts at 10:00, 14:00 and 18:00.
  squares = List.filled(7, Embers(0)) + [Embers(2)]
  expect keeps_promise(1, order_of("s"), squares, [])
}
