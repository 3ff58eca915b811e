import ./basin { Flow }
import ./channel { Embers }

test "a lone geyser keeps a steady beat" {
  // It's full after a minute, boils in 800 / 20 = 40, and erupts in the next.
  day = Day(Basin(10, [1], []))
  expect day.eruptions().map(it => Int(it.minute)) == List.filled_by(17, i => 41 * (i + 1))
  expect day.order_after_warm_up() == List.filled(13, Geyser.small)
}

test "eruptions at the very minutes of opening and closing are both seen" {
  seen = Day(Basin(10, [], [3])).eruptions(from: warm_up_minutes)
  expect seen.first() == Eruption { minute: 180, geyser: :big }
  expect seen.last() == Eruption { minute: 720, geyser: :big }
}

expect Day(Basin(10, [0, 0], [0])).eruptions().is_empty()
expect [clock_time(0), clock_time(185), clock_time(720)] == ["6:00", "9:05", "18:00"]

// A plain model of a channel, which is filled one barrel at a time.
data Pipe { squares: List<Embers>, water: Int = 0, heat: Int = 0 }

fn Pipe.has_room(self) -> Bool { @water < 10 * @squares.size }

fn Pipe.is_boiling(self) -> Bool { @water > 0 and not @has_room() and @heat >= 80 * @water }

fn Pipe.warm(edit self) {
  for i in 0..@squares.size {
    if @water >= 10 * (i + 1) { @heat = min(@heat + 20 * @squares[i], 80 * @water) }
  }
}

test "a day matches a model that pours one barrel at a time" (
  flow: Flow,
  small: List<Embers>,
  big: List<Embers>,
) {
  day = Day(Basin(flow, small, big))
  var pipes = [Pipe { squares: small }, Pipe { squares: big }], spilled = 0
  var latest: Int? = none
  for minute in 1..=720 {
    firing = pipes.find_where(pipe => pipe.is_boiling())
    for barrel in 1..=flow {
      first = latest else (barrel % 2)
      taker = if pipes[first].has_room() { first } else { 1 - first }
      if pipes[taker].has_room() { pipes[taker].water += 1 } else { spilled += 1 }
    }

    for edit pipe in pipes { pipe.warm() }
    if firing is some(i) {
      pipes[i] = Pipe { squares: pipes[i].squares }
      latest = i
    }

    now = day.basins[minute]
    expect now.fired == firing.map(i => Geyser.all[i]) and now.overflowed == spilled
    for i, geyser in Geyser.all {
      expect now.channels.at(geyser).water == pipes[i].water
      expect now.channels.at(geyser).heat == pipes[i].heat
    }
  }
}
