// The figures here come from a separate simulator.
import ./geyser { order_of }
import ./helpers { setup_with, solution }

test "in the drought, stolen refills turn paces of 46 and 58 minutes into two for one" {
  setup = setup_with(:drought, solution(:drought))
  expect pace_alone(setup.flow, setup.plan.embers_along(:small)) == 46
  expect pace_alone(setup.flow, setup.plan.embers_along(:big)) == 58

  trial = Trial(setup)
  expect trial.seen[..7].map(it => Int(it.minute)) == [223, 234, 280, 315, 326, 372, 407]
  expect trial.seen.map(it => it.geyser) == order_of("BssBssBssBssBssBs")
  dusk = trial.day.basins[720]
  expect (dusk.entered, dusk.stored(), dusk.erupted, dusk.overflowed) == (2160, 111, 1980, 69)
}

test "the order during the warm-up doesn't count" {
  trial = Trial(setup_with(:drought, solution(:drought)))
  expect promise.judge(trial.round, trial.day.eruptions().map(it => it.geyser)) == :out_of_turn(3)
  expect trial.verdict == :kept
}

test "a slip is known from the minute that it happens" {
  trial = Trial(setup_with(:opening_day, ["LLLLUUUUUU", "RRURUUUURU"]))
  expect trial.slip_by(366) is none and trial.slip_by(367) == 5
}

expect pace_alone(10, [0, 0]) is none

test "a geyser's pace alone is the gap between all of its eruptions, whichever geyser it is" (
  flow: Flow,
  squares: List<Embers>,
) {
  minutes = Day(Basin(flow, [], squares)).eruptions().map(it => Int(it.minute))
  pace = pace_alone(flow, squares) else 721
  expect minutes == List.filled_by(720 / pace, i => pace * (i + 1))
}
