import ./ground { Rock }
import ./helpers { setup_with, solution, square }
import ./landscaping { toggle_rock }
import ./trial { Trial }

test "every park can be solved, and none is solved to begin with" {
  for park in Park.all {
    expect Trial(setup_with(park, solution(park))).verdict == :kept
    expect Trial(park.fresh_setup()).verdict != :kept
  }
}

test "starting over leaves a park whose channels alone were changed as it began" {
  for park in Park.all {
    expect park.started_over(setup_with(park, solution(park))) == park.fresh_setup()
  }
}

test "any one change to the flow, the promise, the channels or the rocks is something to reset" {
  fresh = Park.your_own.fresh_setup()
  expect Park.your_own.is_as_it_began(fresh)
  for changed in [
    Setup { ..fresh, flow: 9 },
    Setup { ..fresh, round: geyser.order_of("sBs") },
    setup_with(:your_own, each(["U", ""], ["", "U"])),
    Setup {
      ..fresh,
      plan: toggle_rock(
        fresh.plan,
        each(Rock.magma, Rock.granite),
        each(square(2, 3), square(0, 0)),
      ),
    },
  ] {
    expect not Park.your_own.is_as_it_began(changed)
  }
}

test "a park is as it began once a rock that was taken away is put back" {
  fresh = Park.your_own.fresh_setup()
  plan = toggle_rock(toggle_rock(fresh.plan, :magma, square(2, 3)), :magma, square(2, 3))
  expect Park.your_own.is_as_it_began(Setup { ..fresh, plan })
}
