import ./helpers { setup_with, solution }
import ./trial { Trial }

test "every park can be solved, and none is solved to begin with" {
  for park in Park.all {
    expect Trial(setup_with(park, solution(park))).verdict == :kept
    expect Trial(park.fresh_setup()).verdict != :kept
  }
}

test "starting over leaves a park whose channels alone were changed as it began" {
  for park in Park.all {
    expect park.started_over(setup_with(park, solution(park))) == park.fresh_setup()
  }
}
