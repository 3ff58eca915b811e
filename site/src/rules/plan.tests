import ./helpers { test_ground }
import ./steps

fn dug(first: Str, second: Str) -> List<Text> {
  steps.of_plan(steps.to_plan(test_ground, [first, second]))
}

test "a route stops at rock, the edge, the spring, a vent, itself and the other route" {
  expect dug("UUUU", "RRRRRRRU") == ["UU", "RRRRRR"]
  expect dug("LD", "URDL") == ["L", "URD"]
  expect dug("LLUUUUUUL", "RURDL") == ["LLUUUUUU", "RURD"]
  expect dug("UU", "RUL") == ["UU", "RU"]
}

test "a route belongs to whichever geyser it reaches" {
  plan = steps.to_plan(test_ground, ["RRUU", "LLLLLUUUUUURRR"])
  expect plan.slot_of(:small) == 1 and not plan.is_connected(:big)
  expect plan.embers_along(:small) == [0, 0, 0, 0, 1, 2, 3, 3, 2, 1, 0, 0, 0, 0]
  expect plan.embers_along(:big).is_empty()
}
