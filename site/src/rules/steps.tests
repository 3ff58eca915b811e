import ./helpers { test_ground }

test "a plan reads back from its steps" (walks: List<List<Direction>>) {
  plan = to_plan(test_ground, walks.map(walk => walk.map(it => it.letter).join("")))
  expect to_plan(test_ground, of_plan(plan)) == plan
}

expect of_plan(to_plan(test_ground, ["LLéU", "R", "U"])) == ["LL", "R"]
