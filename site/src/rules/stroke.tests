import ./helpers { square, test_ground }
import ./steps

// The routes that are left by pressing on the first square and dragging through the rest.
fn after(routes: [Text], path: [Square], chalk: Plan? = none) -> List<Text> {
  var stroke = begin(steps.to_plan(test_ground, routes), path[0]) else panic("it didn't begin")
  for target in path[1..] { stroke.drag_to(target, chalk: chalk) }
  steps.of_plan(stroke.outcome())
}

const spring = square(7, 6)
const both: List<Text> = ["LLUUUUUU", "RRUUUUUU"]

test "a quick drag digs the squares that it skipped, and stops at the vent" {
  expect after([], [spring, square(5, 6), square(5, 0), square(3, 0)]) == ["LLUUUUUU", ""]
}

test "rock stops the spade, which can go on round it" {
  expect after([], [spring, square(7, 0)]) == ["UU", ""]
  expect after([], [spring, square(7, 0), square(8, 1)]) == ["UURUUU", ""]
}

test "dragging back fills the route in" {
  expect after(both, [square(5, 0), square(5, 4)]) == ["LLUU", "RRUUUUUU"]
  expect after(both, [square(9, 0), spring]) == ["LLUUUUUU", ""]
}

test "pressing on a route, or tracing along it, changes nothing" {
  expect after(both, [square(5, 3)]) == both
  expect after(both, [spring, square(9, 6), square(9, 4)]) == both
}

test "a detour that comes back to the old route keeps the rest of it" {
  expect after(both, [square(5, 4), square(3, 4)])[0] == "LLUULL"
  expect after(both, [square(5, 4), square(3, 4), square(3, 3), square(5, 3)])[0] == "LLUULLURRUUU"
}

test "a press just past a loose end makes it longer, and one in open ground does nothing" {
  expect after(["LU"], [square(7, 5)]) == ["LUR", ""]
  expect after(["LU"], [square(8, 6)]) == ["LU", "R"]
  expect begin(steps.to_plan(test_ground, ["LU"]), square(12, 2)) is none
}

test "a new route replaces a loose one only if there's no room, and never a finished one" {
  expect after(["LL"], [spring, square(7, 5)]) == ["LL", "U"]
  expect after(["LL", "RRUUUUUU"], [spring, square(7, 5)]) == ["U", "RRUUUUUU"]
  expect after(both, [spring, square(7, 5)]) == both
}

test "no stroke changes both routes" (start: Square, path: List<Square>) {
  first = each(spring, square(5, 3), square(9, 0))
  routes = after(both, [first, start] + path)
  expect routes[0] == both[0] or routes[1] == both[1]
}

test "a slanting drag from the spring starts a new route, and leaves a finished one alone" {
  expect after(["", "RRUUUUUU"], [spring, square(8, 5)]) == ["UR", "RRUUUUUU"]
}

test "a third channel that drifts sideways doesn't pick up a finished one" {
  drift = each(square(8, 5), square(8, 4), square(6, 2), square(11, 5))
  expect after(both, [spring, square(7, 5), drift]) == both
}

test "a third channel that wanders back to the spring's row doesn't pick up a finished one" {
  expect after(both, [spring, square(7, 5), square(7, 4), square(12, 4), square(12, 6)]) == both
}

test "a slanting drag from the spring leaves a loose route alone, if there's room for another" {
  expect after(["LLLLUUU"], [spring, square(6, 5)]) == ["LLLLUUU", "UL"]
}

// The left channel's chalk sets off upward, and rejoins it at (5, 5). It's listed second.
const chalk_upward: Plan? = steps.to_plan(test_ground, ["RRUUUUUU", "ULLUUUUU"])
const along_chalk = [spring, square(7, 5), square(5, 5)]

test "setting off along chalk makes a detour in that geyser's channel, however quick it is" {
  path = each(along_chalk[..], [spring, square(7, 4), square(7, 5), square(5, 5)][..])
  expect after(both, path, chalk: chalk_upward) == ["ULLUUUUU", "RRUUUUUU"]
  expect after(["LLUUUUUU", "R"], path, chalk: chalk_upward) == ["ULLUUUUU", "R"]
}

test "chalk takes hold of nothing if the drag slants, or its geyser has no finished channel" {
  expect after(both, [spring, square(6, 4)], chalk: chalk_upward) == both
  expect after(both, [spring, square(6, 5), square(7, 5)], chalk: chalk_upward) == both
  expect after(["", "RRUUUUUU"], along_chalk, chalk: chalk_upward) == ["ULL", "RRUUUUUU"]
  expect after(["LLUUU"], along_chalk[..2], chalk: chalk_upward) == ["LLUUU", "U"]
}

test "a route that's on the chalk's first square is picked up as usual" {
  expect after(["LLUUUUUU", "UU"], [spring, square(7, 5), square(6, 5)], chalk: chalk_upward)
    == ["LLUUUUUU", "UL"]
}
