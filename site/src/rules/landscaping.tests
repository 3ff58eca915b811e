import ./geyser { order_of }
import ./helpers { square, test_ground }
import ./steps

const dug = steps.to_plan(test_ground, ["LLUUUUUU", "RRUUUUUU"])

test "a rock cuts the route that it's put on, and leaves the other" {
  changed = toggle_rock(dug, each(Rock.magma, Rock.granite), square(5, 3))
  expect steps.of_plan(changed) == ["LLUU", "RRUUUUUU"]
}

test "one kind of rock replaces the other, and is removed by a second press" {
  once = toggle_rock(dug, :magma, square(7, 3))
  expect once.ground.granite.is_empty() and once.ground.magma.has(square(7, 3))
  expect toggle_rock(once, :magma, square(7, 3)).ground.is_diggable(square(7, 3))
}

expect toggle_rock(dug, :granite, each(square(7, 6), square(5, 0), square(9, 0))) == dug
expect shorten(order_of("B")) == order_of("B")
expect lengthen(order_of("BBBBBB")) == order_of("BBBBBB")
