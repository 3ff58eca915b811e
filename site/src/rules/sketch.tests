import ./helpers { setup_with, square }

fn plan_of(routes: [Text]) -> Plan { setup_with(:opening_day, routes).plan }

const chalk = plan_of(["UUULLLLUUU", "RRURUUUURU"])

fn new_squares(dug: [Text]) -> List<Square> {
  marks(chalk, plan_of(dug)).filter(it => it.is_new_square).map(it => it.to)
}

test "the squares still to dig are those that the geyser's own channel lacks" {
  detour = [square(6, 3), square(5, 3), square(4, 3), square(3, 3), square(3, 2), square(3, 1)]
  expect new_squares(["UUUUUULLLL", "RRURUUUURU"]) == detour
  expect new_squares(["RRURUUUURU", "UUULL"]) == detour[2..] + [square(3, 0)]
  expect new_squares(["", "RRURUUUURU"]) == chalk.routes[0]
  expect new_squares(["UUULLLLUUU", "RRURUUUURU"]).is_empty()
}

test "a square that's taken by the other geyser's channel is still to dig" {
  expect new_squares(["UUUUUURRRR"]) == chalk.routes[0] + chalk.routes[1][..9]
}

test "a shortcut has one new step, and no new square" {
  shortcut = marks(chalk, plan_of(["UURULLLLLUUU", "RRURUUUURU"]))
  expect shortcut.filter(it => it.is_new_step or it.is_new_square)
    == [Mark { from: square(7, 4), to: square(7, 3), is_new_step: true, is_new_square: false }]
}

expect struck_out(plan_of(["UUULLLLUUU"]), chalk) == chalk.routes[1]
expect struck_out(chalk, plan_of(["UUUUUULLLL", "RRU"])).is_empty()
