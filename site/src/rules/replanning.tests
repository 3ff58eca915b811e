import ./basin { Flow }
import ./geyser { order_of }
import ./helpers { setup_with, solution }
import ./parks { Park }
import ./trial { Setup, Trial }

fn wins(setup: Setup, found: Plan?) -> Bool {
  found is some(plan) and Trial(Setup { ..setup, plan }).verdict == :kept
}

test "every park gets a new plan, with channels that are short enough to trace" {
  setup = each(Park.all).fresh_setup()
  found = afresh(Survey(setup))
  expect wins(setup, found)
  expect found is some(plan) and plan.routes.all(route => route.size <= 20)
}

test "either channel of a park's solution is given a partner, in place of a route to nowhere" {
  park = each(Park.all)
  geyser = each(Geyser.all)
  setup = setup_with(park, [solution(park)[Int(geyser)], "UU"])
  found = keeping(Survey(setup), setup.plan, geyser)
  expect wins(setup, found) and found?.route_to(geyser) == setup.plan.route_to(geyser)
  expect keeping(Survey(setup), setup.plan, geyser.neighbor()) is none
}

test "Your Park's first promise gets a plan at weak flows and strong ones" {
  set_time_limit(120s)
  setup = Setup { ..Park.your_own.fresh_setup(), flow: Flow(each(2, 3, 5, 11, 20)) }
  expect wins(setup, afresh(Survey(setup)))
}

test "a geyser that the promise leaves out is given no channel" {
  setup = Setup { ..Park.your_own.fresh_setup(), round: order_of(each("ss", "B")) }
  found = afresh(Survey(setup))
  expect wins(setup, found) and found?.is_connected(setup.round[0].neighbor()) == false
}

test "pairs are tried in order of their sum, and each just once" {
  expect earliest_pairs(2, 3) == [(0, 0), (0, 1), (1, 0), (0, 2), (1, 1), (1, 2)]
  expect earliest_pairs(0, 3).is_empty() and earliest_pairs(3, 0).is_empty()
}
