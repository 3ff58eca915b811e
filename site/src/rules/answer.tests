import random
import ./geyser { order_of }
import ./ground { Rock, Square, all_squares }
import ./helpers { setup_with, solution, square, with_winding_channels }
import ./landscaping
import ./parks { Park }

fn words_for(park: Park, routes: [Text]) -> Text { Answer(setup_with(park, routes)).words() }

fn is_won_by(answer: Answer) -> Bool {
  answer.offer is some(offer) and Trial(offer).verdict == :kept
}

fn own_park(magma: [Square], granite: [Square]) -> Setup {
  fresh = Park.your_own.fresh_setup()
  Setup { ..fresh, plan: Plan(fresh.plan.ground.with_rocks(magma, granite)) }
}

const own_magma = [square(2, 3), square(12, 3)]
const no_way = "I couldn’t find a way. Try other rocks, another flow or another promise."

test "channels that keep the promise will do, and get no plan" {
  park = each(Park.all)
  answer = Answer(setup_with(park, solution(park)))
  expect answer.words() == "These channels will do. Let the day run." and answer.offer is none
}

expect words_for(:opening_day, ["UUUUUULLLL", "RRURUUUURU"])
  == "Try a detour in Pip’s channel. Pip’s would hold 100 barrels and pass 7 embers."

expect words_for(:your_own, ["LLLUUUUUU", "RRRUUUUUU"])
  == "Try a detour in Pip’s channel. Pip’s would hold 110 barrels and pass 8 embers."

test "a larger plan keeps a finished channel if it can" {
  first = Answer(Park.opening_day.fresh_setup())
  expect first.words().starts_with("Keep Old Thunder’s channel, and dig Pip a new one. Pip’s would")
  expect is_won_by(first) and not first.words().contains("Old Thunder’s would")

  third = Answer(setup_with(:three_cheers, ["LUUUUUU", "URUUUUURRRRR"]))
  expect third.words()
    .starts_with("Keep Pip’s channel, and dig Old Thunder a new one. Old Thunder’s would hold")
  expect is_won_by(third) and third.offer?.plan.routes[0] == third.asked.plan.routes[0]
}

test "a park with nothing dug gets a new plan, with the figures of both channels" {
  answer = Answer(setup_with(each(Park.all), []))
  expect answer.words().starts_with("Try a new plan. Pip’s would hold") and is_won_by(answer)
  expect answer.words().contains(". Old Thunder’s would hold")
}

test "each park gets a plan whatever is dug, and the same one whichever channel was dug first" {
  set_time_limit(120s)
  park = each(Park.all)
  var generator = random.new(100 + Int(park))
  for _ in 0..5 {
    var setup = with_winding_channels(park.fresh_setup(), edit generator)
    setup.plan.cut_back(generator.below(2), generator.below(30))
    answer = Answer(setup)
    expect answer.kind == :will_do or is_won_by(answer)

    swapped = Answer(setup_with(park, steps.of_plan(setup.plan).reversed()))
    expect swapped.words() == answer.words()
    for geyser in Geyser.all {
      expect swapped.offer?.plan.route_to(geyser) == answer.offer?.plan.route_to(geyser)
    }
  }
}

test "a channel that spoils a promise of the other geyser alone is filled in, and not dug again" {
  // With magma beside its vent, no detour can keep Old Thunder quiet.
  hot = own_park(own_magma[..] + [square(11, 0), square(9, 0)], [])
  plan = steps.to_plan(hot.plan.ground, ["LLLLUUUUUUR", "RRRUUUUUU"])
  answer = Answer(Setup { ..hot, plan, round: order_of("ss") })
  expect answer.words() == "Keep Pip’s channel. Old Thunder’s would be filled in."
  expect is_won_by(answer)
}

test "rock is blamed only when it cuts a promised geyser off" {
  around_pip = [square(3, 0), square(5, 0), square(4, 1)]
  walled = own_park(own_magma, around_pip)
  expect Answer(walled).words() == "Rock walls Pip off from the spring."
  expect is_won_by(Answer(Setup { ..walled, round: [:big] }))
  expect is_won_by(Answer(own_park(own_magma, around_pip[1..])))

  around_thunder = [square(9, 0), square(11, 0), square(10, 1)]
  expect Answer(own_park(around_thunder, [])).words()
    == "Rock walls Old Thunder off from the spring."
}

test "a way that passes through the other vent is no way" {
  roof = List.filled_by(6, i => square(4 + i, 1)) + [square(3, 0)]
  expect Answer(own_park(own_magma, roof)).kind == :walled_off(:small)
}

test "a park isn't called walled off because it's cold, or has room for just one channel" {
  expect Answer(own_park([], [])).words() == no_way
  expect Answer(own_park(own_magma, [square(6, 6), square(8, 6)])).words() == no_way
}

fn with_rock(setup: Setup, rock: Rock, at: Square) -> Setup {
  Setup { ..setup, plan: landscaping.toggle_rock(setup.plan, rock, at) }
}

fn offered_routes(answer: Answer?) -> List<Text>? { steps.of_plan(try answer?.offer?.plan) }

test "a plan outlasts just those rocks that neither block it nor make it lose" {
  routes: List<Text> = each(["LLLUUUUUU", "RRRUUUUUU"], ["LLLU", ""])
  answer = Answer(setup_with(:your_own, routes))
  offer = answer.offer else panic("there's no plan")
  rock = each(Rock.all)
  var kept = 0
  for at in all_squares {
    // This is what the rock would do to the plan if that had been dug already.
    dug = with_rock(offer, rock, at)
    survives = dug.plan.routes == offer.plan.routes and Trial(dug).verdict == :kept
    carried = answer.carried_to(with_rock(answer.asked, rock, at))
    expect carried?.offer == if survives { dug } else { none }
    if survives { kept += 1 }
  }

  expect 0 < kept < all_squares.size
}

test "a plan outlasts just those flows and promises that it still keeps" {
  answer = Answer(setup_with(:your_own, ["LLLUUUUUU", "RRRUUUUUU"]))
  offer = answer.offer else panic("there's no plan")
  round = order_of(each("ssB", "sBs", "ssBssB", "ss", "ssBs"))
  for flow in 1..=20 {
    dug = Setup { ..offer, flow, round }
    carried = answer.carried_to(Setup { ..answer.asked, flow, round })
    expect carried?.offer == if Trial(dug).verdict == :kept { dug } else { none }
  }
}

test "a plan's words stay when a rock cuts the player's channel, which the plan would replace" {
  answer = Answer(setup_with(:your_own, ["UUUUUULLL", "RRRUUUUUU"]))
  cut = with_rock(answer.asked, :granite, square(7, 3))
  expect not cut.plan.is_connected(:small)
  expect answer.carried_to(cut)?.words() == answer.words()
}

test "a plan's first sentence doesn't follow the promise" {
  hot = own_park(own_magma[..] + [square(11, 0), square(9, 0)], [])
  plan = steps.to_plan(hot.plan.ground, ["LLLLUUUUUUR", "RRRUUUUUU"])
  asked = Setup { ..hot, plan, round: order_of("ss") }
  answer = Answer(asked)
  expect answer.carried_to(Setup { ..asked, round: order_of("s") })?.words()
    == "Keep Pip’s channel. Old Thunder’s would be filled in."
  expect answer.carried_to(Setup { ..asked, round: order_of("sB") }) is none

  // Cutting Old Thunder's channel leaves just the plan's.
  expect answer.carried_to(with_rock(asked, :granite, square(10, 3))) is none
}

test "a rock on a route that leads nowhere cuts it short in the plan too, which stays" {
  asked = Setup { ..setup_with(:your_own, ["LUUUUUULL", "RRRUU"]), round: order_of("s") }
  answer = Answer(asked)
  pip = offered_routes(answer)?.first() else panic("there's no plan")
  expect answer.kind == :detour(:small) and offered_routes(answer) == [pip, "RRRUU"]

  carried = answer.carried_to(with_rock(asked, :granite, square(10, 6)))
  expect offered_routes(carried) == [pip, "RR"] and carried?.words() == answer.words()
}

test "an answer without a plan outlasts no change" {
  asked = each(setup_with(:your_own, solution(:your_own)), own_park([], []))
  answer = Answer(asked)
  expect answer.offer is none and answer.carried_to(asked)?.words() == answer.words()
  expect answer.carried_to(with_rock(asked, :granite, square(14, 0))) is none
  expect answer.carried_to(Setup { ..asked, flow: 9 }) is none
  expect answer.carried_to(Setup { ..asked, round: order_of("sBs") }) is none
}
