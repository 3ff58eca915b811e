import random
import ./geyser { order_of }
import ./ground { Square }
import ./helpers { setup_with, solution, square, with_winding_channels }
import ./parks { Park }
import ./steps

fn words_for(park: Park, routes: [Text]) -> Text { Answer(setup_with(park, routes)).words() }

fn is_won_by(answer: Answer) -> Bool {
  answer.offer is some(offer) and Trial(offer).verdict == :kept
}

fn own_park(magma: [Square], granite: [Square]) -> Setup {
  fresh = Park.your_own.fresh_setup()
  Setup { ..fresh, plan: Plan(fresh.plan.ground.with_rocks(magma, granite)) }
}

const own_magma = [square(2, 3), square(12, 3)]
const no_way = "I couldn’t find a way. Try other rocks, another flow or another promise."

test "channels that keep the promise will do, and get no plan" {
  park = each(Park.all)
  answer = Answer(setup_with(park, solution(park)))
  expect answer.words() == "These channels will do. Let the day run." and answer.offer is none
}

expect words_for(:opening_day, ["UUUUUULLLL", "RRURUUUURU"])
  == "Try a detour in Pip’s channel. Pip’s would hold 100 barrels and pass 7 embers."

expect words_for(:your_own, ["LLLUUUUUU", "RRRUUUUUU"])
  == "Try a detour in Pip’s channel. Pip’s would hold 110 barrels and pass 8 embers."

test "a larger plan keeps a finished channel if it can" {
  first = Answer(Park.opening_day.fresh_setup())
  expect first.words().starts_with("Keep Old Thunder’s channel, and dig Pip a new one. Pip’s would")
  expect is_won_by(first) and not first.words().contains("Old Thunder’s would")

  third = Answer(setup_with(:three_cheers, ["LUUUUUU", "URUUUUURRRRR"]))
  expect third.words()
    .starts_with("Keep Pip’s channel, and dig Old Thunder a new one. Old Thunder’s would hold")
  expect is_won_by(third) and third.offer?.plan.routes[0] == third.asked.plan.routes[0]
}

test "a park with nothing dug gets a new plan, with the figures of both channels" {
  answer = Answer(setup_with(each(Park.all), []))
  expect answer.words().starts_with("Try a new plan. Pip’s would hold") and is_won_by(answer)
  expect answer.words().contains(". Old Thunder’s would hold")
}

test "each park gets a plan whatever is dug, and the same one whichever channel was dug first" {
  set_time_limit(120s)
  park = each(Park.all)
  var generator = random.new(100 + Int(park))
  for _ in 0..5 {
    var setup = with_winding_channels(park.fresh_setup(), edit generator)
    setup.plan.cut_back(generator.below(2), generator.below(30))
    answer = Answer(setup)
    expect answer.advice == :will_do or is_won_by(answer)

    swapped = Answer(setup_with(park, steps.of_plan(setup.plan).reversed()))
    expect swapped.words() == answer.words()
    for geyser in Geyser.all {
      expect swapped.offer?.plan.route_to(geyser) == answer.offer?.plan.route_to(geyser)
    }
  }
}

test "a channel that spoils a promise of the other geyser alone is filled in, and not dug again" {
  // With magma beside its vent, no detour can keep Old Thunder quiet.
  hot = own_park(own_magma[..] + [square(11, 0), square(9, 0)], [])
  plan = steps.to_plan(hot.plan.ground, ["LLLLUUUUUUR", "RRRUUUUUU"])
  answer = Answer(Setup { ..hot, plan, round: order_of("ss") })
  expect answer.words() == "Keep Pip’s channel. Old Thunder’s would be filled in."
  expect is_won_by(answer)
}

test "rock is blamed only when it cuts a promised geyser off" {
  around_pip = [square(3, 0), square(5, 0), square(4, 1)]
  walled = own_park(own_magma, around_pip)
  expect Answer(walled).words() == "Rock walls Pip off from the spring."
  expect is_won_by(Answer(Setup { ..walled, round: [:big] }))
  expect is_won_by(Answer(own_park(own_magma, around_pip[1..])))

  around_thunder = [square(9, 0), square(11, 0), square(10, 1)]
  expect Answer(own_park(around_thunder, [])).words()
    == "Rock walls Old Thunder off from the spring."
}

test "a way that passes through the other vent is no way" {
  roof = List.filled_by(6, i => square(4 + i, 1)) + [square(3, 0)]
  expect Answer(own_park(own_magma, roof)).advice == :walled_off(:small)
}

test "a park isn't called walled off because it's cold, or has room for just one channel" {
  expect Answer(own_park([], [])).words() == no_way
  expect Answer(own_park(own_magma, [square(6, 6), square(8, 6)])).words() == no_way
}
