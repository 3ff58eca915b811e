import ./basin { Flow }
import ./geyser { order_of }
import ./helpers { setup_with }
import ./trial { Setup }

fn words(pip_route: Str, now: Minute) -> Text {
  said = Report(Trial(setup_with(:opening_day, [pip_route, "RRURUUUURU"])), now)
  "{said.headline}: {said.detail}"
}

test "a good plan isn't called a success before closing time" {
  expect words("LLUUULLUUU", 179) == "Warming up: Nothing counts until 9:00."
  expect words("LLUUULLUUU", each(180, 719)) == "No slips yet: It has to last until 18:00."
  expect words("LLUUULLUUU", 720) == "Promise kept!: All 12 eruptions came in order."
}

test "a slip names the geyser at fault, and says which way to go" {
  expect words("LLLLUUUUUU", 366).starts_with("No slips yet")
  expect words("LLLLUUUUUU", 367)
    == "Promise broken: At 12:07, Pip took Old Thunder’s turn. Slow Pip down, or hurry Old Thunder up."

  // This channel meets no embers, so Pip never erupts.
  expect words("UUUUUULLLL", 720)
    == "Promise broken: At 13:02, Old Thunder took Pip’s turn. Slow Old Thunder down, or hurry Pip up."
}

test "the right numbers in the wrong order are called close" {
  var setup = setup_with(:double_act, helpers.solution(:double_act))
  setup.round = order_of("sB")
  expect Report(Trial(setup), 720).detail.ends_with("The numbers are close, so try a small change.")
}

test "a day without eruptions is no success" {
  said = Report(Trial(setup_with(:opening_day, ["UUUUUULLLL", "RUUUUUURRR"])), 720)
  expect said.detail == "The visitors saw 0 eruptions, and it takes 9. Pass more embers."
}

expect words("LL", 720).starts_with("Dig a channel: Drag from the spring to Pip")
expect describe(order_of("ssB")) == "Pip twice, then Old Thunder"
expect describe(order_of("sBBBs")) == "Pip, then Old Thunder 3 times, then Pip"

test "a geyser that erupts too seldom falls short, though nothing was out of turn" {
  var setup = setup_with(:opening_day, ["", "RRURUUUURU"])
  setup.round = order_of("BB")
  expect standing(Trial(setup), 719) == :in_order_so_far
  expect Report(Trial(setup), 720).detail
    == "The visitors saw 4 eruptions, and it takes 6. Pass more embers."
}

test "the ranger doesn't ask for more embers when it's the water that falls short" {
  // At a barrel a minute, 110 barrels can't come six times in nine hours, however hot they get.
  setup = Setup { ..setup_with(:your_own, ["LLLLUUUUUUR"]), flow: 1, round: order_of("ss") }
  expect Report(Trial(setup), 720).detail
    == "The visitors saw 5 eruptions, and it takes 6. Shorter channels would fill sooner."
}

type Turns = Int where 1 <= it <= 6

test "a quiet day is put down to the water if it's scarce, and to the heat if it's plentiful" (
  flow: Flow,
  turns: Turns,
) {
  route = each("LLLUUUUUU", "LLLLUUUUUUR", "LLLLLLLURRRRRRULLLUUUU", "LLLLLLLURRRRRRRRRULLLLLUUUU")
  round: Round = List.filled(turns, Geyser.small)
  said = Report(Trial(Setup { ..setup_with(:your_own, [route]), flow, round }), 720)
  if said.headline != "Too quiet" { return }

  (holds, given) = (10 * route.size, 540 * flow)
  needed = 3 * turns * holds
  if needed > given + holds {
    expect said.detail.ends_with("Shorter channels would fill sooner.")
  }

  if 2 * needed <= given { expect said.detail.ends_with("Pass more embers.") }
}
