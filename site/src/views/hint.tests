// Asking the ranger, and the steps from words to chalk to digging.
import test_tabs { css, wait }
import ../helpers {
  answer, clock, cold_path, consult, dig, from_spring, go_to_minute, headline, hold, is_chalked,
  open_game, open_own_park, opening_detour, pip_figures, point_at, put_rock, saved_routes,
  star_labels, thinking, wait_for_answer, winning_path,
}

with test_tabs

test "a plan is words, then chalk, and is dug only when the player asks" {
  set_time_limit(120s)
  tab = open_game()
  tab.set_reduced_motion(true)
  dig(tab, cold_path)
  words = consult(tab)
  expect not is_chalked(tab, 6, 3) and not tab.is_visible("Dig it for me")

  tab.click("Show me")
  for (column, row) in [(6, 3), (5, 3), (4, 3), (3, 3), (3, 2), (3, 1)] {
    expect is_chalked(tab, column, row)
  }

  expect not is_chalked(tab, 7, 4) and not is_chalked(tab, 6, 2) and not is_chalked(tab, 10, 3)
  expect pip_figures(tab)[1] == "0 embers" and not tab.is_visible("Show me")

  tab.click("Start over")
  expect is_chalked(tab, 6, 3) and is_chalked(tab, 7, 4) and answer(tab) == words

  tab.click("Dig it for me")
  expect saved_routes(tab, "opening_day") == ["UUULLLLUUU", "RRURUUUURU"]
  expect answer(tab) == "" and not is_chalked(tab, 6, 3)

  tab.click("Undo")
  expect pip_figures(tab).is_empty() and answer(tab) == "" and not is_chalked(tab, 6, 3)
}

test "asking again goes back to words alone, and an answer without a plan has nothing to show" {
  tab = open_game()
  dig(tab, cold_path)
  _ = consult(tab)
  tab.click("Show me")
  expect is_chalked(tab, 6, 3)
  _ = consult(tab)
  expect not is_chalked(tab, 6, 3) and tab.is_visible("Show me")

  tab.click("Start over")
  dig(tab, winning_path)
  expect consult(tab).starts_with("These channels will do.") and not tab.is_visible("Show me")
}

test "Dig it for me puts back a kept channel that has been changed since" {
  set_time_limit(120s)
  tab = open_game()
  tab.click("Three Cheers")
  dig(tab, [(6, 6), (5, 6), (5, 0)])
  dig(tab, [(6, 6), (6, 5), (7, 5), (7, 0), (12, 0)])
  expect consult(tab).starts_with("Keep Pip’s channel, and dig Old Thunder a new one.")
  tab.click("Show me")
  dig(tab, [(5, 2), (4, 2)])
  tab.click("Dig it for me")
  tab.click("Skip to closing time")
  expect headline(tab) == "Promise kept!"
    and saved_routes(tab, "three_cheers")?.first() == "LUUUUUU"
}

test "Dig it for me fills in the channel of a geyser that the promise leaves out" {
  set_time_limit(120s)
  tab = open_own_park()
  tab.click("Remove a turn")
  dig(tab, from_spring("RRRUUUUUU"))
  expect consult(tab)
    == "Try a new plan. Pip’s would hold 110 barrels and pass 5 embers. Old Thunder’s would be filled in."
  for button in ["Show me", "Dig it for me"] { tab.click(button) }
  expect saved_routes(tab, "your_own") == ["LLUUULULUUR", ""]
  tab.click("Skip to closing time")
  expect tab.is_visible("All 6 eruptions came in order.")
    and star_labels(tab) == ["solved with help"]
}

test "a double click on Show me doesn't dig" {
  tab = open_game()
  _ = consult(tab)
  tab.double_click("Show me")
  expect tab.is_visible("Dig it for me") and pip_figures(tab).is_empty()
}

test "holding Enter on Show me doesn't dig" {
  tab = open_game()
  _ = consult(tab)
  tab.focus("Show me")
  tab.key_down("enter")
  tab.key_repeat("enter")
  tab.key_up("enter")
  expect tab.is_visible("Dig it for me") and pip_figures(tab).is_empty()
}

test "all three steps can be taken with the keyboard, and the chalk is read out" {
  tab = open_game()
  dig(tab, cold_path)
  tab.focus("Ask the ranger")
  tab.press("enter")
  _ = wait_for_answer(tab)
  tab.press("tab")
  tab.press("enter")
  point_at(tab, (6, 3))
  expect tab.texts(css("#whereabouts"))
    == ["Standing at column 7, depth 4: earth, 0 embers, chalked to dig"]

  expect tab.is_focused("Dig it for me")
  tab.press("space")
  expect pip_figures(tab)[1] == "7 embers"
  tab.press("tab")
  expect tab.is_focused("Ask the ranger")
}

test "H asks again, and asking neither pauses the day nor starts it again" {
  tab = open_game()
  dig(tab, cold_path)
  go_to_minute(tab, 60)
  expect consult(tab) == opening_detour and clock(tab) == "7:00" and tab.is_visible("Play")

  tab.click("Play")
  tab.press("h")
  expect answer(tab) == thinking
  wait(1s)
  expect answer(tab) == opening_detour and clock(tab) == "7:24" and tab.is_visible("Pause")
}

test "asking does nothing during a stroke" {
  tab = open_game()
  first = consult(tab)
  hold(tab, cold_path)
  tab.press("h")
  expect answer(tab) == first and tab.is_disabled("Ask the ranger") and tab.is_disabled("Undo")
  tab.pointer_up()
  expect consult(tab) == opening_detour
}

test "the ranger says when rock walls a geyser off, and when no way was found" {
  set_time_limit(120s)
  tab = open_own_park()
  tab.click("Granite")
  for square in [(3, 0), (5, 0), (4, 1)] { dig(tab, [square]) }
  expect consult(tab) == "Rock walls Pip off from the spring."

  tab.click("Reset the park")
  tab.click("Reset")
  tab.click("Magma")
  for square in [(2, 3), (12, 3)] { dig(tab, [square]) }
  expect consult(tab) == "I couldn’t find a way. Try other rocks, another flow or another promise."
}

test "with the spring walled in, the ranger names the first geyser that's promised" {
  set_time_limit(120s)
  tab = open_own_park()
  for square in [(6, 6), (8, 6), (7, 5)] { put_rock(tab, "Granite", square) }
  expect consult(tab) == "Rock walls Pip off from the spring."
  for turn in 1..=2 { tab.click("Give turn {turn} to Old Thunder") }
  expect tab.texts(css(".sign h2")) == ["Old Thunder 3 times"] and answer(tab) == ""
  expect consult(tab) == "Rock walls Old Thunder off from the spring."
}

test "channels that fill most of the ground get their detour" {
  tab = open_own_park(routes: [
    "LLLLLLLURRRRRRRULLLLLLLUURRRRRRRULLLLLLLURRRR",
    "RRRRRRRULLLLLLURRRRRRUULLLLLLURRRRRRULLLL",
  ])
  expect consult(tab)
    == "Try a detour in Old Thunder’s channel. Old Thunder’s would hold 310 barrels and pass 6 embers."
}
