import test_tabs { BrowserTab, css }
import ../helpers {
  answer, cold_path, consult, dig, has_granite, headline, is_chalked, open_game, open_own_park,
  own_detour, pip_figures, point_at, put_rock, saved_routes, star_labels, straight_routes,
  wait_for_answer, winning_path,
}

with test_tabs

test "a plan is words, then chalk, and is dug only when the player asks" {
  set_time_limit(120s)
  tab = open_game()
  tab.set_reduced_motion(true)
  dig(tab, cold_path)
  words = consult(tab)
  expect not is_chalked(tab, 6, 3) and not tab.is_visible("Dig it for me")

  tab.click("Show me")
  for (column, row) in [(6, 3), (5, 3), (4, 3), (3, 3), (3, 2), (3, 1)] {
    expect is_chalked(tab, column, row)
  }

  expect not is_chalked(tab, 7, 4) and not is_chalked(tab, 6, 2) and not is_chalked(tab, 10, 3)
  expect pip_figures(tab)[1] == "0 embers" and not tab.is_visible("Show me")

  tab.click("Start over")
  expect is_chalked(tab, 6, 3) and is_chalked(tab, 7, 4) and answer(tab) == words

  tab.click("Dig it for me")
  expect saved_routes(tab, "opening_day") == ["UUULLLLUUU", "RRURUUUURU"]
  expect answer(tab) == "" and not is_chalked(tab, 6, 3)

  tab.click("Undo")
  expect pip_figures(tab).is_empty() and answer(tab) == "" and not is_chalked(tab, 6, 3)
}

test "asking again goes back to words alone, and an answer without a plan has nothing to show" {
  tab = open_game()
  dig(tab, cold_path)
  _ = consult(tab)
  tab.click("Show me")
  expect is_chalked(tab, 6, 3)
  _ = consult(tab)
  expect not is_chalked(tab, 6, 3) and tab.is_visible("Show me")

  tab.click("Start over")
  dig(tab, winning_path)
  expect consult(tab).starts_with("These channels will do.") and not tab.is_visible("Show me")
}

test "Dig it for me puts back a kept channel that has been changed since" {
  set_time_limit(120s)
  tab = open_game()
  tab.click("Three Cheers")
  dig(tab, [(6, 6), (5, 6), (5, 0)])
  dig(tab, [(6, 6), (6, 5), (7, 5), (7, 0), (12, 0)])
  expect consult(tab).starts_with("Keep Pip’s channel, and dig Old Thunder a new one.")
  tab.click("Show me")
  dig(tab, [(5, 2), (4, 2)])
  tab.click("Dig it for me")
  tab.click("Skip to closing time")
  expect headline(tab) == "Promise kept!"
    and saved_routes(tab, "three_cheers")?.first() == "LUUUUUU"
}

test "the chalk goes with its plan at a flow where that would lose, and Undo doesn't bring it back" {
  set_time_limit(120s)
  tab = open_own_park(routes: straight_routes)
  _ = consult(tab)
  tab.click("Show me")
  expect is_chalked(tab, 3, 3) and is_chalked(tab, 3, 2) and not is_chalked(tab, 3, 4)
  tab.type("Spring’s flow", "11")
  tab.press("tab")
  expect answer(tab) == "" and not is_chalked(tab, 3, 3)
  tab.click("Undo")
  expect answer(tab) == "" and not is_chalked(tab, 3, 3) and not tab.is_visible("Dig it for me")
}

test "a double click on Show me doesn't dig" {
  tab = open_game()
  _ = consult(tab)
  tab.double_click("Show me")
  expect tab.is_visible("Dig it for me") and pip_figures(tab).is_empty()
}

test "holding Enter on Show me doesn't dig" {
  tab = open_game()
  _ = consult(tab)
  tab.focus("Show me")
  tab.key_down("enter")
  tab.key_repeat("enter")
  tab.key_up("enter")
  expect tab.is_visible("Dig it for me") and pip_figures(tab).is_empty()
}

test "all three steps can be taken with the keyboard, and the chalk is read out" {
  tab = open_game()
  dig(tab, cold_path)
  tab.focus("Ask the ranger")
  tab.press("enter")
  _ = wait_for_answer(tab)
  tab.press("tab")
  tab.press("enter")
  point_at(tab, (6, 3))
  expect tab.texts(css("#whereabouts"))
    == ["Standing at column 7, depth 4: earth, 0 embers, chalked to dig"]

  expect tab.is_focused("Dig it for me")
  tab.press("space")
  expect pip_figures(tab)[1] == "7 embers"
  tab.press("tab")
  expect tab.is_focused("Ask the ranger")
}

fn shows_own_detour(tab: BrowserTab) -> Bool {
  answer(tab) == own_detour and is_chalked(tab, 3, 3) and is_chalked(tab, 3, 2)
}

test "a chalked plan outlasts granite, which Dig it for me and its Undo leave where it is" {
  set_time_limit(120s)
  tab = open_own_park(routes: straight_routes)
  _ = consult(tab)
  tab.click("Show me")
  put_rock(tab, "Granite", (7, 3))
  expect shows_own_detour(tab)

  tab.click("Dig it for me")
  expect saved_routes(tab, "your_own") == ["LLLUUULURUU", "RRRUUUUUU"] and has_granite(tab, (7, 3))
  expect answer(tab) == "" and pip_figures(tab)[..2] == ["110 barrels", "8 embers"]
  tab.click("Skip to closing time")
  expect tab.is_visible("All 13 eruptions came in order.")
    and star_labels(tab) == ["solved with help"]

  tab.click("Undo")
  expect saved_routes(tab, "your_own") == ["LLLUUUUUU", "RRRUUUUUU"] and has_granite(tab, (7, 3))
}

fn has_words_alone(tab: BrowserTab) -> Bool {
  answer(tab) == own_detour and tab.is_visible("Show me") and not is_chalked(tab, 3, 3)
}

// The flow goes from 1 to 20, and the thumb is about 16 pixels across.
fn point_at_flow(tab: BrowserTab, flow: Int) {
  track = tab.bounding_box("Spring’s flow")
  x = 8.0 + (track.width - 16.0) * F64(flow - 1) / 19.0
  tab.point_at("Spring’s flow", x, track.height / 2.0)
}

test "words alone outlast a drag of the flow, Undo and Redo, and are dug at the new flow" {
  set_time_limit(120s)
  tab = open_own_park(routes: straight_routes)
  _ = consult(tab)
  point_at_flow(tab, 10)
  tab.pointer_down()
  for flow in reverse 5..10 { point_at_flow(tab, flow) }
  tab.pointer_up()
  expect tab.is_visible("The spring gives 5 barrels a minute.") and has_words_alone(tab)
  tab.click("Undo")
  expect tab.value("Spring’s flow") == "10" and has_words_alone(tab)
  tab.click("Redo")
  expect has_words_alone(tab)

  for button in ["Show me", "Dig it for me", "Skip to closing time"] { tab.click(button) }
  expect tab.value("Spring’s flow") == "5" and tab.is_visible("All 12 eruptions came in order.")
}

// These are the squares of LLUUULULUUR.
const new_pip = [
  (6, 6), (5, 6), (5, 5), (5, 4), (5, 3), (4, 3), (4, 2), (3, 2), (3, 1), (3, 0), (4, 0),
]

fn has_chalk_on(tab: BrowserTab, squares: [(Int, Int)]) -> Bool {
  squares.all(square => {
    point_at(tab, square)
    tab.has_text(css("#whereabouts"), "chalked to dig")
  })
}

test "a plan's embers follow the magma, and it's dug under the new promise" {
  set_time_limit(180s)
  tab = open_own_park()
  tab.click("Remove a turn")
  expect consult(tab) == "Try a new plan. Pip’s would hold 110 barrels and pass 5 embers."
  tab.click("Show me")
  expect has_chalk_on(tab, new_pip)

  hotter = "Try a new plan. Pip’s would hold 110 barrels and pass 9 embers."
  put_rock(tab, "Magma", (3, 4))
  expect answer(tab) == hotter and has_chalk_on(tab, new_pip)
  tab.click("Add a turn")
  expect answer(tab) == hotter and has_chalk_on(tab, new_pip)

  tab.click("Dig it for me")
  tab.click("Skip to closing time")
  expect saved_routes(tab, "your_own") == ["LLUUULULUUR", ""]
  expect tab.texts(css(".sign h2")) == ["Pip 3 times"]
  expect pip_figures(tab)[..2] == ["110 barrels", "9 embers"]
  expect tab.is_visible("All 9 eruptions came in order.")
}

test "a plan outlasts a rock that cuts back the player's own route" {
  set_time_limit(120s)
  tab = open_own_park()
  dig(tab, [(7, 6), (4, 6), (4, 5)])
  words = consult(tab)
  tab.click("Show me")
  put_rock(tab, "Granite", (4, 6))
  expect saved_routes(tab, "your_own") == ["LL", ""]
  expect answer(tab) == words and has_chalk_on(tab, new_pip[2..])
  tab.click("Dig it for me")
  expect saved_routes(tab, "your_own") == ["LLUUULULUUR", "RRUUURUUU"]
}

test "an answer without a plan goes when a rock is added" {
  set_time_limit(120s)
  tab = open_own_park(routes: straight_routes)
  dig(tab, [(4, 3), (3, 3), (3, 2), (4, 2)])
  expect saved_routes(tab, "your_own") == ["LLLUUULURUU", "RRRUUUUUU"]
  expect consult(tab) == "These channels will do. Let the day run."
  put_rock(tab, "Granite", (7, 3))
  expect answer(tab) == ""
}

test "a plan that has outlasted a rock still goes when another park is opened" {
  set_time_limit(120s)
  tab = open_own_park(routes: straight_routes)
  _ = consult(tab)
  tab.click("Show me")
  put_rock(tab, "Granite", (7, 3))
  expect shows_own_detour(tab)
  tab.click("Opening Day")
  tab.click("Your Park")
  expect answer(tab) == "" and not is_chalked(tab, 3, 3) and not is_chalked(tab, 3, 2)
}
