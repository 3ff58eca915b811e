import test_tabs { BrowserTab, css, wait }
import ../helpers {
  answer, clock, cold_path, consult, dig, go_to_minute, hold, open_game, open_own_park, own_detour,
  put_rock, store_park, straight_routes, thinking, wait_for_answer, winning_path,
}
import ../rules/helpers as rules { setup_with }
import ../rules/parks { Park }

with test_tabs

const will_do = "These channels will do. Let the day run."

const opening_detour =
  "Try a detour in Pip’s channel. Pip’s would hold 100 barrels and pass 7 embers."

test "an answer can be dismissed, and one without a plan goes when a channel changes" {
  tab = open_game()
  expect consult(tab).starts_with("Keep Old Thunder’s channel, and dig Pip a new one.")
  tab.click("Dismiss the answer")
  expect answer(tab) == ""

  dig(tab, winning_path)
  expect consult(tab) == will_do
  dig(tab, [(5, 4)])
  expect answer(tab) == will_do
  tab.click("Start over")
  expect answer(tab) == ""
  tab.click("Undo")
  expect answer(tab) == ""
}

test "H asks again, and asking neither pauses the day nor starts it again" {
  tab = open_game()
  dig(tab, cold_path)
  go_to_minute(tab, 60)
  expect consult(tab) == opening_detour and clock(tab) == "7:00" and tab.is_visible("Play")

  tab.click("Play")
  tab.press("h")
  expect answer(tab) == thinking
  wait(1s)
  expect answer(tab) == opening_detour and clock(tab) == "7:24" and tab.is_visible("Pause")
}

test "asking does nothing during a stroke" {
  tab = open_game()
  first = consult(tab)
  hold(tab, cold_path)
  tab.press("h")
  expect answer(tab) == first and tab.is_disabled("Ask the ranger") and tab.is_disabled("Undo")
  tab.pointer_up()
  expect consult(tab) == opening_detour
}

test "a question that's still being thought about is dropped by any change, or by dismissing it" {
  set_time_limit(120s)
  tab = open_game()
  dig(tab, cold_path)
  tab.click("Ask the ranger")
  expect answer(tab) == thinking
  tab.click(each("Start over", "Upstaged", "Dismiss the answer"))
  expect answer(tab) == ""
  wait(1s)
  expect answer(tab) == ""
}

test "a question that's still being thought about is dropped when Your Park is reshaped" {
  set_time_limit(120s)
  tab = open_own_park(routes: straight_routes)
  tab.click("Ask the ranger")
  expect answer(tab) == thinking

  // The plan that's on its way would win at this flow too.
  tab.type("Spring’s flow", "5")
  expect answer(tab) == ""
  wait(1s)
  expect answer(tab) == ""
}

test "a plan outlasts digging, undoing and starting over, and goes once it has been traced" {
  tab = open_game()
  dig(tab, cold_path)
  expect consult(tab) == opening_detour
  tab.click("Start over")
  dig(tab, winning_path)
  tab.click("Undo")
  expect answer(tab) == opening_detour

  traced = [(7, 6), (7, 3), (3, 3), (3, 0)]
  hold(tab, traced)
  tab.press("escape")
  tab.pointer_up()
  expect answer(tab) == opening_detour
  dig(tab, traced)
  expect answer(tab) == ""
  tab.click("Undo")
  expect answer(tab) == ""
}

test "a plan goes for good when a change of any kind blocks it, or makes it lose" {
  set_time_limit(180s)
  tab = open_own_park(routes: straight_routes)
  tab.click("Add a turn")
  tab.click("Undo")
  expect consult(tab) == own_detour
  match each("flow", "promise", "granite", "magma", "redo", "another tab") {
    "flow" => {
      tab.type("Spring’s flow", "11")
      tab.press("tab")
    }
    "promise" => tab.click("Remove a turn")
    "granite" => put_rock(tab, "Granite", (3, 2))
    "magma" => put_rock(tab, "Magma", (9, 3))
    "redo" => tab.click("Redo")
    else => store_park(tab, :your_own, Setup { ..setup_with(:your_own, []), flow: 11 })
  }

  expect answer(tab) == ""
  tab.press("ctrl+z")
  expect answer(tab) == ""
}

test "a plan outlasts a rock in a far corner, Undo, Redo, a reset and another tab's change" {
  set_time_limit(120s)
  tab = open_own_park(routes: straight_routes)
  expect consult(tab) == own_detour
  put_rock(tab, "Granite", (0, 0))
  expect answer(tab) == own_detour
  for button in ["Undo", "Redo", "Reset the park", "Reset"] {
    tab.click(button)
    expect answer(tab) == own_detour
  }

  store_park(tab, :your_own, Setup { ..setup_with(:your_own, []), flow: 5 })
  expect tab.value("Spring’s flow") == "5" and answer(tab) == own_detour
}

test "a plan outlasts a reset that only fills in the channels" {
  tab = open_own_park(routes: straight_routes)
  tab.click("Magma")
  for _ in 0..2 { dig(tab, [(2, 3)]) }
  expect consult(tab) == own_detour
  tab.click("Reset the park")
  tab.click("Reset")
  expect answer(tab) == own_detour
}

test "an answer goes on a reload, and when another park is opened, even a copy of this one" {
  tab = open_game()
  store_park(tab, :your_own, Park.drought.fresh_setup())
  tab.click("Your Park")
  expect consult(tab).starts_with("Try a new plan.")
  tab.click("The Drought")
  expect answer(tab) == ""
  expect consult(tab).starts_with("Try a new plan.")
  tab.reload()
  expect answer(tab) == ""
}

test "the ranger says when rock walls a geyser off, and when no way was found" {
  set_time_limit(120s)
  tab = open_own_park()
  tab.click("Granite")
  for square in [(3, 0), (5, 0), (4, 1)] { dig(tab, [square]) }
  expect consult(tab) == "Rock walls Pip off from the spring."

  tab.click("Reset the park")
  tab.click("Reset")
  tab.click("Magma")
  for square in [(2, 3), (12, 3)] { dig(tab, [square]) }
  expect consult(tab) == "I couldn’t find a way. Try other rocks, another flow or another promise."
}

test "channels that fill most of the ground get their detour" {
  tab = open_own_park(routes: [
    "LLLLLLLURRRRRRRULLLLLLLUURRRRRRRULLLLLLLURRRR",
    "RRRRRRRULLLLLLURRRRRRUULLLLLLURRRRRRULLLL",
  ])
  expect consult(tab)
    == "Try a detour in Old Thunder’s channel. Old Thunder’s would hold 310 barrels and pass 6 embers."
}
