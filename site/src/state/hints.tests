// How long a question, an answer and a plan last.
import test_tabs { BrowserTab, css, wait }
import ../helpers {
  answer, cold_path, consult, dig, has_granite, hold, is_chalked, open_game, open_own_park,
  opening_detour, own_detour, pip_figures, point_at, put_rock, saved_routes, star_labels,
  store_park, straight_routes, thinking, winning_path,
}
import ../rules/helpers as rules { setup_with }
import ../rules/parks { Park }

with test_tabs

const will_do = "These channels will do. Let the day run."

test "a question that's still being thought about is dropped by any change, or by dismissing it" {
  set_time_limit(120s)
  tab = open_game()
  dig(tab, cold_path)
  tab.click("Ask the ranger")
  expect answer(tab) == thinking
  tab.click(each("Start over", "Upstaged", "Dismiss the answer"))
  expect answer(tab) == ""
  wait(1s)
  expect answer(tab) == ""
}

test "a question that's still being thought about is dropped when Your Park is reshaped" {
  set_time_limit(120s)
  tab = open_own_park(routes: straight_routes)
  tab.click("Ask the ranger")
  expect answer(tab) == thinking

  // The plan that's on its way would win at this flow too.
  tab.type("Spring’s flow", "5")
  expect answer(tab) == ""
  wait(1s)
  expect answer(tab) == ""
}

test "an answer can be dismissed, and one without a plan goes when a channel changes" {
  tab = open_game()
  expect consult(tab).starts_with("Keep Old Thunder’s channel, and dig Pip a new one.")
  tab.click("Dismiss the answer")
  expect answer(tab) == ""

  dig(tab, winning_path)
  expect consult(tab) == will_do
  dig(tab, [(5, 4)])
  expect answer(tab) == will_do
  tab.click("Start over")
  expect answer(tab) == ""
  tab.click("Undo")
  expect answer(tab) == ""
}

test "an answer without a plan goes when a rock is added" {
  set_time_limit(120s)
  tab = open_own_park(routes: straight_routes)
  dig(tab, [(4, 3), (3, 3), (3, 2), (4, 2)])
  expect saved_routes(tab, "your_own") == ["LLLUUULURUU", "RRRUUUUUU"]
  expect consult(tab) == will_do
  put_rock(tab, "Granite", (7, 3))
  expect answer(tab) == ""
}

test "an answer goes on a reload, and when another park is opened, even a copy of this one" {
  tab = open_game()
  store_park(tab, :your_own, Park.drought.fresh_setup())
  tab.click("Your Park")
  expect consult(tab).starts_with("Try a new plan.")
  tab.click("The Drought")
  expect answer(tab) == ""
  expect consult(tab).starts_with("Try a new plan.")
  tab.reload()
  expect answer(tab) == ""
}

test "a plan outlasts digging, undoing and starting over, and goes once it has been traced" {
  tab = open_game()
  dig(tab, cold_path)
  expect consult(tab) == opening_detour
  tab.click("Start over")
  dig(tab, winning_path)
  tab.click("Undo")
  expect answer(tab) == opening_detour

  traced = [(7, 6), (7, 3), (3, 3), (3, 0)]
  hold(tab, traced)
  tab.press("escape")
  tab.pointer_up()
  expect answer(tab) == opening_detour
  dig(tab, traced)
  expect answer(tab) == ""
  tab.click("Undo")
  expect answer(tab) == ""
}

test "a plan outlasts a rock in a far corner, Undo, Redo, a reset and another tab's change" {
  set_time_limit(120s)
  tab = open_own_park(routes: straight_routes)
  expect consult(tab) == own_detour
  put_rock(tab, "Granite", (0, 0))
  expect answer(tab) == own_detour
  for button in ["Undo", "Redo", "Reset the park", "Reset"] {
    tab.click(button)
    expect answer(tab) == own_detour
  }

  store_park(tab, :your_own, Setup { ..setup_with(:your_own, []), flow: 5 })
  expect tab.value("Spring’s flow") == "5" and answer(tab) == own_detour
}

test "a plan outlasts a reset that only fills in the channels" {
  tab = open_own_park(routes: straight_routes)
  tab.click("Magma")
  for _ in 0..2 { dig(tab, [(2, 3)]) }
  expect consult(tab) == own_detour
  tab.click("Reset the park")
  tab.click("Reset")
  expect answer(tab) == own_detour
}

fn shows_own_detour(tab: BrowserTab) -> Bool {
  answer(tab) == own_detour and is_chalked(tab, 3, 3) and is_chalked(tab, 3, 2)
}

test "a chalked plan outlasts granite, which Dig it for me and its Undo leave where it is" {
  set_time_limit(120s)
  tab = open_own_park(routes: straight_routes)
  _ = consult(tab)
  tab.click("Show me")
  put_rock(tab, "Granite", (7, 3))
  expect shows_own_detour(tab)

  tab.click("Dig it for me")
  expect saved_routes(tab, "your_own") == ["LLLUUULURUU", "RRRUUUUUU"] and has_granite(tab, (7, 3))
  expect answer(tab) == "" and pip_figures(tab)[..2] == ["110 barrels", "8 embers"]
  tab.click("Skip to closing time")
  expect tab.is_visible("All 13 eruptions came in order.")
    and star_labels(tab) == ["solved with help"]

  tab.click("Undo")
  expect saved_routes(tab, "your_own") == ["LLLUUUUUU", "RRRUUUUUU"] and has_granite(tab, (7, 3))
}

fn has_words_alone(tab: BrowserTab) -> Bool {
  answer(tab) == own_detour and tab.is_visible("Show me") and not is_chalked(tab, 3, 3)
}

// The flow goes from 1 to 20, and the thumb is about 16 pixels across.
fn point_at_flow(tab: BrowserTab, flow: Int) {
  track = tab.bounding_box("Spring’s flow")
  x = 8.0 + (track.width - 16.0) * F64(flow - 1) / 19.0
  tab.point_at("Spring’s flow", x, track.height / 2.0)
}

test "words alone outlast a drag of the flow, Undo and Redo, and are dug at the new flow" {
  set_time_limit(120s)
  tab = open_own_park(routes: straight_routes)
  _ = consult(tab)
  point_at_flow(tab, 10)
  tab.pointer_down()
  for flow in reverse 5..10 { point_at_flow(tab, flow) }
  tab.pointer_up()
  expect tab.is_visible("The spring gives 5 barrels a minute.") and has_words_alone(tab)
  tab.click("Undo")
  expect tab.value("Spring’s flow") == "10" and has_words_alone(tab)
  tab.click("Redo")
  expect has_words_alone(tab)

  for button in ["Show me", "Dig it for me", "Skip to closing time"] { tab.click(button) }
  expect tab.value("Spring’s flow") == "5" and tab.is_visible("All 12 eruptions came in order.")
}

// These are the squares of LLUUULULUUR.
const new_pip = [
  (6, 6), (5, 6), (5, 5), (5, 4), (5, 3), (4, 3), (4, 2), (3, 2), (3, 1), (3, 0), (4, 0),
]

fn has_chalk_on(tab: BrowserTab, squares: [(Int, Int)]) -> Bool {
  squares.all(square => {
    point_at(tab, square)
    tab.has_text(css("#whereabouts"), "chalked to dig")
  })
}

test "a plan's embers follow the magma, and it's dug under the new promise" {
  set_time_limit(180s)
  tab = open_own_park()
  tab.click("Remove a turn")
  expect consult(tab) == "Try a new plan. Pip’s would hold 110 barrels and pass 5 embers."
  tab.click("Show me")
  expect has_chalk_on(tab, new_pip)

  hotter = "Try a new plan. Pip’s would hold 110 barrels and pass 9 embers."
  put_rock(tab, "Magma", (3, 4))
  expect answer(tab) == hotter and has_chalk_on(tab, new_pip)
  tab.click("Add a turn")
  expect answer(tab) == hotter and has_chalk_on(tab, new_pip)

  tab.click("Dig it for me")
  tab.click("Skip to closing time")
  expect saved_routes(tab, "your_own") == ["LLUUULULUUR", ""]
  expect tab.texts(css(".sign h2")) == ["Pip 3 times"]
  expect pip_figures(tab)[..2] == ["110 barrels", "9 embers"]
  expect tab.is_visible("All 9 eruptions came in order.")
}

test "a plan outlasts a rock that cuts back the player's own route" {
  set_time_limit(120s)
  tab = open_own_park()
  dig(tab, [(7, 6), (4, 6), (4, 5)])
  words = consult(tab)
  tab.click("Show me")
  put_rock(tab, "Granite", (4, 6))
  expect saved_routes(tab, "your_own") == ["LL", ""]
  expect answer(tab) == words and has_chalk_on(tab, new_pip[2..])
  tab.click("Dig it for me")
  expect saved_routes(tab, "your_own") == ["LLUUULULUUR", "RRUUURUUU"]
}

type Change = flow | promise | granite | magma | redo | another_tab

// Each of these blocks the detour in Your Park, or makes it lose.
fn spoil_own_detour(tab: BrowserTab, change: Change) {
  match change {
    :flow => {
      tab.type("Spring’s flow", "11")
      tab.press("tab")
    }
    :promise => tab.click("Remove a turn")
    :granite => put_rock(tab, "Granite", (3, 2))
    :magma => put_rock(tab, "Magma", (9, 3))
    :redo => tab.click("Redo")
    :another_tab => store_park(tab, :your_own, Setup { ..setup_with(:your_own, []), flow: 11 })
  }
}

test "a plan goes for good when a change of any kind blocks it, or makes it lose" {
  set_time_limit(180s)
  tab = open_own_park(routes: straight_routes)
  tab.click("Add a turn")
  tab.click("Undo")
  expect consult(tab) == own_detour
  spoil_own_detour(tab, each(Change.all))
  expect answer(tab) == ""
  tab.press("ctrl+z")
  expect answer(tab) == ""
}

test "the chalk goes with its plan at a flow where that would lose, and Undo doesn't bring it back" {
  set_time_limit(120s)
  tab = open_own_park(routes: straight_routes)
  _ = consult(tab)
  tab.click("Show me")
  expect is_chalked(tab, 3, 3) and is_chalked(tab, 3, 2) and not is_chalked(tab, 3, 4)
  tab.type("Spring’s flow", "11")
  tab.press("tab")
  expect answer(tab) == "" and not is_chalked(tab, 3, 3)
  tab.click("Undo")
  expect answer(tab) == "" and not is_chalked(tab, 3, 3) and not tab.is_visible("Dig it for me")
}

test "a plan that has outlasted a rock still goes when another park is opened" {
  set_time_limit(120s)
  tab = open_own_park(routes: straight_routes)
  _ = consult(tab)
  tab.click("Show me")
  put_rock(tab, "Granite", (7, 3))
  expect shows_own_detour(tab)
  tab.click("Opening Day")
  tab.click("Your Park")
  expect answer(tab) == "" and not is_chalked(tab, 3, 3) and not is_chalked(tab, 3, 2)
}
