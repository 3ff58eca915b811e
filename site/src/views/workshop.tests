import test_tabs { BrowserTab, css, role }
import ../helpers {
  color_at, dig, has_granite, headline, open_game, open_own_park, phone, pip_figures, point_at,
  put_rock, saved_notebook, starred_parks, swipe, winning_path,
}
import ../rules/parks { Park }

with test_tabs

// Adds magma at (5, 3) and granite at (7, 3), sets the flow to 5 and promises "Pip twice".
fn make_design(tab: BrowserTab) {
  put_rock(tab, "Magma", (5, 3))
  put_rock(tab, "Granite", (7, 3))
  tab.type("Spring’s flow", "5")
  tab.click("Remove a turn")
  tab.click("Spade")
}

const channel = [(7, 6), (4, 6), (4, 0)]

fn has_design_and_channel(tab: BrowserTab) -> Bool {
  tab.texts(css(".sign h2")) == ["Pip twice"]
    and tab.value("Spring’s flow") == "5"
    and tab.is_visible("5 barrels a minute")
    and pip_figures(tab) == ["90 barrels", "9 embers", "52 min"]
    and has_granite(tab, (7, 3))
}

test "a player builds a park with a promise of their own, which outlasts a reload" {
  set_time_limit(120s)
  tab = open_own_park()
  dig(tab, [(7, 6), (4, 6), (4, 0)])
  expect pip_figures(tab) == ["90 barrels", "3 embers", "126 min"]
  put_rock(tab, "Magma", (5, 3))
  tab.type("Spring’s flow", "5")
  tab.click("Remove a turn")
  tab.reload()

  expect pip_figures(tab) == ["90 barrels", "9 embers", "52 min"]
  expect tab.is_visible("The spring gives 5 barrels a minute.") and tab.is_visible("Pip twice")
  tab.click("Skip to closing time")
  expect headline(tab) == "Promise kept!"
}

test "a round has one to six turns, and its changes can be undone" {
  tab = open_own_park()
  tab.click("Give turn 1 to Old Thunder")
  for _ in 0..3 { tab.click("Add a turn") }
  expect tab.is_disabled("Add a turn")
  expect tab.texts(css(".sign h2")) == ["Old Thunder, then Pip, then Old Thunder, then Pip 3 times"]
  for _ in 0..5 { tab.click("Remove a turn") }
  expect tab.is_disabled("Remove a turn")
  tab.click("Undo")
  expect tab.texts(css(".sign h2")) == ["Old Thunder, then Pip"]
}

test "magma can't be carried into the ranger's parks" {
  tab = open_own_park()
  tab.click("Magma")
  tab.click(role(:tab, "Opening Day"))
  dig(tab, winning_path)
  expect pip_figures(tab) == ["100 barrels", "7 embers", "65 min"] and not tab.is_visible("Magma")
}

test "a boiling channel that can't fill in a day is called too long, and not too cold" {
  tab = open_own_park()
  (east, west) = ("R".repeat(14), "L".repeat(14))
  route = "LLLLLLLU{east}U{west}U{east}U{west}URRRRU"
  design = `{"flow": 1, "round": ["small"], "magma": [{"column": 8, "row": 6}], "granite": []}`
  routes = `{"your_own": ["` + route + `"]}`
  tab.store(:local, "notebook", `{"routes": ` + routes + `, "design": ` + design + "}")
  tab.click("Skip to closing time")
  expect tab.texts(css(".meters span")) == ["720 in it", "100 °C"]
  expect pip_figures(tab) == ["730 barrels", "13 embers", "too long"]
}

test "Start over fills in the channels, and the design outlasts it, another park and a reload" {
  set_time_limit(120s)
  tab = open_own_park()
  make_design(tab)
  expect tab.is_disabled("Start over")
  dig(tab, channel)
  expect has_design_and_channel(tab)
  tab.click("Start over")
  expect pip_figures(tab).is_empty() and tab.is_disabled("Start over")

  tab.click(role(:tab, "Opening Day"))
  tab.click(role(:tab, "Your Park"))
  tab.reload()
  expect pip_figures(tab).is_empty()
  dig(tab, channel)
  expect has_design_and_channel(tab)
}

test "Start over fills in a half-dug channel too, costs no star, and can be undone" {
  set_time_limit(120s)
  tab = open_own_park()
  make_design(tab)
  dig(tab, channel)
  tab.click("Skip to closing time")
  dig(tab, [(7, 6), (9, 6)])
  tab.click("Start over")
  expect tab.is_disabled("Start over") and tab.count(css(".won")) == 1
  point_at(tab, (9, 6))
  expect tab.has_text(css("#whereabouts"), "earth")
  tab.click("Undo")
  point_at(tab, (9, 6))
  expect tab.has_text(css("#whereabouts"), "channel") and has_design_and_channel(tab)
}

test "Reset the park asks first, keeps the star, and is one step for Undo" {
  set_time_limit(120s)
  tab = open_own_park()
  expect tab.is_disabled("Reset the park")
  make_design(tab)
  dig(tab, channel)
  tab.click("Skip to closing time")
  saved = tab.stored(:local, "notebook")

  tab.click("Reset the park")
  expect tab.has_text(css("dialog"), "Your rocks, flow and promise will go back")
  expect tab.stored(:local, "notebook") == saved
  tab.click("Cancel")
  tab.click("Reset the park")
  tab.press("escape")
  expect tab.count(css("dialog")) == 0 and tab.stored(:local, "notebook") == saved
  expect has_design_and_channel(tab) and headline(tab) == "Promise kept!"

  tab.click("Reset the park")
  tab.click("Reset")
  expect tab.texts(css(".sign h2")) == ["Pip twice, then Old Thunder"]
  expect tab.value("Spring’s flow") == "10" and pip_figures(tab).is_empty()
  expect saved_notebook(tab)?.setup(:your_own) == Park.your_own.fresh_setup()
  expect tab.is_disabled("Reset the park") and tab.is_disabled("Start over")
  expect starred_parks(tab) == ["Your Park"]

  tab.press("ctrl+z")
  expect has_design_and_channel(tab) and tab.is_enabled("Reset the park")
}

test "only Your Park can be reset" {
  set_time_limit(120s)
  tab = open_game()
  for park in Park.all {
    tab.click(role(:tab, park.title))
    expect tab.is_visible("Reset the park") == (park == :your_own)
  }
}

test "the flow's number follows the thumb, and a whole slide is one step for Undo" {
  tab = open_own_park()
  expect tab.texts(css(".flow-slider > span")) == ["10 barrels a minute"]
  track = tab.bounding_box("Spring’s flow")
  tab.point_at("Spring’s flow", track.width / 2.0, track.height / 2.0)
  tab.pointer_down()
  for (x, amount) in [(track.width - 1.0, "20 barrels a minute"), (1.0, "1 barrel a minute")] {
    tab.point_at("Spring’s flow", x, track.height / 2.0)
    expect tab.is_visible(amount) and tab.bounding_box("Spring’s flow") == track
  }

  tab.pointer_up()
  expect tab.is_visible("The spring gives 1 barrel a minute.")
  tab.click("Undo")
  expect tab.is_visible("10 barrels a minute") and tab.value("Spring’s flow") == "10"
  expect tab.is_disabled("Undo")
}

// The invitation is in a pale capsule, on the dark bedrock under the spring.
fn invites_digging(tab: BrowserTab) -> Bool { color_at(tab, 450.0, 613.0).g > 200 }

test "digging is invited only to a geyser that's in the promise" {
  tab = open_own_park()
  dig(tab, channel)
  expect invites_digging(tab)
  tab.click("Remove a turn")
  expect not invites_digging(tab)
  dig(tab, [(12, 5)])
  expect tab.is_visible("Drag from any part of a channel to change its course.")
  tab.click("Start over")
  expect invites_digging(tab)
}

test "a swipe that starts on the flow's slider only scrolls, and the slider still works after it" {
  set_time_limit(120s)
  tab = open_own_park(device: phone)
  track = tab.bounding_box("Spring’s flow")
  swipe(tab, (track.x + 5.0, track.y + 20.0), track.y - 100.0)
  expect tab.bounding_box("Spring’s flow").y < track.y and tab.stored(:local, "notebook") is none
  expect tab.value("Spring’s flow") == "10" and tab.is_visible("10 barrels a minute")

  tab.finger_down("Spring’s flow", track.width / 2.0, 20.0)
  tab.finger_move("Spring’s flow", track.width - 1.0, 20.0)
  tab.finger_up()
  expect tab.is_visible("The spring gives 20 barrels a minute.")
}

test "a slide that's interrupted leaves the slider and the park at the old flow" {
  set_time_limit(120s)
  tab = open_own_park(device: phone)
  tab.finger_down("Spring’s flow", tab.bounding_box("Spring’s flow").width / 2.0, 20.0)
  tab.finger_move("Spring’s flow", 1.0, 20.0)
  expect tab.is_visible("1 barrel a minute")
  tab.cancel_touch()
  expect tab.value("Spring’s flow") == "10" and tab.is_visible("10 barrels a minute")
  expect tab.is_visible("The spring gives 10 barrels a minute.")
}
