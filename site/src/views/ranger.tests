import test_tabs { css, wait }
import ../helpers {
  color_of, dig, from_spring, go_to_minute, hasty_path, headline, ledger, open_game, pip_figures,
  winning_path,
}

with test_tabs

test "the sign states the promise and the warm-up" {
  tab = open_game()
  expect tab.texts(css(".sign h2")) == ["Pip twice, then Old Thunder"]
  expect tab.count(css(".bead.for-small")) == 2 and tab.count(css(".bead.for-big")) == 1
  expect tab.has_text(css(".sign"), "from 9:00 to 18:00, after a 3-hour warm-up")
}

test "a player breaks the promise, makes a detour, and then keeps it" {
  tab = open_game()
  expect headline(tab) == "Dig a channel"
  dig(tab, hasty_path)
  expect headline(tab) == "Warming up"
  tab.click("Skip to closing time")
  expect headline(tab) == "Promise broken" and tab.has_text(css(".report"), "At 12:07, Pip took")

  dig(tab, [(5, 6), (5, 3), (3, 3)])
  expect headline(tab) == "Warming up"
  go_to_minute(tab, 700)
  expect headline(tab) == "No slips yet"
  tab.click("Play")
  wait(1s)
  expect headline(tab) == "Promise kept!"
}

test "Next park leads from Double Act to Your Park, where a win shows the tip in its place" {
  set_time_limit(120s)
  tab = open_game()
  tab.click("Double Act")
  for route in ["LUUUUUULL", "RUUURRUUU"] { dig(tab, from_spring(route)) }
  tab.click("Skip to closing time")
  expect tab.is_visible("All 24 eruptions came in order.")
  expect ledger(tab) == ["4,320", "132", "2,880", "1,308"]

  tab.click("Next park")
  expect tab.texts(css("[role=tab][aria-selected=true]")) == ["Your Park"]
  for route in ["UULLLULUUUR", "RRRUUUUUU"] { dig(tab, from_spring(route)) }
  tab.click("Skip to closing time")
  expect tab.is_visible("All 13 eruptions came in order.") and not tab.is_visible("Next park")
  expect tab.texts(css(".tip"))
    == ["Press a bead to change the promise. Pick a rock, and press a square to add or remove it."]
}

test "a rainbow appears once the promise is kept" {
  tab = open_game()
  tab.set_reduced_motion(true)
  dig(tab, winning_path)
  go_to_minute(tab, 719)
  sky = color_of(tab, 9, -2)
  go_to_minute(tab, 720)
  expect color_of(tab, 9, -2).g > sky.g + 30
}

test "Opening Day's tip asks for Pip's channel only while none reaches Pip" {
  tab = open_game()
  first_tip = "Old Thunder is plumbed already. Give Pip a channel that boils about twice as often."
  dig(tab, [(7, 6), (3, 6), (3, 1)])
  expect tab.texts(css(".tip")) == [first_tip]
  dig(tab, [(3, 1), (3, 0)])
  expect tab.texts(css(".tip"))
    == ["Compare the two paces. Pip should boil about twice as often as Old Thunder."]

  tab.click("Start over")
  expect pip_figures(tab).is_empty() and tab.texts(css(".geyser.for-big dd"))[0] == "100 barrels"
  expect tab.texts(css(".tip")) == [first_tip]
}
