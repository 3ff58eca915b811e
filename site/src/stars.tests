// When a park gets its star, and which kind it gets.
import test_tabs { BrowserTab, css }
import ./helpers {
  answer, clock, cold_path, consult, dig, from_spring, go_to_minute, hasty_path, headline,
  open_game, open_own_park, saved_routes, star_labels, starred_parks, straight_routes,
  wait_for_answer, winning_path,
}

with test_tabs

test "a park gets its star only when a kept promise reaches closing time" {
  tab = open_game()
  dig(tab, hasty_path)
  tab.click("Skip to closing time")
  expect not tab.is_visible("Next park")
  dig(tab, [(5, 6), (5, 3), (3, 3)])
  go_to_minute(tab, 719)
  expect starred_parks(tab).is_empty()
  go_to_minute(tab, 720)
  expect starred_parks(tab) == ["Opening Day"]

  tab.click("Next park")
  expect tab.texts(css(".sign h2")) == ["Pip, then Old Thunder"]
  expect clock(tab) == "6:00" and tab.is_disabled("Play") and tab.is_disabled("Undo")
  expect starred_parks(tab) == ["Opening Day"]
}

test "a day that's in order but too quiet gets no star" {
  tab = open_game()
  dig(tab, [(11, 0), (7, 6)])
  dig(tab, [(7, 6), (5, 6), (5, 0), (3, 0)])
  dig(tab, [(7, 6), (8, 6), (8, 0), (11, 0)])
  tab.click("Skip to closing time")
  expect headline(tab) == "Too quiet"
    and starred_parks(tab).is_empty()
    and not tab.is_visible("Next park")
}

const detour_path = [(7, 3), (3, 3), (3, 0)]

fn win_by(tab: BrowserTab, path: [(Int, Int)]) {
  tab.click("Start over")
  dig(tab, path)
  tab.click("Skip to closing time")
  expect headline(tab) == "Promise kept!"
}

test "a traced plan earns silver, even after a reload, and any other win earns gold for good" {
  set_time_limit(180s)
  tab = open_game()
  dig(tab, cold_path)
  _ = consult(tab)
  tab.click("Show me")
  dig(tab, detour_path)
  tab.reload()
  tab.click("Skip to closing time")
  expect tab.is_visible("All 12 eruptions came in order.") and tab.is_visible("Next park")
  expect star_labels(tab) == ["solved with help"]
  tab.reload()
  expect star_labels(tab) == ["solved with help"] and tab.count(css(".won svg")) == 2

  win_by(tab, winning_path)
  expect star_labels(tab) == ["solved"] and tab.count(css(".won svg")) == 1
  win_by(tab, [(7, 6)][..] + detour_path)
  expect star_labels(tab) == ["solved"]
}

test "a plan that was chalked earns silver after a reset, dug in the other order" {
  set_time_limit(120s)
  tab = open_own_park()
  for route in straight_routes { dig(tab, from_spring(route)) }
  _ = consult(tab)
  for button in ["Show me", "Dismiss the answer", "Reset the park", "Reset"] { tab.click(button) }
  tab.reload()
  for route in ["RRRUUUUUU", "LLLUUULURUU"] { dig(tab, from_spring(route)) }
  expect saved_routes(tab, "your_own") == ["RRRUUUUUU", "LLLUUULURUU"]
  tab.click("Skip to closing time")
  expect tab.is_visible("All 13 eruptions came in order.")
    and star_labels(tab) == ["solved with help"]
}

test "words alone cost nothing" {
  tab = open_game()
  dig(tab, cold_path)
  _ = consult(tab)
  dig(tab, detour_path)
  tab.click("Skip to closing time")
  expect star_labels(tab) == ["solved"]
}

test "a plan that was chalked in one tab, and dug by the ranger, earns silver in another" {
  set_time_limit(120s)
  (first, second) = (open_game(), open_game())
  _ = consult(first)
  words = consult(second)
  first.click("Show me")
  expect answer(second) == words and second.is_visible("Show me")
  first.click("Dig it for me")
  expect answer(second) == ""
  second.click("Skip to closing time")
  expect star_labels(first) == ["solved with help"] and star_labels(second) == ["solved with help"]
}

test "a star that was saved before there was silver is gold" {
  tab = open_game()
  tab.store(:local, "notebook", `{"won": ["drought"]}`)
  tab.reload()
  expect star_labels(tab) == ["solved"]
}

test "a chalked plan earns silver even when nothing can be saved" {
  tab = open_game()
  tab.set_storage_full(true)
  tab.press("h")
  _ = wait_for_answer(tab)
  tab.focus("Show me")
  for _ in 0..2 { tab.press("enter") }
  tab.press("s")
  expect star_labels(tab) == ["solved with help"]
}
