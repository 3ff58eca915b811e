// How the ranger's chalk looks on the cutaway, and how it's traced.
import test_tabs { BrowserTab, TestColor }
import ./helpers {
  answer, cold_path, color_at, consult, cutaway, dig, from_spring, is_chalked, open_game,
  open_own_park, point_at, press_keys, put_rock, saved_routes, star_labels,
}

with test_tabs

// The colors across the three embers of (3, 3), where the detour turns.
fn embers_at_the_corner(tab: BrowserTab) -> List<TestColor> {
  [195.0, 198.0, 210.0, 222.0, 225.0].map(x => color_at(tab, x, 386.0))
}

test "the chalk leaves a square's embers in sight" {
  tab = open_game()
  dig(tab, cold_path)
  _ = consult(tab)
  before = embers_at_the_corner(tab)
  tab.click("Show me")
  expect is_chalked(tab, 3, 3) and embers_at_the_corner(tab) == before
}

test "chalk that leaves the spring by a new square can be traced, as one step for Undo" {
  set_time_limit(120s)
  tab = open_game()
  tab.click("The Drought")
  dig(tab, [(7, 6), (8, 6), (8, 4), (10, 4), (10, 0)])
  dig(tab, [(7, 6), (7, 4), (5, 4), (5, 3), (4, 3), (4, 0)])
  expect consult(tab)
    == "Try a detour in Pip’s channel. Pip’s would hold 90 barrels and pass 11 embers."
  chalk = [(7, 6), (6, 6), (6, 5), (5, 5), (5, 4)]
  dig(tab, chalk)
  expect saved_routes(tab, "drought") == ["RUURRUUUU", "UULLULUUU"]

  tab.click("Show me")
  if each("pointer", "keyboard") == "pointer" {
    dig(tab, chalk)
  } else {
    tab.focus(cutaway)
    point_at(tab, (7, 6))
    press_keys(tab, "space left up left up space")
  }

  expect saved_routes(tab, "drought") == ["RUURRUUUU", "LULUULUUU"] and answer(tab) == ""
  tab.click("Skip to closing time")
  expect tab.is_visible("All 17 eruptions came in order.")
    and star_labels(tab) == ["solved with help"]
  tab.click("Undo")
  expect saved_routes(tab, "drought") == ["RUURRUUUU", "UULLULUUU"]
}

test "tracing chalk from the spring digs no stray route when only one channel is finished" {
  set_time_limit(120s)
  tab = open_own_park()
  tab.click("Remove a turn")
  put_rock(tab, "Magma", (2, 3))
  put_rock(tab, "Magma", (5, 6))
  tab.click("Spade")
  dig(tab, [(7, 6), (7, 1), (4, 1), (4, 0)])
  expect consult(tab)
    == "Try a detour in Pip’s channel. Pip’s would hold 110 barrels and pass 6 embers."
  tab.click("Show me")
  dig(tab, [(7, 6), (6, 6), (6, 5), (7, 5)])
  expect saved_routes(tab, "your_own") == ["LURUUUULLLU", ""] and answer(tab) == ""
  tab.click("Skip to closing time")
  expect tab.is_visible("All 7 eruptions came in order.")
}

test "a channel that's held by its chalk can be filled in, and can't be rejoined once it's let go" {
  set_time_limit(120s)
  tab = open_game()
  tab.click("The Drought")
  for route in ["RUURRUUUU", "UULLULUUU"] { dig(tab, from_spring(route)) }
  words = consult(tab)
  tab.click("Show me")
  dig(tab, [(7, 6), (6, 6), (7, 6)])
  expect saved_routes(tab, "drought") == ["RUURRUUUU", ""]
  expect answer(tab) == words and is_chalked(tab, 6, 5)

  tab.click("Undo")
  expect saved_routes(tab, "drought") == ["RUURRUUUU", "UULLULUUU"]
  dig(tab, [(7, 6), (6, 6)])
  expect saved_routes(tab, "drought") == ["RUURRUUUU", "L"]
  dig(tab, [(6, 6), (6, 5), (5, 5), (5, 4)])
  expect saved_routes(tab, "drought") == ["RUURRUUUU", "LULU"] and answer(tab) == words
  dig(tab, [(5, 4), (5, 3), (4, 3), (4, 0)])
  expect saved_routes(tab, "drought") == ["RUURRUUUU", "LULUULUUU"] and answer(tab) == ""
}
