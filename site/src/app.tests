import test_tabs { css }
import ./helpers {
  color_of, dig, from_spring, ledger, open_game, open_own_park, pip_figures, saved_routes,
  star_labels,
}

with test_tabs

test "the first park is won as README.md shows" {
  set_time_limit(120s)
  tab = open_game()
  dig(tab, from_spring("LLLLUUUUUU"))
  expect pip_figures(tab) == ["100 barrels", "12 embers", "40 min"]
  expect tab.texts(css(".geyser.for-big dd")).last() == "139 min"
  tab.click("Undo")
  expect tab.is_enabled("Redo")
  dig(tab, from_spring("LLUUULLUUU"))
  expect tab.is_disabled("Redo") and pip_figures(tab) == ["100 barrels", "7 embers", "65 min"]

  tab.click("Skip to closing time")
  expect tab.is_visible("All 12 eruptions came in order.")
  expect ledger(tab) == ["7,200", "200", "1,500", "5,500"]
  tab.click("Undo")
  expect saved_routes(tab, "opening_day") == ["", "RRURUUUURU"] and star_labels(tab) == ["solved"]
}

test "the magma and its embers are painted where the map has them" {
  tab = open_game()
  expect color_of(tab, 2, 3).r > 240 and color_of(tab, 4, 3).r > 220
  expect color_of(tab, 5, 3).r < 160
}

test "How to play explains asking the ranger, and the two stars" {
  tab = open_game()
  tab.click("How to play")
  for words in ["press H", "Show me", "Dig it for me", "silver star", "gold"] {
    expect tab.has_text(css("dialog"), words)
  }

  expect tab.has_text(css(".shortcuts"), "Ask the ranger")
}

test "random clicks and keys don't break the page, or unbalance the ledger" {
  set_time_limit(180s)
  tab = open_own_park()
  dig(tab, [(7, 6), (4, 6), (4, 0)])
  tab.run_random_steps(40)
  figures = ledger(tab).filter_map(figure => figure.replace(",", "").to_int())
  expect figures.size == 4 and figures[0] == figures[1..].sum()
}
