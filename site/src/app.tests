import test_tabs { css }
import ./helpers { color_of, dig, open_game, open_own_park }

with test_tabs

test "the magma and its embers are painted where the map has them" {
  tab = open_game()
  expect color_of(tab, 2, 3).r > 240 and color_of(tab, 4, 3).r > 220
  expect color_of(tab, 5, 3).r < 160
}

test "How to play explains asking the ranger, and the two stars" {
  tab = open_game()
  tab.click("How to play")
  for words in ["press H", "Show me", "Dig it for me", "silver star", "gold"] {
    expect tab.has_text(css("dialog"), words)
  }

  expect tab.has_text(css(".shortcuts"), "Ask the ranger")
}

test "random clicks and keys don't break the page, or unbalance the ledger" {
  set_time_limit(180s)
  tab = open_own_park()
  dig(tab, [(7, 6), (4, 6), (4, 0)])
  tab.run_random_steps(40)
  figures = tab.texts(css(".ledger dd")).filter_map(figure => figure.replace(",", "").to_int())
  expect figures.size == 4 and figures[0] == figures[1..].sum()
}
