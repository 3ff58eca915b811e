import test_tabs { css }
import ./helpers { color_of, dig, headline, open_game, winning_path }

with test_tabs

test "the magma and its embers are painted where the map has them" {
  tab = open_game()
  expect color_of(tab, 2, 3).r > 240 and color_of(tab, 4, 3).r > 220
  expect color_of(tab, 5, 3).r < 160
}

test "the page fits a phone, and can be won there" {
  tab = open_game()
  tab.resize(340, 700, pixel_ratio: 2.0)
  dig(tab, winning_path)
  tab.click("Skip to closing time")
  expect headline(tab) == "Promise kept!" and color_of(tab, 2, 3).r > 240
  expect not tab.overflows_horizontally(css("html"))
}

test "random clicks and keys don't break the page, or unbalance the ledger" {
  set_time_limit(180s)
  tab = open_game()
  tab.click("Your Park")
  dig(tab, [(7, 6), (4, 6), (4, 0)])
  tab.run_random_steps(40)
  figures = tab.texts(css(".ledger dd")).filter_map(figure => figure.replace(",", "").to_int())
  expect figures.size == 4 and figures[0] == figures[1..].sum()
}
