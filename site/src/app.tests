import test_tabs
import ./helpers { color_of, open_game }

with test_tabs

test "the magma and its embers are painted where the map has them" {
  tab = open_game()
  expect color_of(tab, 2, 3).r > 240 and color_of(tab, 4, 3).r > 220
  expect color_of(tab, 5, 3).r < 160
}
