import test_tabs { css }
import ../helpers {
  clock, cutaway, dig, hasty_path, hold, open_game, pip_figures, point_at, press_keys,
}

with test_tabs

test "the first park can be won with the keyboard alone" {
  tab = open_game()
  tab.focus(cutaway)
  press_keys(tab, "space left left up up up left left")
  expect tab.texts(css("#whereabouts")) == ["Digging at column 4, depth 4: channel, 3 embers"]
  press_keys(tab, "up up up space s")
  expect tab.is_visible("Promise kept!")
}

test "skipping to closing time with the spade still down keeps the channel and wins the star" {
  tab = open_game()
  tab.focus(cutaway)
  press_keys(tab, "space left left up up up left left up up up s escape")
  expect tab.is_visible("Promise kept!") and tab.count(css(".won")) == 1
}

test "the browser asks before a reload loses a channel whose spade is still down" {
  tab = open_game()
  tab.focus(cutaway)
  press_keys(tab, "space left left up up up left left up up up")
  expect pip_figures(tab) == ["100 barrels", "7 embers", "65 min"]
  tab.reload()
  expect tab.browser_messages() == ["Leave site?"]
}

test "rock stops the keyboard's spade, and leaving the ground keeps what was dug" {
  tab = open_game()
  tab.focus(cutaway)
  press_keys(tab, "enter left left left left left up up up right up up up up up tab")
  expect pip_figures(tab) == ["120 barrels", "16 embers", "38 min"] and tab.is_enabled("Undo")
}

test "the arrows stop at the ground's edges, and Down fills in what Up has dug" {
  tab = open_game()
  tab.focus(cutaway)
  press_keys(tab, "down")
  expect tab.texts(css("#whereabouts")) == ["Standing at column 8, depth 7: the spring"]
  press_keys(tab, "space up up up up up up up")
  expect tab.texts(css("#whereabouts")) == ["Digging at column 8, depth 1: channel, 0 embers"]
  press_keys(tab, "down space up")
  expect tab.texts(css("#whereabouts")) == ["Standing at column 8, depth 1: earth, 0 embers"]
}

test "after a step from the spring is refused, the arrows can still pick up a channel" {
  tab = open_game()
  dig(tab, hasty_path)
  point_at(tab, (7, 6))
  press_keys(tab, "space up right")
  expect tab.texts(css("#whereabouts")) == ["Digging at column 9, depth 7: channel, 0 embers"]
}

test "Escape or Undo in the middle of a drag drops just that stroke" {
  tab = open_game()
  dig(tab, hasty_path)
  hold(tab, [(3, 3), (5, 3)])
  expect pip_figures(tab).is_empty()
  tab.press(each("escape", "ctrl+z"))
  point_at(tab, (5, 2))
  tab.pointer_up()
  expect pip_figures(tab) == ["100 barrels", "12 embers", "40 min"]
}

test "the other shortcuts do what the field guide says" {
  tab = open_game()
  dig(tab, hasty_path)
  tab.press("ctrl+z")
  expect pip_figures(tab).is_empty()
  press_keys(tab, "ctrl+shift+z p f")
  expect pip_figures(tab).size == 3 and tab.is_visible("Play") and clock(tab) == "6:00"
  expect tab.attribute("Fast forward", "aria-pressed") == "true"
  tab.press("?")
  expect tab.is_visible("Back to the park")
  tab.click("Back to the park")
  expect not tab.is_visible("Back to the park")
}
