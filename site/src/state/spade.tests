import test_tabs { css, wait }
import ../helpers {
  Pointer, color_of, cutaway, desktop, dig, hasty_path, hold, open_game, open_own_park, pip_figures,
  point_at, put_rock, saved_routes, store_park, winning_path,
}
import ../rules/helpers as rules { setup_with }

with test_tabs

test "a drag from the spring to a vent digs a channel, and its card gives its figures" {
  tab = open_game()
  expect tab.texts(css(".geyser.for-big dd")) == ["100 barrels", "3 embers", "139 min"]
  expect tab.is_visible("No channel reaches it yet.") and color_of(tab, 5, 5).r > 80
  dig(tab, winning_path)
  expect pip_figures(tab) == ["100 barrels", "7 embers", "65 min"]
  expect color_of(tab, 5, 5).r < 80

  // Once it's let go, the pointer digs no more.
  point_at(tab, (5, 5))
  expect pip_figures(tab) == ["100 barrels", "7 embers", "65 min"]
}

test "a detour makes a channel hold more, and one that meets no embers is too cold" {
  tab = open_game()
  dig(tab, [(7, 6), (5, 6), (5, 0), (3, 0)])
  expect pip_figures(tab) == ["100 barrels", "0 embers", "too cold"]
  dig(tab, [(5, 3), (6, 3), (6, 2), (5, 2)])
  expect pip_figures(tab) == ["120 barrels", "0 embers", "too cold"]
}

test "a drag that runs on into the sky ends at the vent" {
  tab = open_game()
  dig(tab, [(7, 6), (3, 6), (3, -2)])
  expect pip_figures(tab) == ["100 barrels", "12 embers", "40 min"]
}

test "presses that dig nothing are told just once where to drag" {
  tab = open_game()
  dig(tab, [(5, 2)])
  dig(tab, [(3, 0), (3, 3)])
  expect tab.count(css(".toast")) == 1 and tab.has_text(css(".toast"), "Drag from the spring")
}

test "a third channel is refused, even if the drag drifts toward one of the others" {
  tab = open_game()
  dig(tab, hasty_path)
  dig(tab, [(7, 6), (7, 3), (6, 2)])
  expect tab.has_text(css(".toast"), "Both channels are dug.")
  expect pip_figures(tab) == ["100 barrels", "12 embers", "40 min"]
}

test "a second finger is ignored, and a touch that's interrupted digs nothing" {
  set_time_limit(120s)
  tab = open_game()
  hold(tab, hasty_path, pointer: :finger)
  dig(tab, [(9, 6), (3, 5)], pointer: :second_finger)
  expect pip_figures(tab) == ["100 barrels", "12 embers", "40 min"]
  tab.cancel_touch()
  expect pip_figures(tab).is_empty() and tab.count(css(".geyser.for-big dd")) == 3

  dig(tab, winning_path, pointer: :finger)
  expect pip_figures(tab) == ["100 barrels", "7 embers", "65 min"]
}

test "a swipe that starts in the sky leaves the channel under it alone" {
  tab = open_game()
  dig(tab, [(11, -3), (10, 1)])
  expect tab.texts(css(".geyser.for-big dd")) == ["100 barrels", "3 embers", "139 min"]
  expect tab.has_text(css(".toast"), "Drag from the spring")
}

test "a press in the sky puts no rock on the channel under it" {
  tab = open_own_park()
  dig(tab, [(7, 6), (5, 6), (5, 0), (4, 0)])
  put_rock(tab, "Granite", (5, -1))
  expect pip_figures(tab) == ["90 barrels", "0 embers", "too cold"]
  dig(tab, [(5, 0)])
  expect pip_figures(tab).is_empty()
}

test "turning the wheel during a press digs nothing until the pointer moves" {
  set_time_limit(120s)
  tab = open_game(device: desktop(1280, 650))
  store_park(tab, :opening_day, setup_with(:opening_day, ["UUUUUULLLL"]))
  before = tab.bounding_box(cutaway)

  // The wheel is turned at the canvas's middle, which is on the channel. No hand is quite still.
  (x, y) = (before.x + before.width / 2.0, before.y + before.height / 2.0)
  Pointer.mouse.press(tab, (x - 1.0, y))
  Pointer.mouse.move(tab, (x, y))
  tab.scroll_by(cutaway, 0.0, 100.0)
  wait(250ms)
  expect tab.bounding_box(cutaway).y == before.y - 100.0 and not pip_figures(tab).is_empty()
  Pointer.mouse.move(tab, (x + 1.0, y))
  tab.pointer_up()
  expect saved_routes(tab, "opening_day") == ["UU", ""]
}
