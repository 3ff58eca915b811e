// What the page tests share.
import json
import test_tabs { BrowserTab, TestColor, becomes_true, css, open_blank_tab, wait }
import ./rules/notebook { Notebook }
import ./rules/parks { Park }
import ./rules/trial { Setup }

pub const cutaway = css("#cutaway")

// Every frame has to be painted, so the tests use few of them.
pub fn open_game() -> BrowserTab {
  tab = open_blank_tab()
  tab.set_frame_rate(4)
  tab.visit("/")
  tab
}

pub type Device = mouse | touch_screen

pub fn open_window(width: Int, height: Int, device: Device) -> BrowserTab {
  tab = open_blank_tab()
  tab.set_frame_rate(4)
  tab.resize(width, height)
  if device == :touch_screen { tab.add_touch_screen() }
  tab.visit("/")
  tab
}

pub fn store_park(tab: BrowserTab, park: Park, setup: Setup) {
  var saved = Notebook {}
  saved.record(park, setup)
  tab.store(:local, "notebook", json.encode(saved))
}

pub fn saved_routes(tab: BrowserTab, park: Str) -> List<Text>? {
  notebook.read(tab.stored(:local, "notebook") else "")?.routes.get(park)
}

// The middle of a square, in the canvas's pixels. A negative row is in the sky.
pub fn place_of(tab: BrowserTab, column: Int, row: Int) -> (F64, F64) {
  scale = tab.bounding_box(cutaway).width / 900.0
  (F64(30 + 60 * column) * scale, F64(206 + 60 * row) * scale)
}

pub fn color_of(tab: BrowserTab, column: Int, row: Int) -> TestColor {
  wait(250ms)
  (x, y) = place_of(tab, column, row)
  tab.color_at(cutaway, x, y)
}

// The color at a point of the picture, which is 900 across.
pub fn color_at(tab: BrowserTab, x: F64, y: F64) -> TestColor {
  wait(250ms)
  scale = tab.bounding_box(cutaway).width / 900.0
  tab.color_at(cutaway, x * scale, y * scale)
}

pub fn point_at(tab: BrowserTab, square: (Int, Int)) {
  (x, y) = place_of(tab, square.0, square.1)
  tab.point_at(cutaway, x, y)
}

// Presses on the first square and moves through the rest, without letting go.
pub fn hold(tab: BrowserTab, path: [(Int, Int)]) {
  point_at(tab, path[0])
  tab.pointer_down()
  for square in path[1..] { point_at(tab, square) }
}

pub fn dig(tab: BrowserTab, path: [(Int, Int)]) {
  hold(tab, path)
  tab.pointer_up()
}

// A point of the window. A step that names the canvas scrolls it into view, and these don't.
pub type Spot = (F64, F64)

pub fn spot_of(tab: BrowserTab, square: (Int, Int)) -> Spot {
  (canvas, (x, y)) = (tab.bounding_box(cutaway), place_of(tab, square.0, square.1))
  (canvas.x + x, canvas.y + y)
}

pub fn Device.press(self, tab: BrowserTab, spot: Spot) {
  (x, y) = in_body(tab, spot)
  if self == :touch_screen { return tab.finger_down(css("body"), x, y) }
  tab.point_at(css("body"), x, y)
  tab.pointer_down()
}

pub fn Device.move(self, tab: BrowserTab, spot: Spot) {
  (x, y) = in_body(tab, spot)
  if self == :mouse { tab.point_at(css("body"), x, y) } else { tab.finger_move(css("body"), x, y) }
}

pub fn Device.let_go(self, tab: BrowserTab) {
  if self == :mouse { tab.pointer_up() } else { tab.finger_up() }
}

// The first click closes `popup`, and the second lands on whatever is there 120 ms later.
pub fn Device.double_click(self, tab: BrowserTab, popup: Str, spot: Spot) {
  box = tab.bounding_box(popup)
  if self == :mouse {
    tab.point_at(popup, spot.0 - box.x, spot.1 - box.y)
    tab.pointer_down()
  } else {
    tab.finger_down(popup, spot.0 - box.x, spot.1 - box.y)
  }

  @let_go(tab)
  wait(120ms)

  // A finger doesn't come down in quite the same place.
  @press(tab, if self == :mouse { spot } else { (spot.0 + 12.0, spot.1 - 12.0) })
  @let_go(tab)
}

pub fn middle_of(tab: BrowserTab, target: Str) -> Spot {
  box = tab.bounding_box(target)
  (box.x + box.width / 2.0, box.y + box.height / 2.0)
}

fn in_body(tab: BrowserTab, spot: Spot) -> (F64, F64) {
  body = tab.bounding_box(css("body"))
  (spot.0 - body.x, spot.1 - body.y)
}

// Two channels for Pip in the first park. One keeps the promise, and the other is too hot.
pub const winning_path = [(7, 6), (5, 6), (5, 3), (3, 3), (3, 0)]
pub const hasty_path = [(7, 6), (3, 6), (3, 0)]

pub fn pip_figures(tab: BrowserTab) -> List<Text> { tab.texts(css(".geyser.for-small dd")) }

pub fn clock(tab: BrowserTab) -> Text { tab.texts(css(".clock"))[0] }

pub fn go_to_minute(tab: BrowserTab, minute: Int) { tab.type("Time of day", "{minute}") }

pub fn headline(tab: BrowserTab) -> Text { tab.texts(css(".report h2"))[0] }

// A cold channel for Pip in the first park, which one detour would mend.
pub const cold_path = [(7, 6), (7, 0), (3, 0)]

pub const thinking = "The ranger is thinking…"

pub fn answer(tab: BrowserTab) -> Text { tab.texts(css(".answer")).join("") }

pub fn wait_for_answer(tab: BrowserTab) -> Text {
  expect becomes_true(10s, () => answer(tab) != thinking)
  answer(tab)
}

pub fn consult(tab: BrowserTab) -> Text {
  tab.click("Ask the ranger")
  wait_for_answer(tab)
}
