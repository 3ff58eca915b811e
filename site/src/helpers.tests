// What the page tests share.
import json
import test_tabs { BrowserTab, TestColor, becomes_true, css, open_blank_tab, role, wait }
import ./rules/helpers as rules { setup_with }
import ./rules/notebook { Notebook }
import ./rules/parks { Park }
import ./rules/rescue
import ./rules/trial { Setup }

pub const cutaway = css("#cutaway")

// The size of a window, and what it's worked with. One for a finger has a touch screen.
pub data Device { width: Int, height: Int, pointer: Pointer }

pub fn desktop(width: Int, height: Int) -> Device { Device { width, height, pointer: :mouse } }

pub fn touch_screen(width: Int, height: Int) -> Device {
  Device { width, height, pointer: :finger }
}

pub const phone = touch_screen(390, 844)
const usual_device = desktop(1280, 800)

// Every frame has to be painted, so the tests use few of them.
pub fn open_game(device: Device = usual_device) -> BrowserTab {
  tab = open_blank_tab()
  tab.set_frame_rate(4)
  tab.resize(device.width, device.height)
  if device.pointer != :mouse { tab.add_touch_screen() }
  tab.visit("/")
  tab
}

// Any routes are there already, and not as steps for Undo. With none, no notebook is saved.
pub fn open_own_park(routes: [Text] = [], device: Device = usual_device) -> BrowserTab {
  tab = open_game(device: device)
  if not routes.is_empty() { store_park(tab, :your_own, setup_with(:your_own, routes)) }
  tab.click("Your Park")
  tab
}

// After this, Your Park changes only if something is pressed, and a press on the ground changes it.
pub fn pause_with_granite_in_hand(tab: BrowserTab) {
  for button in ["Granite", "Pause"] { tab.click(button) }
}

pub fn store_park(tab: BrowserTab, park: Park, setup: Setup) {
  var saved = Notebook {}
  saved.record(park, setup)
  tab.store(:local, "notebook", json.encode(saved))
}

pub fn saved_notebook(tab: BrowserTab) -> Notebook? {
  rescue.read(tab.stored(:local, "notebook") else "")
}

pub fn saved_routes(tab: BrowserTab, park: Str) -> List<Text>? {
  saved_notebook(tab)?.routes.get(park)
}

// The middle of a square in the picture, which is 900 across. A negative row is in the sky.
fn place_of(column: Int, row: Int) -> (F64, F64) { (F64(30 + 60 * column), F64(206 + 60 * row)) }

pub fn color_of(tab: BrowserTab, column: Int, row: Int) -> TestColor {
  (x, y) = place_of(column, row)
  color_at(tab, x, y)
}

// The color at a point of the picture.
pub fn color_at(tab: BrowserTab, x: F64, y: F64) -> TestColor {
  wait(250ms)
  scale = tab.bounding_box(cutaway).width / 900.0
  tab.color_at(cutaway, x * scale, y * scale)
}

// A square that's still to dig has a dashed ring, whose first dash is to the right of the embers.
pub fn is_chalked(tab: BrowserTab, column: Int, row: Int) -> Bool {
  color = color_at(tab, F64(52 + 60 * column), F64(209 + 60 * row))
  color.r > 230 and color.b > 190
}

// A point of the window.
pub type Spot = (F64, F64)

pub fn spot_of(tab: BrowserTab, square: (Int, Int)) -> Spot {
  (canvas, (x, y)) = (tab.bounding_box(cutaway), place_of(square.0, square.1))
  scale = canvas.width / 900.0
  (canvas.x + x * scale, canvas.y + y * scale)
}

pub fn middle_of(tab: BrowserTab, target: Str) -> Spot {
  box = tab.bounding_box(target)
  (box.x + box.width / 2.0, box.y + box.height / 2.0)
}

// A finger's position here is the number that the browser knows it by.
pub type Pointer = mouse | finger | second_finger

const whole_page = css("body")

// A step is aimed at a spot within some element, which the browser first scrolls into view. So a
// step that's aimed within the whole page scrolls nothing.
pub fn Pointer.move(self, tab: BrowserTab, spot: Spot, within: Str = whole_page) {
  (x, y) = offset_in(tab, within, spot)
  if self == :mouse { return tab.point_at(within, x, y) }
  tab.finger_move(within, x, y, finger: Int(self))
}

pub fn Pointer.press(self, tab: BrowserTab, spot: Spot, within: Str = whole_page) {
  if self == :mouse {
    @move(tab, spot, within: within)
    tab.pointer_down()
  } else {
    (x, y) = offset_in(tab, within, spot)
    tab.finger_down(within, x, y, finger: Int(self))
  }
}

pub fn Pointer.let_go(self, tab: BrowserTab) {
  if self == :mouse { tab.pointer_up() } else { tab.finger_up(finger: Int(self)) }
}

fn offset_in(tab: BrowserTab, target: Str, spot: Spot) -> (F64, F64) {
  box = tab.bounding_box(target)
  (spot.0 - box.x, spot.1 - box.y)
}

// The first click closes `popup`, and the second lands on whatever is there 120 ms later.
pub fn Pointer.double_click(self, tab: BrowserTab, popup: Str, spot: Spot) {
  @press(tab, spot, within: popup)
  @let_go(tab)
  wait(120ms)

  // A finger doesn't come down in quite the same place.
  @press(tab, if self == :mouse { spot } else { (spot.0 + 12.0, spot.1 - 12.0) })
  @let_go(tab)
}

// Slides a finger straight up or down to that height in the window, and lifts it.
pub fn swipe(tab: BrowserTab, from: Spot, to_y: F64) {
  Pointer.finger.press(tab, from)
  Pointer.finger.move(tab, (from.0, to_y))
  Pointer.finger.let_go(tab)
}

pub fn point_at(tab: BrowserTab, square: (Int, Int)) {
  Pointer.mouse.move(tab, spot_of(tab, square), within: cutaway)
}

// Presses on the first square and moves through the rest, without letting go.
pub fn hold(tab: BrowserTab, path: [(Int, Int)], pointer: Pointer = :mouse) {
  pointer.press(tab, spot_of(tab, path[0]), within: cutaway)
  for square in path[1..] { pointer.move(tab, spot_of(tab, square), within: cutaway) }
}

pub fn dig(tab: BrowserTab, path: [(Int, Int)], pointer: Pointer = :mouse) {
  hold(tab, path, pointer: pointer)
  pointer.let_go(tab)
}

// Drags through the squares, aiming at where they were at the press. It returns false if the
// cutaway moved before it was let go.
pub fn stays_still_under(tab: BrowserTab, path: [(Int, Int)], pointer: Pointer) -> Bool {
  at_press = tab.bounding_box(cutaway)
  var is_still = true
  for i, spot in path.map(square => spot_of(tab, square)) {
    if i == 0 { pointer.press(tab, spot) } else { pointer.move(tab, spot) }
    if tab.bounding_box(cutaway) != at_press { is_still = false }
  }

  pointer.let_go(tab)
  is_still
}

// `rock` is the name on its button, which stays pressed.
pub fn put_rock(tab: BrowserTab, rock: Str, square: (Int, Int)) {
  tab.click(rock)
  dig(tab, [square])
}

pub fn has_granite(tab: BrowserTab, square: (Int, Int)) -> Bool {
  point_at(tab, square)
  tab.texts(css("#whereabouts"))
    == ["Standing at column {square.0 + 1}, depth {square.1 + 1}: granite"]
}

pub fn press_keys(tab: BrowserTab, keys: Str) {
  for key in keys.words() { tab.press(key) }
}

pub fn go_to_minute(tab: BrowserTab, minute: Int) { tab.type("Time of day", "{minute}") }

pub fn clock(tab: BrowserTab) -> Text { tab.texts(css(".clock"))[0] }

pub fn headline(tab: BrowserTab) -> Text { tab.texts(css(".report h2"))[0] }

pub fn pip_figures(tab: BrowserTab) -> List<Text> { tab.texts(css(".geyser.for-small dd")) }

// The barrels that have entered, and those that are stored, have erupted and have overflowed.
pub fn ledger(tab: BrowserTab) -> List<Text> { tab.texts(css(".ledger dd")) }

// The titles of the parks that have a star of either kind.
pub fn starred_parks(tab: BrowserTab) -> List<Text> { tab.texts(css("[role=tab]:has(.won)")) }

// What a screen reader calls each kind of star that's shown just once.
pub fn star_labels(tab: BrowserTab) -> List<Text> {
  ["solved", "solved with help"].filter(it => tab.count(role(:img, it)) == 1).map(it => Text(it))
}

pub const thinking = "The ranger is thinking…"

pub fn answer(tab: BrowserTab) -> Text { tab.texts(css(".answer")).join("") }

pub fn wait_for_answer(tab: BrowserTab) -> Text {
  expect becomes_true(10s, () => answer(tab) != thinking)
  answer(tab)
}

pub fn consult(tab: BrowserTab) -> Text {
  tab.click("Ask the ranger")
  wait_for_answer(tab)
}

// The path of a route such as "LLUU", in a park whose spring is at (7, 6).
pub fn from_spring(route: Str) -> List<(Int, Int)> {
  var path: List<(Int, Int)> = [(7, 6)]
  for done, step in route.bytes {
    (column, row) = path[done]
    path.push(match step {
      'L' => (column - 1, row)
      'R' => (column + 1, row)
      'U' => (column, row - 1)
      else => panic("a step is L, R or U")
    })
  }

  path
}

// Two channels for Pip in the first park. One keeps the promise, and the other is too hot.
pub const winning_path = [(7, 6), (5, 6), (5, 3), (3, 3), (3, 0)]
pub const hasty_path = [(7, 6), (3, 6), (3, 0)]

// A cold channel for Pip in the first park, and what the ranger says of it.
pub const cold_path = [(7, 6), (7, 0), (3, 0)]

pub const opening_detour =
  "Try a detour in Pip’s channel. Pip’s would hold 100 barrels and pass 7 embers."

// Two channels in Your Park, and what the ranger says of them.
pub const straight_routes: List<Text> = ["LLLUUUUUU", "RRRUUUUUU"]

pub const own_detour =
  "Try a detour in Pip’s channel. Pip’s would hold 110 barrels and pass 8 embers."
