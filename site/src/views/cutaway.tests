import test_tabs { BrowserTab, css, wait }
import ../helpers { Device, cutaway, dig, open_window, saved_routes, spot_of }

with test_tabs

fn scroll_to_bottom(tab: BrowserTab) {
  tab.scroll_by(css(".ledger"), 0.0, 2000.0)
  wait(250ms)
}

// Drags through the squares, aiming at where they were at the press. It returns false if the
// cutaway moved before it was let go.
fn stays_still_under(tab: BrowserTab, path: [(Int, Int)], device: Device) -> Bool {
  at_press = tab.bounding_box(cutaway)
  var is_still = true
  for i, spot in path.map(square => spot_of(tab, square)) {
    if i == 0 { device.press(tab, spot) } else { device.move(tab, spot) }
    if tab.bounding_box(cutaway) != at_press { is_still = false }
  }

  device.let_go(tab)
  is_still
}

test "a detour is dug where it's aimed when the page is scrolled to the bottom" {
  set_time_limit(120s)
  (width, height, device) = each((1280, 720, Device.mouse), (820, 1180, Device.touch_screen))
  tab = open_window(width, height, device)
  scroll_to_bottom(tab)
  expect tab.bounding_box(css(".masthead")).y < 0.0
  expect stays_still_under(tab, [(10, 4), (11, 4), (11, 3), (11, 2), (10, 2)], device)
  expect saved_routes(tab, "opening_day") == ["", "RRURURUULURU"]
}

test "so is a detour in Your Park's only channel" {
  set_time_limit(120s)
  tab = open_window(1280, 720, :mouse)
  tab.click("Your Park")
  dig(tab, [(7, 6), (4, 6), (4, 0)])
  scroll_to_bottom(tab)
  expect stays_still_under(tab, [(4, 4), (3, 4), (3, 2), (4, 2)], :mouse)
  expect saved_routes(tab, "your_own") == ["LLLUULUURUU", ""]
}
