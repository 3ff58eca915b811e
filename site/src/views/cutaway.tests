import random
import test_tabs { BrowserTab, css, wait }
import ../helpers {
  Device, cutaway, dig, hold, open_window, pip_figures, saved_routes, spot_of, store_park,
}
import ../rules/geyser { Geyser }
import ../rules/ground { all_squares }
import ../rules/helpers as rules { setup_with, solution }
import ../rules/parks { Park }

with test_tabs

fn scroll_to_bottom(tab: BrowserTab) {
  tab.scroll_by(css(".ledger"), 0.0, 2000.0)
  wait(250ms)
}

// Drags through the squares, aiming at where they were at the press. It returns false if the
// cutaway moved before it was let go.
fn stays_still_under(tab: BrowserTab, path: [(Int, Int)], device: Device) -> Bool {
  at_press = tab.bounding_box(cutaway)
  var is_still = true
  for i, spot in path.map(square => spot_of(tab, square)) {
    if i == 0 { device.press(tab, spot) } else { device.move(tab, spot) }
    if tab.bounding_box(cutaway) != at_press { is_still = false }
  }

  device.let_go(tab)
  is_still
}

test "a detour is dug where it's aimed when the page is scrolled to the bottom" {
  set_time_limit(120s)
  (width, height, device) = each((1280, 720, Device.mouse), (820, 1180, Device.touch_screen))
  tab = open_window(width, height, device)
  scroll_to_bottom(tab)
  expect tab.bounding_box(css(".masthead")).y < 0.0
  expect stays_still_under(tab, [(10, 4), (11, 4), (11, 3), (11, 2), (10, 2)], device)
  expect saved_routes(tab, "opening_day") == ["", "RRURURUULURU"]
}

test "so is a detour in Your Park's only channel" {
  set_time_limit(120s)
  tab = open_window(1280, 720, :mouse)
  tab.click("Your Park")
  dig(tab, [(7, 6), (4, 6), (4, 0)])
  scroll_to_bottom(tab)
  expect stays_still_under(tab, [(4, 4), (3, 4), (3, 2), (4, 2)], :mouse)
  expect saved_routes(tab, "your_own") == ["LLLUULUURUU", ""]
}

// It sets off from the spring or from a channel, and wanders to a vent and away again. It keeps to
// the squares that are in sight.
fn any_stroke(tab: BrowserTab, plan: Plan, edit generator: random.Rng) -> List<(Int, Int)> {
  starts = [plan.ground.spring][..] + plan.routes[0] + plan.routes[1]
  vents = Geyser.all.map(geyser => plan.ground.vents.at(geyser))
  var path = List<(Int, Int)>()
  for squares in [starts, all_squares, vents, all_squares] {
    choices = squares
      .map(square => (Int(square.column), Int(square.row)))
      .filter(square => spot_of(tab, square).1 > 0.0)
    if not choices.is_empty() { path.push(choices[generator.below(choices.size)]) }
  }

  path
}

test "no stroke moves the ground, in any window and whatever is dug" {
  set_time_limit(180s)
  (width, height, device) = each(
    (1366, 650, Device.mouse),
    (820, 1180, Device.touch_screen),
    (1024, 700, Device.touch_screen),
  )

  tab = open_window(width, height, device)
  var generator = random.new(width)
  for park in [Park.opening_day, Park.your_own] {
    tab.click(park.title)
    for channels in 0..=2 {
      setup = setup_with(park, solution(park)[..channels])
      store_park(tab, park, setup)
      scroll_to_bottom(tab)
      expect stays_still_under(tab, any_stroke(tab, setup.plan, edit generator), device)
    }
  }
}

test "the ground stays still until a press is let go, whatever else makes the page shorter" {
  set_time_limit(120s)
  tab = open_window(1280, 720, :mouse)
  tab.click("Your Park")
  dig(tab, [(7, 6), (4, 6), (4, 0)])
  cause = each("a rock", "the keyboard", "Undo", "a scroll to a new bottom")
  if cause == "a rock" { tab.click("Granite") }
  if cause == "a scroll to a new bottom" {
    tab.click("Start over")
    hold(tab, [(7, 6), (4, 6), (4, 0)])
  }

  scroll_to_bottom(tab)
  (before, on_channel) = (tab.bounding_box(cutaway), spot_of(tab, (4, 3)))
  match cause {
    "a rock" => Device.mouse.press(tab, on_channel)
    "the keyboard" => {
      Device.mouse.move(tab, on_channel)
      for key in ["space", "down"] { tab.press(key) }
    }
    "Undo" => {
      Device.mouse.press(tab, on_channel)
      for _ in 0..2 { tab.press("ctrl+z") }
    }
    else => Device.mouse.move(tab, on_channel)
  }

  wait(250ms)
  expect pip_figures(tab).is_empty() and tab.bounding_box(cutaway) == before
}
