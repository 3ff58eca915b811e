import random
import test_tabs { BrowserTab, css, wait }
import ../helpers {
  Pointer, Spot, cutaway, desktop, dig, hold, open_game, open_own_park, pip_figures, press_keys,
  saved_routes, spot_of, stays_still_under, store_park, touch_screen,
}
import ../rules/geyser { Geyser }
import ../rules/ground { all_squares }
import ../rules/helpers as rules { setup_with, solution }
import ../rules/parks { Park }
import ../rules/plan { Plan }

with test_tabs

fn scroll_to_bottom(tab: BrowserTab) {
  tab.scroll_by(css(".ledger"), 0.0, 2000.0)
  wait(250ms)
}

test "a detour is dug where it's aimed when the page is scrolled to the bottom" {
  set_time_limit(120s)
  device = each(desktop(1280, 720), touch_screen(820, 1180))
  tab = open_game(device: device)
  scroll_to_bottom(tab)
  expect tab.bounding_box(css(".masthead")).y < 0.0
  expect stays_still_under(tab, [(10, 4), (11, 4), (11, 3), (11, 2), (10, 2)], device.pointer)
  expect saved_routes(tab, "opening_day") == ["", "RRURURUULURU"]
}

test "a detour in Your Park's only channel is dug where it's aimed when scrolled to the bottom" {
  set_time_limit(120s)
  tab = open_own_park(device: desktop(1280, 720))
  dig(tab, [(7, 6), (4, 6), (4, 0)])
  scroll_to_bottom(tab)
  expect stays_still_under(tab, [(4, 4), (3, 4), (3, 2), (4, 2)], :mouse)
  expect saved_routes(tab, "your_own") == ["LLLUULUURUU", ""]
}

// It sets off from the spring or from a channel, and wanders to a vent and away again. It keeps to
// the squares that are in sight.
fn any_stroke(tab: BrowserTab, plan: Plan, edit generator: random.Rng) -> List<(Int, Int)> {
  starts = [plan.ground.spring][..] + plan.routes[0] + plan.routes[1]
  vents = Geyser.all.map(geyser => plan.ground.vents.at(geyser))
  var path = List<(Int, Int)>()
  for squares in [starts, all_squares, vents, all_squares] {
    choices = squares
      .map(square => (Int(square.column), Int(square.row)))
      .filter(square => spot_of(tab, square).1 > 0.0)
    if not choices.is_empty() { path.push(choices[generator.below(choices.size)]) }
  }

  path
}

test "no stroke moves the ground, in any window and whatever is dug" {
  set_time_limit(180s)
  device = each(desktop(1366, 650), touch_screen(820, 1180), touch_screen(1024, 700))

  tab = open_game(device: device)
  var generator = random.new(device.width)
  for park in [Park.opening_day, Park.your_own] {
    tab.click(park.title)
    for channels in 0..=2 {
      setup = setup_with(park, solution(park)[..channels])
      store_park(tab, park, setup)
      scroll_to_bottom(tab)
      expect stays_still_under(tab, any_stroke(tab, setup.plan, edit generator), device.pointer)
    }
  }
}

// Your Park has one channel. The page gets shorter if that's cut off, since its figures then go.
const channel = [(7, 6), (4, 6), (4, 0)]

fn open_with_one_channel() -> BrowserTab {
  tab = open_own_park(device: desktop(1280, 720))
  dig(tab, channel)
  tab
}

// Scrolls to the bottom, and expects `cut_off` to cut the channel off without moving the ground.
fn expect_still_ground(tab: BrowserTab, cut_off: fn(Spot)) {
  scroll_to_bottom(tab)
  before = tab.bounding_box(cutaway)
  cut_off(spot_of(tab, (4, 3)))
  wait(250ms)
  expect pip_figures(tab).is_empty() and tab.bounding_box(cutaway) == before
}

test "the ground stays still under a press that puts a rock on the channel" {
  set_time_limit(120s)
  tab = open_with_one_channel()
  tab.click("Granite")
  expect_still_ground(tab, on_channel => Pointer.mouse.press(tab, on_channel))
}

test "the ground stays still while the keyboard's spade fills the channel in" {
  set_time_limit(120s)
  tab = open_with_one_channel()
  expect_still_ground(tab, on_channel => {
    Pointer.mouse.move(tab, on_channel)
    press_keys(tab, "space down")
  })
}

test "the ground stays still under a press while Undo drops its stroke and then the channel" {
  set_time_limit(120s)
  tab = open_with_one_channel()
  expect_still_ground(tab, on_channel => {
    Pointer.mouse.press(tab, on_channel)
    press_keys(tab, "ctrl+z ctrl+z")
  })
}

test "the ground stays still after a scroll to a bottom that the stroke itself has lowered" {
  set_time_limit(120s)
  tab = open_with_one_channel()
  tab.click("Start over")
  hold(tab, channel)
  expect_still_ground(tab, on_channel => Pointer.mouse.move(tab, on_channel))
}
