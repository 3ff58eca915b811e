import random
import test_tabs { BoundingBox, BrowserTab, css, wait }
import ../helpers {
  Pointer, Spot, cutaway, desktop, dig, headline, hold, open_game, open_own_park,
  pause_with_granite_in_hand, phone, pip_figures, saved_routes, spot_of, store_park, swipe,
  touch_screen, winning_path,
}
import ../rules/geyser { Geyser }
import ../rules/ground { all_squares }
import ../rules/helpers as rules { setup_with, solution }
import ../rules/parks { Park }

with test_tabs

fn scroll_to_bottom(tab: BrowserTab) {
  tab.scroll_by(css(".ledger"), 0.0, 2000.0)
  wait(250ms)
}

// Drags through the squares, aiming at where they were at the press. It returns false if the
// cutaway moved before it was let go.
fn stays_still_under(tab: BrowserTab, path: [(Int, Int)], pointer: Pointer) -> Bool {
  at_press = tab.bounding_box(cutaway)
  var is_still = true
  for i, spot in path.map(square => spot_of(tab, square)) {
    if i == 0 { pointer.press(tab, spot) } else { pointer.move(tab, spot) }
    if tab.bounding_box(cutaway) != at_press { is_still = false }
  }

  pointer.let_go(tab)
  is_still
}

test "a detour is dug where it's aimed when the page is scrolled to the bottom" {
  set_time_limit(120s)
  device = each(desktop(1280, 720), touch_screen(820, 1180))
  tab = open_game(device: device)
  scroll_to_bottom(tab)
  expect tab.bounding_box(css(".masthead")).y < 0.0
  expect stays_still_under(tab, [(10, 4), (11, 4), (11, 3), (11, 2), (10, 2)], device.pointer)
  expect saved_routes(tab, "opening_day") == ["", "RRURURUULURU"]
}

test "so is a detour in Your Park's only channel" {
  set_time_limit(120s)
  tab = open_own_park(device: desktop(1280, 720))
  dig(tab, [(7, 6), (4, 6), (4, 0)])
  scroll_to_bottom(tab)
  expect stays_still_under(tab, [(4, 4), (3, 4), (3, 2), (4, 2)], :mouse)
  expect saved_routes(tab, "your_own") == ["LLLUULUURUU", ""]
}

// It sets off from the spring or from a channel, and wanders to a vent and away again. It keeps to
// the squares that are in sight.
fn any_stroke(tab: BrowserTab, plan: Plan, edit generator: random.Rng) -> List<(Int, Int)> {
  starts = [plan.ground.spring][..] + plan.routes[0] + plan.routes[1]
  vents = Geyser.all.map(geyser => plan.ground.vents.at(geyser))
  var path = List<(Int, Int)>()
  for squares in [starts, all_squares, vents, all_squares] {
    choices = squares
      .map(square => (Int(square.column), Int(square.row)))
      .filter(square => spot_of(tab, square).1 > 0.0)
    if not choices.is_empty() { path.push(choices[generator.below(choices.size)]) }
  }

  path
}

test "no stroke moves the ground, in any window and whatever is dug" {
  set_time_limit(180s)
  device = each(desktop(1366, 650), touch_screen(820, 1180), touch_screen(1024, 700))

  tab = open_game(device: device)
  var generator = random.new(device.width)
  for park in [Park.opening_day, Park.your_own] {
    tab.click(park.title)
    for channels in 0..=2 {
      setup = setup_with(park, solution(park)[..channels])
      store_park(tab, park, setup)
      scroll_to_bottom(tab)
      expect stays_still_under(tab, any_stroke(tab, setup.plan, edit generator), device.pointer)
    }
  }
}

test "the ground stays still until a press is let go, whatever else makes the page shorter" {
  set_time_limit(120s)
  tab = open_own_park(device: desktop(1280, 720))
  dig(tab, [(7, 6), (4, 6), (4, 0)])
  cause = each("a rock", "the keyboard", "Undo", "a scroll to a new bottom")
  if cause == "a rock" { tab.click("Granite") }
  if cause == "a scroll to a new bottom" {
    tab.click("Start over")
    hold(tab, [(7, 6), (4, 6), (4, 0)])
  }

  scroll_to_bottom(tab)
  (before, on_channel) = (tab.bounding_box(cutaway), spot_of(tab, (4, 3)))
  match cause {
    "a rock" => Pointer.mouse.press(tab, on_channel)
    "the keyboard" => {
      Pointer.mouse.move(tab, on_channel)
      for key in ["space", "down"] { tab.press(key) }
    }
    "Undo" => {
      Pointer.mouse.press(tab, on_channel)
      for _ in 0..2 { tab.press("ctrl+z") }
    }
    else => Pointer.mouse.move(tab, on_channel)
  }

  wait(250ms)
  expect pip_figures(tab).is_empty() and tab.bounding_box(cutaway) == before
}

// A phone or a tablet, and the size of its screen.
data Screen { tab: BrowserTab, width: F64, height: F64 }

fn Screen.new(size: (Int, Int)) -> Screen {
  Screen {
    tab: open_game(device: touch_screen(size.0, size.1)),
    width: F64(size.0),
    height: F64(size.1),
  }
}

fn Screen.shows(self, box: BoundingBox) -> Bool {
  0.0 <= box.y and box.y + box.height <= @height + 1.0
}

fn Screen.shows_spring_and_vents(self) -> Bool {
  side = @tab.bounding_box(cutaway).width / 15.0
  top = spot_of(@tab, (3, 0)).1 - side / 2.0
  @shows(BoundingBox { x: 0.0, y: top, width: side, height: 7.0 * side })
}

fn Screen.swipe_catchers(self) -> List<BoundingBox> { @tab.bounding_boxes(css("#cutaway, input")) }

// The middles of the places that are 44 pixels each way and clear of those, from the top down.
fn Screen.places_clear_of(self, taken: [BoundingBox]) -> List<Spot> {
  var places = List<Spot>()
  for top in 0..=@height.to_int_clamped(0, 2000) - 44 {
    for x in [0.0, @width - 44.0] {
      place = BoundingBox { x, y: F64(top), width: 44.0, height: 44.0 }
      if not taken.any(box => box.overlaps(place)) { places.push((x + 22.0, place.y + 22.0)) }
    }
  }

  places
}

// Swipes to scroll by up to that many pixels, and returns false if the page didn't move.
fn Screen.scroll(self, down: F64) -> Bool {
  (places, before) = (@places_clear_of(@swipe_catchers()), @tab.bounding_box(cutaway))
  from = (if down > 0.0 { places.last() } else { places.first() }) else return false
  swipe(@tab, from, (from.1 - down).clamp(1.0, @height - 1.0))
  @tab.bounding_box(cutaway) != before
}

fn Screen.scroll_to(self, target: Str, down: F64) {
  while not @shows(@tab.bounding_box(target)) { expect @scroll(down) }
}

test "a phone that's held sideways can be swiped from end to end, and won" {
  set_time_limit(180s)
  screen = Screen(each((844, 390), (667, 375)))
  tab = screen.tab
  screen.scroll_to(css(".ledger"), 250.0)
  screen.scroll_to(css(".masthead"), -250.0)
  expect saved_routes(tab, "opening_day") is none

  while not screen.shows_spring_and_vents() { expect screen.scroll(100.0) }
  expect stays_still_under(tab, winning_path, :finger)
  expect saved_routes(tab, "opening_day") == ["LLUUULLUUU", "RRURUUUURU"]
  screen.scroll_to("Skip to closing time", 100.0)
  tab.tap("Skip to closing time")
  screen.scroll_to(css(".report h2"), 100.0)
  expect headline(tab) == "Promise kept!"
}

test "on any touch screen the ground fits, and there's room to swipe however far it's scrolled" {
  set_time_limit(180s)
  tab = open_game(device: phone)
  tab.click(each("Opening Day", "Your Park"))
  var generator = random.new(1)
  for _ in 0..20 {
    short = 280 + generator.below(200) * (1 + generator.below(4))
    long = short + short * generator.below(160) / 100
    for (width, height) in [(short, long), (long, short)] {
      tab.resize(width, height)
      screen = Screen { tab, width: F64(width), height: F64(height) }
      expect 7.0 * tab.bounding_box(cutaway).width / 15.0 <= screen.height
      catchers = screen.swipe_catchers()
      top = tab.bounding_box(css("body")).y
      for scrolled in 0..1000 by 10 {
        moved = catchers.map(box => BoundingBox { ..box, y: box.y - top - F64(scrolled) })
        expect not screen.places_clear_of(moved).is_empty()
      }
    }
  }
}

test "turning the wheel during a press digs nothing until the pointer moves" {
  set_time_limit(120s)
  tab = open_game(device: desktop(1280, 650))
  store_park(tab, :opening_day, setup_with(:opening_day, ["UUUUUULLLL"]))
  before = tab.bounding_box(cutaway)

  // The wheel is turned at the canvas's middle, which is on the channel. No hand is quite still.
  (x, y) = (before.x + before.width / 2.0, before.y + before.height / 2.0)
  Pointer.mouse.press(tab, (x - 1.0, y))
  Pointer.mouse.move(tab, (x, y))
  tab.scroll_by(cutaway, 0.0, 100.0)
  wait(250ms)
  expect tab.bounding_box(cutaway).y == before.y - 100.0 and not pip_figures(tab).is_empty()
  Pointer.mouse.move(tab, (x + 1.0, y))
  tab.pointer_up()
  expect saved_routes(tab, "opening_day") == ["UU", ""]
}

test "no swipe that scrolls changes the park, whichever control it starts on" {
  set_time_limit(180s)
  tab = open_own_park(routes: solution(:your_own), device: touch_screen(390, 1000))
  pause_with_granite_in_hand(tab)
  saved = tab.stored(:local, "notebook")
  for control in tab.bounding_boxes(css("main :is(button, input, [role=tab])")) {
    (x, y) = (control.x + control.width * 0.2, control.y + control.height / 2.0)
    swipe(tab, (x, y), y - 60.0)
    expect tab.bounding_box(css("body")).y < 0.0 and tab.stored(:local, "notebook") == saved
    tab.scroll_by(css(".report"), 0.0, -1000.0)
  }

  expect tab.stored(:local, "park") == `"your_own"`
}
