// How the page is laid out on a phone or a tablet, and how it's scrolled there.
import json
import random
import test_tabs { BoundingBox, BrowserTab, css }
import ./helpers {
  Spot, answer, cold_path, color_of, consult, cutaway, desktop, dig, hasty_path, headline, hold,
  open_game, open_own_park, pause_with_granite_in_hand, phone, saved_routes, spot_of,
  stays_still_under, swipe, thinking, touch_screen, wait_for_answer, winning_path,
}
import ./rules/helpers as rules { solution }
import ./rules/notebook { Notebook }
import ./rules/parks { Park }

with test_tabs

test "the page fits a phone, and can be won there" {
  tab = open_game()
  tab.resize(340, 700, pixel_ratio: 2.0)
  dig(tab, winning_path)
  tab.click("Skip to closing time")
  expect headline(tab) == "Promise kept!" and color_of(tab, 2, 3).r > 240
  expect not tab.overflows_horizontally(css("html"))
}

fn shows_cutaway_and_verdict(tab: BrowserTab) -> Bool {
  (ground, verdict) = (tab.bounding_box(cutaway), tab.bounding_box(css(".report [role=status]")))
  0.0 <= ground.y and ground.y + ground.height <= verdict.y and verdict.y + verdict.height <= 844.0
}

test "a phone shows the verdict with the whole cutaway, which stays where it was" {
  set_time_limit(120s)
  tab = open_game(device: each(phone, desktop(390, 844)))
  before = tab.bounding_box(cutaway)
  hold(tab, hasty_path)
  expect headline(tab) == "Warming up" and tab.bounding_box(cutaway) == before
  tab.pointer_up()
  tab.click("Skip to closing time")
  expect headline(tab) == "Promise broken"
  expect tab.is_visible(
    "At 12:07, Pip took Old Thunder’s turn. Slow Pip down, or hurry Old Thunder up."
  )
  expect shows_cutaway_and_verdict(tab) and tab.bounding_box(cutaway) == before
}

test "every park has its cutaway and its verdict on a phone's first screen" {
  set_time_limit(120s)
  tab = open_game(device: phone)
  for park in Park.all {
    tab.click(park.title)
    expect tab.bounding_box(css(".masthead")).y >= 0.0 and shows_cutaway_and_verdict(tab)
  }
}

test "the star that comes with a kept promise doesn't move a phone's cutaway" {
  tab = open_game(device: phone)
  before = tab.bounding_box(cutaway)
  tab.store(:local, "notebook", json.encode(Notebook {
    won: Park.all.map(park => Text(park.name)),
  }))

  expect tab.count(css(".won")) == 8 and tab.bounding_box(cutaway) == before
}

test "a phone's verdict stays where it is as Play turns to Pause and Replay" {
  tab = open_game(device: phone)
  tab.click("Pause")
  top = tab.bounding_box(css(".report")).y
  for button in ["Play", "Skip to closing time"] {
    tab.click(button)
    expect tab.bounding_box(css(".report")).y == top
  }
}

// Nothing has been scrolled, and the ranger's help is under the verdict and still on the screen.
fn shows_help_too(tab: BrowserTab) -> Bool {
  help = tab.bounding_box(css(".hint"))
  tab.bounding_box(css(".masthead")).y >= 0.0
    and shows_cutaway_and_verdict(tab)
    and help.y + help.height <= 844.0
    and not tab.overflows_horizontally(css("html"))
}

test "a phone shows each step of the ranger's help with the whole cutaway, which stays still" {
  set_time_limit(120s)
  tab = open_game(device: each(phone, desktop(390, 844)))
  before = tab.bounding_box(cutaway)
  dig(tab, cold_path)
  tab.click("Ask the ranger")
  expect answer(tab) == thinking and shows_help_too(tab) and tab.bounding_box(cutaway) == before
  expect wait_for_answer(tab).starts_with("Try a detour")
  for button in ["Skip to closing time", "Show me", "Start over", "Dig it for me", "Undo"] {
    tab.click(button)
    expect shows_help_too(tab) and tab.bounding_box(cutaway) == before
  }
}

test "each of the ranger's parks has room on a phone for a plan of two channels" {
  set_time_limit(180s)
  tab = open_game(device: phone)
  dig(tab, [(11, 0), (7, 6)])
  for park in Park.all[..7] {
    tab.click(park.title)
    expect shows_help_too(tab)
    expect consult(tab).starts_with("Try a new plan.") and shows_help_too(tab)
  }
}

test "the park with the tallest sign has room on a phone for a plan beside Next park" {
  set_time_limit(120s)
  tab = open_game(device: phone)
  tab.click("Long Way Round")
  _ = consult(tab)
  tab.click("Show me")
  tab.store(:local, "notebook", `{"routes": {"long_way": ["UUURRUUURRRRR", "RUURRRRRRRRRRUURUU"]}}`)
  tab.click("Skip to closing time")
  expect tab.is_visible("Next park") and tab.is_visible("Dig it for me") and shows_help_too(tab)
}

// A phone or a tablet, and the size of its screen.
data Screen { tab: BrowserTab, width: F64, height: F64 }

fn Screen.new(size: (Int, Int)) -> Screen {
  Screen {
    tab: open_game(device: touch_screen(size.0, size.1)),
    width: F64(size.0),
    height: F64(size.1),
  }
}

fn Screen.shows(self, box: BoundingBox) -> Bool {
  0.0 <= box.y and box.y + box.height <= @height + 1.0
}

fn Screen.shows_spring_and_vents(self) -> Bool {
  side = @tab.bounding_box(cutaway).width / 15.0
  top = spot_of(@tab, (3, 0)).1 - side / 2.0
  @shows(BoundingBox { x: 0.0, y: top, width: side, height: 7.0 * side })
}

fn Screen.swipe_catchers(self) -> List<BoundingBox> { @tab.bounding_boxes(css("#cutaway, input")) }

// The middles of the places that are 44 pixels each way and clear of those, from the top down.
fn Screen.places_clear_of(self, taken: [BoundingBox]) -> List<Spot> {
  var places = List<Spot>()
  for top in 0..=@height.to_int_clamped(0, 2000) - 44 {
    for x in [0.0, @width - 44.0] {
      place = BoundingBox { x, y: F64(top), width: 44.0, height: 44.0 }
      if not taken.any(box => box.overlaps(place)) { places.push((x + 22.0, place.y + 22.0)) }
    }
  }

  places
}

// Swipes to scroll by up to that many pixels, and returns false if the page didn't move.
fn Screen.scroll(self, down: F64) -> Bool {
  (places, before) = (@places_clear_of(@swipe_catchers()), @tab.bounding_box(cutaway))
  from = (if down > 0.0 { places.last() } else { places.first() }) else return false
  swipe(@tab, from, (from.1 - down).clamp(1.0, @height - 1.0))
  @tab.bounding_box(cutaway) != before
}

fn Screen.scroll_to(self, target: Str, down: F64) {
  while not @shows(@tab.bounding_box(target)) { expect @scroll(down) }
}

test "a phone that's held sideways can be swiped from end to end, and won" {
  set_time_limit(180s)
  screen = Screen(each((844, 390), (667, 375)))
  tab = screen.tab
  screen.scroll_to(css(".ledger"), 250.0)
  screen.scroll_to(css(".masthead"), -250.0)
  expect saved_routes(tab, "opening_day") is none

  while not screen.shows_spring_and_vents() { expect screen.scroll(100.0) }
  expect stays_still_under(tab, winning_path, :finger)
  expect saved_routes(tab, "opening_day") == ["LLUUULLUUU", "RRURUUUURU"]
  screen.scroll_to("Skip to closing time", 100.0)
  tab.tap("Skip to closing time")
  screen.scroll_to(css(".report h2"), 100.0)
  expect headline(tab) == "Promise kept!"
}

test "on any touch screen the ground fits, and there's room to swipe however far it's scrolled" {
  set_time_limit(180s)
  tab = open_game(device: phone)
  tab.click(each("Opening Day", "Your Park"))
  var generator = random.new(1)
  for _ in 0..20 {
    short = 280 + generator.below(200) * (1 + generator.below(4))
    long = short + short * generator.below(160) / 100
    for (width, height) in [(short, long), (long, short)] {
      tab.resize(width, height)
      screen = Screen { tab, width: F64(width), height: F64(height) }
      expect 7.0 * tab.bounding_box(cutaway).width / 15.0 <= screen.height
      catchers = screen.swipe_catchers()
      top = tab.bounding_box(css("body")).y
      for scrolled in 0..1000 by 10 {
        moved = catchers.map(box => BoundingBox { ..box, y: box.y - top - F64(scrolled) })
        expect not screen.places_clear_of(moved).is_empty()
      }
    }
  }
}

test "no swipe that scrolls changes the park, whichever control it starts on" {
  set_time_limit(180s)
  tab = open_own_park(routes: solution(:your_own), device: touch_screen(390, 1000))
  pause_with_granite_in_hand(tab)
  saved = tab.stored(:local, "notebook")
  for control in tab.bounding_boxes(css("main :is(button, input, [role=tab])")) {
    (x, y) = (control.x + control.width * 0.2, control.y + control.height / 2.0)
    swipe(tab, (x, y), y - 60.0)
    expect tab.bounding_box(css("body")).y < 0.0 and tab.stored(:local, "notebook") == saved
    tab.scroll_by(css(".report"), 0.0, -1000.0)
  }

  expect tab.stored(:local, "park") == `"your_own"`
}
