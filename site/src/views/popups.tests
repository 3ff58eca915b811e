import test_tabs { BoundingBox, BrowserTab, css, wait }
import ../helpers {
  Pointer, cutaway, desktop, dig, has_granite, middle_of, open_own_park, pause_with_granite_in_hand,
  phone, saved_notebook, saved_routes, touch_screen,
}
import ../rules/helpers as rules { solution }
import ../rules/parks { Park }

with test_tabs

test "a double click that closes a dialog puts no rock behind it" {
  set_time_limit(120s)
  tab = open_own_park(device: desktop(1920, 1080))
  dig(tab, [(7, 6), (11, 6), (11, 2), (10, 2), (10, 0)])
  tab.click("Granite")
  expect saved_routes(tab, "your_own") == ["RRRRUUUULUU", ""]
  saved = tab.stored(:local, "notebook")
  for (opener, closer) in [("Reset the park", "Cancel"), ("How to play", "Back to the park")] {
    tab.click(opener)
    Pointer.mouse.double_click(tab, css("dialog"), middle_of(tab, closer))
    expect tab.count(css("dialog")) == 0 and tab.stored(:local, "notebook") == saved
  }

  tab.click("Reset the park")
  Pointer.mouse.double_click(tab, css("dialog"), middle_of(tab, "Reset"))
  expect saved_notebook(tab)?.setup(:your_own) == Park.your_own.fresh_setup()
  tab.click("Undo")
  expect tab.stored(:local, "notebook") == saved

  wait(1s)
  dig(tab, [(7, 3)])
  expect has_granite(tab, (7, 3))
}

// What's saved, and all that a press on the page could change.
fn state_of(tab: BrowserTab) -> (Text?, List<Text>) {
  (
    tab.stored(:local, "notebook"),
    tab.texts(css("dialog, .toast, .sign, .controls, [aria-pressed=true]")),
  )
}

test "a double click outside a dialog only closes it, whatever is behind" {
  set_time_limit(180s)
  device = each(desktop(1500, 900), touch_screen(1500, 900))
  tab = open_own_park(routes: solution(:your_own), device: device)
  pause_with_granite_in_hand(tab)
  before = state_of(tab)
  behind = tab.bounding_boxes(css("canvas, input, button:enabled"))
  var tried = 0
  for box in behind {
    tab.click("How to play")
    spot = (box.x + box.width * 0.15, box.y + box.height / 2.0)
    if tab.bounding_box(css("dialog")).overlaps(BoundingBox { ..box, x: spot.0, width: 1.0 }) {
      tab.press("escape")
    } else {
      device.pointer.double_click(tab, css("dialog"), spot)
      tried += 1
    }

    wait(1s)
    expect state_of(tab) == before
  }

  expect tried >= 10
}

test "a double click on a button that closes a dialog or a toast does no more, in any window" {
  set_time_limit(180s)
  device = each(desktop(1280, 900), phone, touch_screen(820, 1180), touch_screen(667, 375))

  tab = open_own_park(routes: solution(:your_own), device: device)
  pause_with_granite_in_hand(tab)
  before = state_of(tab)
  for (opener, closer) in [("Reset the park", "Cancel"), ("How to play", "Back to the park")] {
    tab.click(opener)
    tab.focus(closer)
    device.pointer.double_click(tab, css("dialog"), middle_of(tab, closer))
    wait(1s)
    expect state_of(tab) == before
  }

  tab.click("Spade")
  dig(tab, [(7, 1)])
  tab.click("Granite")
  tab.focus(cutaway)
  device.pointer.double_click(tab, css(".toast"), middle_of(tab, css(".toast button")))
  wait(1s)
  expect state_of(tab) == before
}
