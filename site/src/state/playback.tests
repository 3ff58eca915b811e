import json
import test_tabs { css, wait }
import ../helpers {
  clock, color_at, color_of, dig, go_to_minute, headline, hold, ledger, open_game, winning_path,
}
import ../rules/helpers as rules { setup_with, solution }
import ../rules/notebook { Notebook }
import ../rules/parks { Park }

with test_tabs

test "the day runs at 24 minutes a second, and can be paused, hurried, skipped and replayed" {
  tab = open_game()
  go_to_minute(tab, 60)
  wait(1s)
  expect clock(tab) == "7:00"

  tab.click("Play")
  wait(1s)
  expect clock(tab) == "7:24"
  tab.click("Fast forward")
  wait(1s)
  tab.click("Pause")
  wait(1s)
  expect clock(tab) == "9:00"

  tab.click("Skip to closing time")
  expect clock(tab) == "18:00"
  tab.click("Replay")
  expect clock(tab) == "6:00"
  wait(9s)
  expect clock(tab) == "18:00" and tab.is_visible("Replay")
}

test "a change starts a new day once it's let go, and a press that changes nothing doesn't" {
  tab = open_game()
  go_to_minute(tab, 300)
  dig(tab, [(10, 3)])
  expect clock(tab) == "11:00"
  hold(tab, winning_path)
  wait(1s)
  expect clock(tab) == "6:00"
  tab.pointer_up()
  wait(1s)
  expect clock(tab) == "6:24"
}

test "the ledger and the meters show the minute on the clock" {
  tab = open_game()
  dig(tab, winning_path)
  go_to_minute(tab, 200)
  expect tab.texts(css(".ledger dt")) == ["entered", "stored", "erupted", "overflowed"]
  expect ledger(tab) == ["2,000", "200", "300", "1,500"]
  expect tab.texts(css(".meters span")) == ["100 in it", "93 °C", "100 in it", "51 °C"]
  track = tab.bounding_boxes(css(".meter"))[0].width
  bars = tab.bounding_boxes(css(".meter > div")).map(bar => (100.0 * bar.width / track).round())
  expect bars == [100.0, 91.0, 100.0, 39.0]
  go_to_minute(tab, 206)
  expect ledger(tab) == ["2,060", "100", "400", "1,560"]
  expect tab.texts(css(".meters span")) == ["0 in it", "dry", "100 in it", "54 °C"]
}

test "the water rises, turns from blue to red, and goes up from the right vent" {
  tab = open_game()
  dig(tab, winning_path)
  go_to_minute(tab, 8)
  expect color_of(tab, 5, 5).b > 180 and color_of(tab, 3, 0).b < 40
  go_to_minute(tab, 71)
  expect color_of(tab, 5, 5).r > 230 and color_of(tab, 3, -1).r < 215
  go_to_minute(tab, 77)
  expect color_of(tab, 3, 0).b < 40
  expect color_of(tab, 3, -1).r > 225 and color_of(tab, 11, -2).r < 215
}

test "the victim of a theft is tagged, and the overflow runs only once both are full" {
  tab = open_game()
  dig(tab, winning_path)
  go_to_minute(tab, 150)
  expect color_at(tab, 240.0, 323.0).g == 194 and color_at(tab, 600.0, 608.0).b < 40
  go_to_minute(tab, 160)
  expect color_at(tab, 240.0, 323.0).g < 130 and color_at(tab, 600.0, 608.0).b > 180
}

test "for someone who wants less motion, the day waits to be started" {
  tab = open_game()
  tab.set_reduced_motion(true)
  dig(tab, winning_path)
  wait(1s)
  expect clock(tab) == "6:00" and tab.is_enabled("Play")
}

test "a park's day starts from dawn, even after a copy of it in Your Park" {
  drought = setup_with(:drought, solution(:drought))
  var saved = Notebook {}
  for park in [Park.drought, :your_own] { saved.record(park, drought) }
  tab = open_game()
  tab.store(:local, "notebook", json.encode(saved))
  tab.click("Your Park")
  tab.click("Skip to closing time")
  expect headline(tab) == "Promise kept!"
  tab.click("The Drought")
  expect clock(tab) == "6:00" and headline(tab) == "Warming up"
}
