import json
import test_tabs { BrowserTab, css }
import ./helpers {
  answer, cold_path, color_of, consult, cutaway, desktop, dig, hasty_path, headline, hold,
  open_game, open_own_park, phone, thinking, wait_for_answer, winning_path,
}
import ./rules/notebook { Notebook }

with test_tabs

test "the magma and its embers are painted where the map has them" {
  tab = open_game()
  expect color_of(tab, 2, 3).r > 240 and color_of(tab, 4, 3).r > 220
  expect color_of(tab, 5, 3).r < 160
}

test "the page fits a phone, and can be won there" {
  tab = open_game()
  tab.resize(340, 700, pixel_ratio: 2.0)
  dig(tab, winning_path)
  tab.click("Skip to closing time")
  expect headline(tab) == "Promise kept!" and color_of(tab, 2, 3).r > 240
  expect not tab.overflows_horizontally(css("html"))
}

fn shows_cutaway_and_verdict(tab: BrowserTab) -> Bool {
  (ground, verdict) = (tab.bounding_box(cutaway), tab.bounding_box(css(".report [role=status]")))
  0.0 <= ground.y and ground.y + ground.height <= verdict.y and verdict.y + verdict.height <= 844.0
}

test "a phone shows the verdict with the whole cutaway, which stays where it was" {
  set_time_limit(120s)
  tab = open_game(device: each(phone, desktop(390, 844)))
  before = tab.bounding_box(cutaway)
  hold(tab, hasty_path)
  expect headline(tab) == "Warming up" and tab.bounding_box(cutaway) == before
  tab.pointer_up()
  tab.click("Skip to closing time")
  expect headline(tab) == "Promise broken"
  expect tab.is_visible(
    "At 12:07, Pip took Old Thunder’s turn. Slow Pip down, or hurry Old Thunder up."
  )
  expect shows_cutaway_and_verdict(tab) and tab.bounding_box(cutaway) == before
}

test "every park has its cutaway and its verdict on a phone's first screen" {
  set_time_limit(120s)
  tab = open_game(device: phone)
  for park in Park.all {
    tab.click(park.title)
    expect tab.bounding_box(css(".masthead")).y >= 0.0 and shows_cutaway_and_verdict(tab)
  }
}

test "the star that comes with a kept promise doesn't move a phone's cutaway" {
  tab = open_game(device: phone)
  before = tab.bounding_box(cutaway)
  tab.store(:local, "notebook", json.encode(Notebook {
    won: Park.all.map(park => Text(park.name)),
  }))

  expect tab.count(css(".won")) == 8 and tab.bounding_box(cutaway) == before
}

test "a phone's verdict stays where it is as Play turns to Pause and Replay" {
  tab = open_game(device: phone)
  tab.click("Pause")
  top = tab.bounding_box(css(".report")).y
  for button in ["Play", "Skip to closing time"] {
    tab.click(button)
    expect tab.bounding_box(css(".report")).y == top
  }
}

// Nothing has been scrolled, and the ranger's help is under the verdict and still on the screen.
fn shows_help_too(tab: BrowserTab) -> Bool {
  help = tab.bounding_box(css(".hint"))
  tab.bounding_box(css(".masthead")).y >= 0.0
    and shows_cutaway_and_verdict(tab)
    and help.y + help.height <= 844.0
    and not tab.overflows_horizontally(css("html"))
}

test "a phone shows each step of the ranger's help with the whole cutaway, which stays still" {
  set_time_limit(120s)
  tab = open_game(device: each(phone, desktop(390, 844)))
  before = tab.bounding_box(cutaway)
  dig(tab, cold_path)
  tab.click("Ask the ranger")
  expect answer(tab) == thinking and shows_help_too(tab) and tab.bounding_box(cutaway) == before
  expect wait_for_answer(tab).starts_with("Try a detour")
  for button in ["Skip to closing time", "Show me", "Start over", "Dig it for me", "Undo"] {
    tab.click(button)
    expect shows_help_too(tab) and tab.bounding_box(cutaway) == before
  }
}

test "each of the ranger's parks has room on a phone for a plan of two channels" {
  set_time_limit(180s)
  tab = open_game(device: phone)
  dig(tab, [(11, 0), (7, 6)])
  for park in Park.all[..7] {
    tab.click(park.title)
    expect shows_help_too(tab)
    expect consult(tab).starts_with("Try a new plan.") and shows_help_too(tab)
  }
}

test "the park with the tallest sign has room on a phone for a plan beside Next park" {
  set_time_limit(120s)
  tab = open_game(device: phone)
  tab.click("Long Way Round")
  _ = consult(tab)
  tab.click("Show me")
  tab.store(:local, "notebook", `{"routes": {"long_way": ["UUURRUUURRRRR", "RUURRRRRRRRRRUURUU"]}}`)
  tab.click("Skip to closing time")
  expect tab.is_visible("Next park") and tab.is_visible("Dig it for me") and shows_help_too(tab)
}

test "How to play explains asking the ranger, and the two stars" {
  tab = open_game()
  tab.click("How to play")
  for words in ["press H", "Show me", "Dig it for me", "silver star", "gold"] {
    expect tab.has_text(css("dialog"), words)
  }

  expect tab.has_text(css(".shortcuts"), "Ask the ranger")
}

test "random clicks and keys don't break the page, or unbalance the ledger" {
  set_time_limit(180s)
  tab = open_own_park()
  dig(tab, [(7, 6), (4, 6), (4, 0)])
  tab.run_random_steps(40)
  figures = tab.texts(css(".ledger dd")).filter_map(figure => figure.replace(",", "").to_int())
  expect figures.size == 4 and figures[0] == figures[1..].sum()
}
