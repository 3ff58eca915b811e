import json
import test_tabs { BrowserTab, css, role, wait }
import ../helpers {
  cutaway, dig, hasty_path, headline, hold, open_game, open_own_park, pip_figures, saved_notebook,
  starred_parks, winning_path,
}
import ../rules/notebook { Design }

with test_tabs

fn pace(tab: BrowserTab) -> Text { pip_figures(tab).last() else "no channel" }

test "channels, stars and the open park outlast a reload" {
  tab = open_game()
  dig(tab, winning_path)
  tab.click(role(:tab, "Three Cheers"))
  dig(tab, [(6, 6), (5, 6), (5, 0)])
  dig(tab, [(6, 6), (6, 5), (8, 5), (8, 4), (12, 4), (12, 0)])
  tab.click("Skip to closing time")
  tab.reload()
  expect pace(tab) == "31 min" and starred_parks(tab) == ["Three Cheers"]
  tab.click(role(:tab, "Opening Day"))
  expect pace(tab) == "65 min"
}

test "each stroke that changed something can be undone, and so can starting over" {
  tab = open_game()
  dig(tab, [(10, 3)])
  expect tab.is_disabled("Undo") and tab.is_disabled("Start over")
  dig(tab, hasty_path)
  dig(tab, [(5, 6), (5, 3), (3, 3)])
  tab.click("Start over")
  expect pace(tab) == "no channel"
  tab.click("Undo")
  expect pace(tab) == "65 min"
  tab.click("Undo")
  expect pace(tab) == "40 min"
  tab.click("Redo")
  expect pace(tab) == "65 min"
}

test "digging in another tab ends a stroke here, so that it can't erase that work" {
  set_time_limit(120s)
  (first, second) = (open_game(), open_game())
  dig(first, [(7, 6), (6, 6)])
  hold(first, hasty_path)
  dig(second, winning_path)
  first.pointer_up()
  expect pace(first) == "65 min" and pace(second) == "65 min" and first.is_disabled("Undo")
}

test "a star that's won in another tab costs no stroke here, and nothing that can be undone" {
  set_time_limit(120s)
  (first, second) = (open_game(), open_game())
  dig(first, winning_path)
  second.click(role(:tab, "Three Cheers"))
  dig(second, [(6, 6), (5, 6), (5, 4)])
  hold(second, [(5, 4), (5, 0)])
  first.click("Skip to closing time")
  second.pointer_up()
  expect pace(second) == "31 min" and starred_parks(second) == ["Opening Day"]
  second.click("Undo")
  expect pace(second) == "no channel" and second.is_enabled("Undo")
}

// Each kind of thing that another tab can save.
fn saves(known: Notebook) -> List<Notebook> {
  var starred = copy known, dug_here = copy known, dug_there = copy known
  starred.record_win(:your_own, known.setup(:your_own).plan)
  dug_here.routes["your_own"] = ["U"]
  dug_there.routes["drought"] = ["U"]
  design = known.design.map(it => Design { ..it, flow: 3 })
  [starred, dug_here, dug_there, Notebook { ..known, design }, Notebook {}]
}

test "a stroke and Undo outlast another tab's save just when it leaves the open park as it was" {
  set_time_limit(180s)
  tab = open_own_park()
  dig(tab, [(7, 6), (4, 6)])
  hold(tab, [(4, 6), (4, 0)])

  before = saved_notebook(tab) else panic("nothing was saved")
  after = saves(before)[each(0..5)]
  tab.store(:local, "notebook", json.encode(after))
  is_untouched = after.setup(:your_own) == before.setup(:your_own)
  expect tab.is_enabled("Undo") == is_untouched

  tab.pointer_up()
  expect pace(tab) == if is_untouched { "126 min" } else { "no channel" }
}

test "a saved route that runs through magma is cut short" {
  tab = open_game()
  tab.store(:local, "notebook", `{"routes": {"opening_day": ["LLLLUUUUUU"]}}`)
  expect pace(tab) == "40 min"
  tab.store(:local, "notebook", `{"routes": {"opening_day": ["LLLLLUUUUUUR"]}}`)
  expect pace(tab) == "no channel"
}

test "the game can be played when nothing can be saved" {
  tab = open_game()
  tab.set_storage_full(true)
  dig(tab, winning_path)
  tab.click("Skip to closing time")
  expect headline(tab) == "Promise kept!"
}

test "the browser asks before a reload loses what couldn't be saved, and not once it's saved" {
  tab = open_game()
  is_full = each(true, false)
  tab.set_storage_full(is_full)
  dig(tab, winning_path)
  tab.reload()
  expect tab.browser_messages().size == if is_full { 1 } else { 0 }
}

test "a damaged design costs no stars or channels, even once the notebook is saved again" {
  tab = open_game()
  damaged = `{"routes": {"opening_day": ["LLLLUUUUUU"]}, "won": ["opening_day"], `
    + `"design": {"flow": 0, "round": [], "magma": [], "granite": []}}`
  tab.store(:local, "notebook", damaged)
  tab.reload()
  expect starred_parks(tab) == ["Opening Day"] and pace(tab) == "40 min"

  tab.click(role(:tab, "Your Park"))
  expect tab.is_visible("The spring gives 10 barrels a minute.")
  tab.click("Remove a turn")
  tab.reload()
  expect starred_parks(tab) == ["Opening Day"] and tab.texts(css(".sign h2")) == ["Pip twice"]
  expect tab.stored(:local, "notebook.replaced") == damaged
}

const notice = "Your saved game couldn't be read, so this is a fresh one."
const cut_off = `{"won": ["opening_day"], "routes": {"opening_d`

fn open_with_saved(text: Str) -> BrowserTab {
  tab = open_game()
  tab.store(:local, "notebook", text, is_heard: false)
  tab.reload()
  tab
}

test "a save that can't be read gets a notice, until the fresh game is first saved" {
  set_time_limit(180s)
  damaged = each(cut_off, `{"won": 7}`)
  tab = open_with_saved(damaged)
  expect tab.is_visible(notice) and starred_parks(tab).is_empty()
  tab.set_frame_rate(1)
  wait(1m)
  expect tab.is_visible(notice)

  before = tab.bounding_box(cutaway)
  hold(tab, hasty_path)
  expect tab.is_visible(notice)
  tab.pointer_up()
  expect not tab.is_visible(notice) and tab.bounding_box(cutaway) == before
  tab.reload()
  expect not tab.is_visible(notice) and pace(tab) == "40 min"
  expect tab.stored(:local, "notebook.unread") == damaged
}

test "the notice outlasts a change of park, and dismissing it leaves the old text alone" {
  tab = open_with_saved(cut_off)
  tab.click("Your Park")
  expect tab.is_visible(notice)
  tab.click(each("OK", "Dismiss"))
  tab.click("Opening Day")
  expect not tab.is_visible(notice) and tab.stored(:local, "notebook") == cut_off
}

test "the notice outlasts a save that fails" {
  tab = open_with_saved(cut_off)
  tab.set_storage_full(true)
  dig(tab, hasty_path)
  expect tab.is_visible(notice) and tab.stored(:local, "notebook") == cut_off
  tab.set_storage_full(false)
  dig(tab, [(5, 6), (5, 3), (3, 3)])
  expect not tab.is_visible(notice) and tab.stored(:local, "notebook.unread") == cut_off
}

test "the notice goes when another tab saves the fresh game" {
  set_time_limit(120s)
  (first, second) = (open_with_saved(cut_off), open_game())
  expect first.is_visible(notice) and second.is_visible(notice)
  dig(second, hasty_path)
  expect not first.is_visible(notice)
}

test "there's no notice on a first visit, or when part of the save was rescued" {
  tab = open_game()
  expect not tab.is_visible(notice)
  tab.store(:local, "notebook", `{"won": ["opening_day"], "routes": 7}`)
  tab.reload()
  expect not tab.is_visible(notice) and starred_parks(tab) == ["Opening Day"]
}

test "if the park that was open is unknown, the first one opens with its channels and no notice" {
  tab = open_game()
  dig(tab, winning_path)
  tab.store(:local, "park", `"atlantis"`, is_heard: false)
  tab.reload()
  expect tab.texts(css("[role=tab][aria-selected=true]")) == ["Opening Day"]
  expect pace(tab) == "65 min" and tab.count(css(".toast")) == 0
}
