import test_tabs { BrowserTab, TestColor, css, wait }
import ../helpers { dig, go_to_minute, hasty_path, open_game, winning_path }

with test_tabs

const strip = css("#chart")

table letter_for(red: Int, green: Int, blue: Int) -> Str {
  11  | 122 | 107 => "s"
  112 | 64  | 168 => "B"
  213 | 236 | 196 => "+"
  245 | 143 | 134 => "x"
  255 | 194 | 51  => "stolen"
  185 | 217 | 242 => "water"
  _   | _   | _   => "."
}

fn color_at(tab: BrowserTab, minute: F64, y: F64) -> TestColor {
  tab.color_at(strip, 78.0 + (tab.bounding_box(strip).width - 98.0) * minute / 720.0, y)
}

fn mark(tab: BrowserTab, minute: F64, y: F64) -> Text {
  color = color_at(tab, minute, y)
  letter_for(color.r, color.g, color.b)
}

// Reads across a row of evenly spaced beads.
fn beads(tab: BrowserTab, count: Int, y: F64) -> Text {
  List.filled_by(count, i => mark(tab, 180.0 + 540.0 * (F64(i) + 0.5) / F64(count), y)).join("")
}

fn chart_of(path: [(Int, Int)], minute: Int) -> BrowserTab {
  tab = open_game()
  dig(tab, path)
  go_to_minute(tab, minute)
  wait(250ms)
  tab
}

test "each lane records its own geyser's water, heat and eruptions, up to the present" {
  tab = chart_of(winning_path, 300)
  expect [206.0, 271.0, 283.0, 336.0].map(at => mark(tab, at, 45.0)) == ["s", "s", "water", "."]
  expect [206.0, 283.0, 422.0].map(at => mark(tab, at, 90.0) == "B") == [false, true, false]

  // At 9:20 Pip is at 93 degrees, which is 35 of its lane's 38 pixels.
  expect color_at(tab, 200.0, 30.0).g < 160 and color_at(tab, 200.0, 50.0).g > 200
  expect beads(tab, 12, 138.0) == "ssB........."
  expect tab.name_of(strip) == "Strip chart. Seen since the warm-up: Pip, Pip, Old Thunder."
}

test "a stolen refill is marked in the victim's lane" {
  tab = chart_of(winning_path, 300)
  expect mark(tab, 149.0, 35.0) == "stolen" and mark(tab, 149.0, 80.0) == "."
}

test "a slip isn't marked before it happens" {
  tab = chart_of(hasty_path, 366)
  expect beads(tab, 17, 138.0) == "ssBss............"
  expect beads(tab, 17, 152.0) == "+++++............"
}

test "the order is set against the promise, and the first slip is marked" {
  tab = chart_of(hasty_path, 720)
  expect beads(tab, 17, 138.0) == "ssBssssBssssBsssB"
  expect beads(tab, 17, 152.0) == "+++++x..........."

  // Only the big geyser's rings reach this low.
  lowest = List.filled_by(17, i => color_at(tab, 180.0 + 540.0 * (F64(i) + 0.5) / 17.0, 175.5))
  rings = lowest.map(color => if color.b > color.g + 10 { "B" } else { "s" })
  expect rings.join("") == "ssBssBssBssBssBss"
}
