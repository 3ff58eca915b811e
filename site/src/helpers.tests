// What the page tests share.
import test_tabs { BrowserTab, TestColor, css, open_blank_tab, wait }

pub const cutaway = css("#cutaway")

// Every frame has to be painted, so the tests use few of them.
pub fn open_game() -> BrowserTab {
  tab = open_blank_tab()
  tab.set_frame_rate(4)
  tab.visit("/")
  tab
}

// The middle of a square, in the canvas's pixels. A negative row is in the sky.
pub fn place_of(tab: BrowserTab, column: Int, row: Int) -> (F64, F64) {
  scale = tab.bounding_box(cutaway).width / 900.0
  (F64(30 + 60 * column) * scale, F64(206 + 60 * row) * scale)
}

pub fn color_of(tab: BrowserTab, column: Int, row: Int) -> TestColor {
  wait(250ms)
  (x, y) = place_of(tab, column, row)
  tab.color_at(cutaway, x, y)
}
