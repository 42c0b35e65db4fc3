// Hangs tablets on the wall, and reads it back.
import test_tabs { BrowserTab, TestColor, becomes_true, css, wait }
import ./samples { Sample }

// The key of a tablet that was hung on a day of January, long before the tests' clock begins.
pub fn key_of(day: Int) -> Text { "wall/00000000-00{day.zero_pad(2)}-7000-8000-000000000000" }

// Hangs a tablet of this many sheep, as another tab would have on that day.
pub fn hang(tab: BrowserTab, day: Int, count: Int) {
  tab.store_file(key_of(day), Sample(day, [count]).to_bytes())
}

pub const wall_is_full = "The wall is full. Take one down first."

pub fn label(count: Int, day: Int) -> Text {
  "{count.with_commas()} head Jan {day}, 2027, 12:00 PM"
}

// What it says under each tablet on the wall, once they have all been read.
pub fn labels(tab: BrowserTab) -> List<Text> {
  expect becomes_true(5s, () => tab.count(css(".wall [aria-busy=true]")) == 0)
  tab.texts(css(".wall li .slip"))
}

pub fn open_wall(tab: BrowserTab) -> List<Text> {
  tab.click("The wall")
  labels(tab)
}

pub fn open_tablet(tab: BrowserTab, place: Int) {
  tab.click(css(".wall li:nth-child({place}) .niche button"))
  wait(125ms)
}

// The open tablet's count, how far short that is, its five species and the water left.
pub fn facts(tab: BrowserTab) -> List<Int> {
  tab.texts(css(".label b")).filter_map(text => text.replace(",", "").replace("%", "").to_int())
}

pub fn take_down_button(place: Int) -> Text { css(".wall li:nth-child({place}) > button") }

pub fn close_up_color(tab: BrowserTab, x: F64, y: F64) -> TestColor {
  tab.color_at(css(".close-up canvas"), x, y)
}

pub fn is_mat(c: TestColor) -> Bool { c.r < 90 }

// Whether the mat shows at the window's left edge, as it does when the view is all the way out.
pub fn shows_mat(tab: BrowserTab) -> Bool {
  wait(125ms)
  is_mat(close_up_color(tab, 2, 200)) and is_mat(close_up_color(tab, 2, 210))
}
