import test_tabs { BrowserTab, css, open_blank_tab, open_tab, wait }

with test_tabs

fn open_lesson() -> BrowserTab {
  tab = open_blank_tab()
  tab.add_gpu()
  tab.resize(640, 400)
  tab.set_frame_rate(8)
  tab.visit("/")
  wait(300ms)
  tab
}

test "a browser without WebGPU is told so" {
  expect open_tab("/").is_visible("This page needs WebGPU.")
}

test "fresh clay is brown, and lies on a dark mat" {
  set_time_limit(8m)
  tab = open_lesson()
  tab.press_in(css("canvas"), "0")
  wait(250ms)
  (wet, mat) = (tab.color_at(css("canvas"), 320.0, 200.0), tab.color_at(css("canvas"), 4.0, 4.0))
  expect wet.r > wet.g > wet.b and wet.r > mat.r
}

// The animals moving, the animals set and the count written, as the panel shows them.
fn counts(tab: BrowserTab) -> (Int, Int, Int) {
  numbers = tab.texts(css(".count b")).filter_map(text => text.replace(",", "").to_int())
  (numbers[0], numbers[1], numbers[2])
}

// Lets time pass without drawing, which is slow in a test, and then draws a frame.
fn skip(tab: BrowserTab, time: Duration) {
  tab.set_gpu_drawing(false)
  wait(time)
  tab.set_gpu_drawing(true)
  wait(125ms)
}

test "the panel's count adds up, and a fresh tablet starts it over" {
  set_time_limit(8m)
  tab = open_lesson()
  expect tab.texts(css(".count")) == ["0 moving + 0 set = 0 written of 36,000"]
  expect tab.is_visible("Each number that he presses releases that many animals.")

  skip(tab, 20s)
  (moving, set, written) = counts(tab)
  expect moving > 1000 and moving > set and moving + set == written
  expect tab.has_text(css(".caption"), "Drag a finger")

  tab.click("Fresh tablet")
  skip(tab, 500ms)
  expect counts(tab) == (0, 0, 0)
}

test "a lesson starts again after the browser takes the GPU away" {
  set_time_limit(8m)
  tab = open_lesson()
  tab.lose_gpu()
  skip(tab, 12s)
  expect counts(tab).0 > 100
}
