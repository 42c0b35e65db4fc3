import test_tabs { BrowserTab, css, open_blank_tab, open_tab, wait }

with test_tabs

fn open_lesson() -> BrowserTab {
  tab = open_blank_tab()
  tab.add_gpu()
  tab.resize(640, 400)
  tab.set_frame_rate(8)
  tab.visit("/")
  wait(300ms)
  tab
}

test "a browser without WebGPU is told so" {
  expect open_tab("/").is_visible("This page needs WebGPU.")
}

test "fresh clay is brown, and lies on a dark mat" {
  tab = open_lesson()
  tab.press_in(css("canvas"), "0")
  wait(250ms)
  (wet, mat) = (tab.color_at(css("canvas"), 320.0, 200.0), tab.color_at(css("canvas"), 4.0, 4.0))
  expect wet.r > wet.g > wet.b and wet.r > mat.r
}
