// The panel fits in any window, whatever it holds.
import test_tabs { wait }
import ../testing/layout { expect_panel_to_fit }
import ../testing/tabs { open_lesson }

with test_tabs

test "in a window of any shape, the view leaves room for all of the panel, whatever it says" {
  set_time_limit(160m)
  tab = open_lesson()
  tab.set_gpu_drawing(false)

  // After 13 seconds, the hint and the count are both longer.
  for pause in [0s, 13s] {
    wait(pause)
    for height in [240, 390, 600, 1200] { expect_panel_to_fit(tab, height: height) }
  }
}

test "the panel fits on a touch screen too, where its buttons are larger" {
  set_time_limit(160m)
  tab = open_lesson(has_touch_screen: each(false, true))
  tab.set_gpu_drawing(false)
  expect_panel_to_fit(tab)
}
