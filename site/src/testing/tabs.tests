// Opens the page in a tab that has a GPU, and lets time pass there.
import test_tabs { BrowserTab, becomes_true, open_blank_tab, wait }
import ./buttons { counts }

// With reduced motion the view stays on the whole tablet, so a test knows where to look.
pub fn open_lesson(is_view_still: Bool = true, has_touch_screen: Bool = false) -> BrowserTab {
  tab = open_blank_tab()
  tab.add_gpu()
  if has_touch_screen { tab.add_touch_screen() }
  tab.set_reduced_motion(is_view_still)
  tab.resize(792, 534)
  tab.set_frame_rate(8)
  tab.visit("/")
  wait(300ms)
  tab
}

pub fn open_phone() -> BrowserTab {
  tab = open_lesson(has_touch_screen: true)
  tab.set_gpu_drawing(false)
  tab.resize(390, 664)
  tab
}

// Lets time pass without drawing, which is slow in a test, and then draws a frame.
pub fn skip(tab: BrowserTab, time: Duration) {
  tab.set_gpu_drawing(false)
  wait(time)
  tab.set_gpu_drawing(true)
  wait(125ms)
}

// Calls the teacher at the first numeral, since few animals are quicker, and waits for his star.
pub fn earn_star(tab: BrowserTab) {
  tab.set_gpu_drawing(false)
  expect becomes_true(5s, () => counts(tab).2 > 0)
  tab.click("Call the teacher")
  wait(31500ms)
}

// Stops the boy before he has written anything. A zoom button keeps the blank tablet from being
// replaced, even though the view is all the way out already.
pub fn keep_blank(tab: BrowserTab) {
  tab.click("Call the teacher")
  tab.click("Zoom out")
}
