// A tablet that has dried all over. That takes minutes on a test's GPU, so three checks share one.
import shading { vec2 }
import test_tabs { BoundingBox, BrowserTab, becomes_true, css, wait }
import ../testing/buttons { counts }
import ../testing/colors { colors, is_damp, undo_zoom }
import ../testing/layout { is_covered, pixel_of }
import ../testing/pointers { land, slide }
import ../testing/tabs { open_lesson, skip }

with test_tabs

// Part of the boy's first flock ends up here.
const among_imprints = vec2(199, 72)

test "a finished carving is left alone by a pinch, clear of the panel, and woken by a tap" {
  set_time_limit(160m)
  tab = open_finished_carving()
  expect_pinch_to_leave_it_alone(tab)
  expect_it_to_be_clear_of_the_panel(tab)
  expect_tap_to_wake_it(tab)
}

// The boy is stopped at his first flock, since each animal makes the wait slower.
fn open_finished_carving() -> BrowserTab {
  tab = open_lesson()
  tab.set_gpu_drawing(false)
  wait(5s)
  tab.click("Call the teacher")
  wait(185s)
  expect becomes_true(40s, () => tab.has_text(css(".caption"), "going on my wall"))
  skip(tab, 500ms)
  tab
}

fn expect_pinch_to_leave_it_alone(tab: BrowserTab) {
  (from, to) = (among_imprints - 6, among_imprints + 6)
  (carved, untouched) = (counts(tab), colors(tab, from, to))
  first = pixel_of(tab, among_imprints)
  second = first + vec2(60, 20)

  // The fingers land together, or the first has a tenth of a second in which to slide.
  for is_together in [true, false] {
    tab.set_gpu_drawing(false)
    land(tab, 1, first)
    if not is_together {
      slide(tab, 1, first - vec2(10, 0))
      wait(100ms)
    }

    land(tab, 2, second)
    slide(tab, 1, first - vec2(60, 20))
    slide(tab, 2, second + vec2(60, 20))
    tab.finger_up(finger: 2)
    wait(500ms)
    slide(tab, 1, first - vec2(90, 20))
    tab.finger_up()
    undo_zoom(tab)

    // One drop anywhere would make him say that it's still wet.
    expect tab.has_text(css(".caption"), "going on my wall")
    expect counts(tab) == carved and colors(tab, from, to) == untouched
  }
}

// The panel has his last remark in it, which is his longest.
fn expect_it_to_be_clear_of_the_panel(tab: BrowserTab) {
  for (width, height) in [(780, 390), (390, 780), (1280, 760), (792, 534)] {
    tab.resize(width, height)
    skip(tab, 125ms)
    expect not is_covered(tab, tablet_in_picture(tab))
  }
}

// Finds a dry tablet in the picture, by its sunlit top and left rims.
fn tablet_in_picture(tab: BrowserTab) -> BoundingBox {
  middle = tab.bounding_box(css("canvas")).width / 2
  var x = 0.0, y = 0.0
  while tab.color_at(css("canvas"), middle, y).r < 150 { y += 1 }
  while tab.color_at(css("canvas"), x, y + 100).r < 150 { x += 1 }
  width = (middle - x) * 2
  BoundingBox { x, y, width, height: width * 144 / 253 }
}

fn expect_tap_to_wake_it(tab: BrowserTab) {
  land(tab, 1, pixel_of(tab, among_imprints))
  wait(50ms)
  tab.finger_up()
  skip(tab, 500ms)
  expect counts(tab).0 > 0
  expect colors(tab, among_imprints - vec2(3, 0), among_imprints + vec2(3, 0)).count(is_damp) > 10
}
