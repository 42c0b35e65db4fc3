// Moving the view, and the director.
import shading { vec2 }
import test_tabs { css }
import ../testing/colors { color, colors, is_damp, is_shadow }
import ../testing/pointers { land }
import ../testing/tabs { open_lesson, skip }

with test_tabs

test "the view opens close to the clay, and the buttons and the wheel zoom it" {
  set_time_limit(160m)
  tab = open_lesson(is_view_still: false)
  expect is_damp(color(tab, vec2(258, 20)))
  for _ in 0..3 { tab.click("Zoom out") }
  skip(tab, 125ms)
  expect is_shadow(color(tab, vec2(258, 20)))

  tab.scroll_by(css("canvas"), 0.0, -300.0)
  skip(tab, 125ms)
  expect is_damp(color(tab, vec2(258, 20)))

  tab.scroll_by(css("canvas"), 0.0, 300.0)
  skip(tab, 125ms)
  expect is_shadow(color(tab, vec2(258, 20)))
}

test "the arrow keys move the view after a button has zoomed it" {
  set_time_limit(160m)
  tab = open_lesson()
  tab.set_gpu_drawing(false)
  tab.click("Zoom in")
  skip(tab, 0s)
  expect is_damp(color(tab, vec2(258, 20)))

  tab.set_gpu_drawing(false)
  for _ in 0..6 { tab.press("right") }
  skip(tab, 0s)
  expect is_shadow(color(tab, vec2(258, 20)))
}

test "the keys that move the view work wherever the focus is" {
  set_time_limit(160m)
  tab = open_lesson()

  // At first nothing has it, and then each stop for the Tab key does in turn.
  for _ in 0..=tab.count(css("canvas, button")) {
    tab.press("+")
    skip(tab, 0s)
    expect is_damp(color(tab, vec2(258, 20)))

    tab.set_gpu_drawing(false)
    for _ in 0..6 { tab.press("right") }
    skip(tab, 0s)
    expect is_shadow(color(tab, vec2(258, 20)))

    tab.set_gpu_drawing(false)
    tab.press("0")
    tab.press("tab")
  }
}

test "the view stays close under a held finger, and draws back once that's lifted" {
  set_time_limit(160m)
  tab = open_lesson(is_view_still: false)

  // The director shows the teacher the whole tablet.
  tab.click("Call the teacher")
  land(tab, 1, vec2(400, 200))
  skip(tab, 5s)
  expect is_damp(color(tab, vec2(258, 20)))

  tab.finger_up()
  skip(tab, 5500ms)
  expect colors(tab, vec2(259, 10), vec2(259, 130)).all(is_shadow)
}
