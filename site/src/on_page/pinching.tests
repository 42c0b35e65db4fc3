// Two fingers, which never paint, press a button or magnify the page.
import shading { Vec2, vec2 }
import test_tabs { BoundingBox, BrowserTab, becomes_true, css, role, wait }
import ../testing/buttons { counts, expect_one_click_is_enough, fresh_button, is_asking, water }
import ../testing/colors { changes, colors, quiet_from, quiet_to, smeared_places }
import ../testing/layout { are_in_sight, middle_of, pixel_of, whole }
import ../testing/pointers { land, slide }
import ../testing/tabs { open_lesson, open_phone, skip }
import ../testing/walls { hang, open_tablet, open_wall, shows_mat, take_down_button }

with test_tabs

// Lands a second finger in the middle of a button.
fn land_on(tab: BrowserTab, button: Str) {
  target = role(:button, button)
  middle = middle_of(BoundingBox { ..tab.bounding_box(target), x: 0, y: 0 })
  tab.finger_down(target, middle.x, middle.y, finger: 2)
}

test "a finger on a button and one on the clay that land together paint nothing, in either order" {
  set_time_limit(160m)
  tab = open_lesson(has_touch_screen: true)
  (from, to, seen) = (vec2(600, 400), vec2(560, 200), whole(tab))
  before = colors(tab, seen.under(from), seen.under(to))
  tab.set_gpu_drawing(false)
  for is_clay_first in [false, true] {
    if not is_clay_first { land_on(tab, "Zoom out") }
    land(tab, 1, from)
    if is_clay_first {
      wait(100ms)
      land_on(tab, "Zoom out")
    }

    slide(tab, 1, to)
    wait(500ms)
    for finger in 1..=2 { tab.finger_up(finger: finger) }
  }

  skip(tab, 0s)
  later = colors(tab, seen.under(from), seen.under(to))
  expect changes(before, later).all(change => change.g >= -5)

  tab.set_gpu_drawing(false)
  expect water(tab) == "100% water"
  expect_one_click_is_enough(tab)

  // A tap still zooms, so that there's clay where the mat was, and a finger paints straight after.
  tab.tap(role(:button, "Zoom in"))
  land(tab, 1, vec2(10, 200))
  tab.finger_up()
  tab.click(fresh_button())
  expect is_asking(tab)
}

test "two fingers that land together neither paint nor press, whichever button one is on" {
  set_time_limit(160m)
  tab = open_lesson(has_touch_screen: true)
  tab.set_gpu_drawing(false)
  expect becomes_true(5s, () => counts(tab).2 > 0)
  for button in ["Zoom in", "Call the teacher", "Fresh tablet", "Tip the bowl", "The wall"] {
    for is_clay_first in [false, true] {
      if is_clay_first { land(tab, 1, vec2(400, 200)) }
      land_on(tab, button)
      if not is_clay_first { land(tab, 1, vec2(400, 200)) }
      for finger in if is_clay_first { [1, 2] } else { [2, 1] } { tab.finger_up(finger: finger) }
      wait(250ms)
      expect tab.count(css("dialog[open]")) == 0 and counts(tab).2 > 0
      expect not tab.has_text(css(".caption"), "teacher")
    }
  }

  expect_one_click_is_enough(tab)
}

test "a finger that slides off a button is still half of a pinch, and a late one spoils no stroke" {
  set_time_limit(160m)
  tab = open_lesson(has_touch_screen: true)
  before = colors(tab, quiet_from, quiet_to)
  tab.set_gpu_drawing(false)
  land_on(tab, "Zoom out")
  tab.finger_move(role(:button, "Zoom out"), -40.0, -40.0, finger: 2)
  land(tab, 1, pixel_of(tab, quiet_from))
  slide(tab, 1, pixel_of(tab, quiet_to))
  for finger in 1..=2 { tab.finger_up(finger: finger) }
  skip(tab, 0s)
  expect smeared_places(tab, before) == 0

  tab.set_gpu_drawing(false)
  land(tab, 1, pixel_of(tab, quiet_from))
  wait(375ms)
  land_on(tab, "Zoom out")
  slide(tab, 1, pixel_of(tab, quiet_to))
  for finger in 1..=2 { tab.finger_up(finger: finger) }
  skip(tab, 0s)
  expect smeared_places(tab, before) > 30
}

// Lands two fingers on an element and slides the second, and expects that the browser hasn't
// magnified the page. That has to be seen while they're down, since a test's tab then undoes it.
fn pinch(tab: BrowserTab, target: Str, still: Vec2, from: Vec2, to: Vec2) {
  page = tab.bounding_box(css("html"))
  tab.finger_down(target, still.x, still.y)
  tab.finger_down(target, from.x, from.y, finger: 2)
  tab.finger_move(target, to.x, to.y, finger: 2)
  expect tab.bounding_box(css("html")) == page
  for finger in 1..=2 { tab.finger_up(finger: finger) }
}

test "on a phone, a pinch on the wall leaves the lesson's view and its panel as they were" {
  set_time_limit(160m)
  tab = open_phone()
  hang(tab, 1, 10)
  skip(tab, 0s)
  (panel, rim) = (tab.bounding_box(css(".panel")), colors(tab, vec2(128, 130), vec2(128, 150)))
  tab.set_gpu_drawing(false)
  _ = open_wall(tab)
  pinch(tab, css(".wall"), vec2(365, 60), vec2(290, 110), vec2(170, 190))
  tab.tap("Close")
  skip(tab, 0s)
  expect tab.bounding_box(css(".panel")) == panel and are_in_sight(tab, css(".panel button"))
  later = colors(tab, vec2(128, 130), vec2(128, 150))
  expect changes(rim, later).all(change => change.g.abs() <= 3)
}

test "on a phone, a pinch only zooms a tablet that's open, and one finger scrolls the wall" {
  set_time_limit(160m)
  tab = open_phone()
  for day in 1..=12 { hang(tab, day, day) }
  _ = open_wall(tab)
  picture = css(".wall li:nth-child(1) .niche button")
  pinch(tab, picture, vec2(100, 80), vec2(160, 100), vec2(320, 170))
  tab.set_gpu_drawing(true)
  tab.tap(picture)
  expect shows_mat(tab) and are_in_sight(tab, css(".label button"))
  pinch(tab, css(".close-up canvas"), vec2(150, 250), vec2(200, 250), vec2(350, 250))
  expect not shows_mat(tab)

  tab.tap("Back")
  expect not are_in_sight(tab, take_down_button(12))
  for _ in 0..7 {
    tab.finger_down(css(".wall"), 200.0, 640.0)
    tab.finger_move(css(".wall"), 200.0, 80.0)
    tab.finger_up()
  }

  expect are_in_sight(tab, take_down_button(12)) and are_in_sight(tab, "Close")
}

// Pinches in the middle of each part that shows, and in a corner of the window, which is behind any
// question. `front` is the only element that can be touched.
fn pinch_all_over(tab: BrowserTab, front: Str, parts: Str) {
  dialogs = tab.count(css("dialog[open]"))
  frame = tab.bounding_box(css(front))
  corner = vec2(F32(frame.x), F32(frame.y))
  middles = tab.bounding_boxes(css("{front} :is({parts})")).map(middle_of)
  for at in middles + [vec2(10, 10)] {
    afar = vec2(195, if at.y < 332 { 650 } else { 10 })
    pinch(tab, css(front), at - corner - vec2(4, 0), at - corner + vec2(4, 0), afar - corner)
    expect tab.count(css("dialog[open]")) == dialogs
  }
}

test "no pinch magnifies the page, on any part of any screen" {
  set_time_limit(160m)
  tab = open_phone()
  question = "dialog[open]:not(.wall, .close-up)"
  hang(tab, 1, 10)
  pinch_all_over(tab, "html", ".panel p, .panel button")
  tab.click("Tip the bowl")
  pinch_all_over(tab, question, "*")
  tab.click("Keep the water")

  _ = open_wall(tab)
  pinch_all_over(tab, ".wall", "h2, ol, button, .slip")
  open_tablet(tab, 1)
  pinch_all_over(tab, ".close-up", "canvas, p, button")
  tab.click(css(".label button", text: "Take down"))
  pinch_all_over(tab, question, "*")

  tab.lose_gpu(missing_for: 1m)
  wait(3s)
  pinch_all_over(tab, "html", ".notice")
}
