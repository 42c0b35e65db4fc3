// Strokes and dabs, by a mouse, a finger and the keyboard.
import math { tau }
import shading { Vec2, direction, vec2 }
import test_tabs { BrowserTab, TestColor, css, wait }
import ../testing/colors {
  changes, color, colors, is_blue, is_damp, is_dry, quiet_from, quiet_to, smeared_places, undo_zoom,
}
import ../testing/layout { middle_of, pixel_of, whole }
import ../testing/pointers { land, point_at, slide, swipe }
import ../testing/tabs { keep_blank, open_lesson, skip }

with test_tabs

test "a stroke darkens dry clay, and the water in the bowl goes down until there's none" {
  set_time_limit(160m)
  tab = open_lesson()
  keep_blank(tab)
  skip(tab, 115s)
  expect is_dry(color(tab, vec2(10, 72))) and is_blue(tab.color_at(css("canvas"), 56.0, 450.0))
  expect tab.texts(css(".water")) == ["100% water"]

  swipe(tab, vec2(10, 10), vec2(10, 134))
  swipe(tab, vec2(10, 8), vec2(246, 8))
  swipe(tab, vec2(10, 136), vec2(246, 136))
  skip(tab, 125ms)
  expect is_damp(color(tab, vec2(10, 72))) and not is_blue(tab.color_at(css("canvas"), 56.0, 450.0))
  expect 30 < (tab.texts(css(".water b"))[0].replace("%", "").to_int() else 0) < 60

  // Scrubbing the rest of the dry border takes more than is left.
  expect is_blue(tab.color_at(css("canvas"), 56.0, 482.0))
  tab.set_gpu_drawing(false)
  swipe(tab, vec2(246, 10), vec2(246, 134))
  for y in [13, 18, 126, 131] { swipe(tab, vec2(10, F32(y)), vec2(246, F32(y))) }
  skip(tab, 125ms)
  expect tab.texts(css(".water")) == ["0% water"]
  expect not is_blue(tab.color_at(css("canvas"), 56.0, 482.0))

  // Now a finger neither darkens the clay nor makes ripples.
  (from, to) = (vec2(20, 30), vec2(20, 40))
  point_at(tab, from.mix(to, 0.5))
  expect is_dry(color(tab, from.mix(to, 0.5)))
  before = colors(tab, from, to)
  tab.pointer_down()
  wait(125ms)
  expect changes(before, colors(tab, from, to)).all(change => change.b.abs() <= 3)
}

// The colors at 60 pixels around a circle.
fn ring(tab: BrowserTab, center: Vec2, radius: F32) -> List<TestColor> {
  var found = List<TestColor>()
  for k in 0..60 {
    pixel = center + direction(F32(k) * (tau / 60)) * radius
    found.push(tab.color_at(css("canvas"), pixel.x, pixel.y))
  }

  found
}

test "a late second finger ends the stroke, the mouse paints at once, and a dab is round" {
  set_time_limit(160m)
  tab = open_lesson()
  keep_blank(tab)
  skip(tab, 115s)
  (from, to, beyond) = (vec2(60, 6), vec2(100, 6), vec2(150, 6))
  expect is_dry(color(tab, from)) and is_dry(color(tab, to))

  tab.set_gpu_drawing(false)
  land(tab, 1, pixel_of(tab, from))
  for k in 1..=4 {
    slide(tab, 1, pixel_of(tab, from.mix(to, F32(k) / 4)))
    wait(250ms)
  }

  land(tab, 2, pixel_of(tab, from - vec2(20, 0)))
  slide(tab, 1, pixel_of(tab, beyond))
  tab.finger_up(finger: 2)
  tab.finger_up()
  undo_zoom(tab)
  expect not colors(tab, from - vec2(4, 0), to + vec2(4, 0)).any(is_dry)
  expect colors(tab, to + vec2(7, 0), beyond).count(is_dry) > 36
  expect is_dry(color(tab, from - vec2(20, 0)))

  point_at(tab, vec2(10, 72))
  expect is_dry(color(tab, vec2(10, 72)))
  tab.pointer_down()
  wait(125ms)

  // The dark clay shows between the ripples.
  expect colors(tab, vec2(10, 67), vec2(10, 77)).count(is_damp) > 15
  tab.pointer_up()

  // A dab is seen close up, on clay that has been dry for a minute.
  spot = vec2(68, 126)
  expect is_dry(color(tab, spot))

  // An arrow key moves the view by a tenth of the window.
  var seen = whole(tab)
  tab.set_gpu_drawing(false)
  for _ in 0..2 { tab.click("Zoom in") }
  for _ in 0..10 { tab.press_in(css("canvas"), "left") }
  for _ in 0..10 { tab.press_in(css("canvas"), "down") }
  seen.approach(seen.center, 4, 1)
  seen.drag(Vec2.zero(), seen.window * vec2(1, -1), 1)
  skip(tab, 60s)

  cell = seen.pixels_per_cell()
  center = (spot - seen.camera().top_left) * cell
  around = ring(tab, center, 5.75 * cell)
  land(tab, 1, center)
  tab.finger_up()
  wait(250ms)
  expect ring(tab, center, 5.2 * cell).all(c => c.g < 110)
  expect changes(around, ring(tab, center, 5.75 * cell)).all(change => change.g > -20)
}

fn has_ripples(tab: BrowserTab, center: Vec2) -> Bool {
  var palest = 0
  for x in 0..16 {
    palest = max(palest, Int(tab.color_at(css("canvas"), center.x + F32(x), center.y).b))
  }

  palest > 110
}

// What the water does is in controls.tests, where drying is quicker.
test "the ripples stay under a mouse or the keyboard's fingertip that's held while the view moves" {
  set_time_limit(160m)
  tab = open_lesson()
  tab.set_gpu_drawing(false)
  tab.press("tab")
  for _ in 0..20 { tab.press("shift+down") }
  pixel = middle_of(tab.bounding_box(css(".fingertip")))
  for is_mouse in [false, true] {
    tab.point_at(css("canvas"), pixel.x, pixel.y)
    if is_mouse { tab.pointer_down() } else { tab.key_down("space") }
    for _ in 0..2 { tab.press("+") }
    skip(tab, 0s)
    expect has_ripples(tab, pixel)

    if is_mouse { tab.pointer_up() } else { tab.key_up("space") }
    wait(125ms)
    expect not has_ripples(tab, pixel)
    tab.set_gpu_drawing(false)
    tab.press("0")
  }
}

test "a touch that the browser takes for itself leaves no mark" {
  set_time_limit(160m)
  tab = open_lesson()
  before = colors(tab, quiet_from, quiet_to)
  land(tab, 1, pixel_of(tab, quiet_from))
  slide(tab, 1, pixel_of(tab, quiet_to))
  tab.cancel_touch()
  skip(tab, 375ms)
  expect smeared_places(tab, before) == 0

  land(tab, 1, pixel_of(tab, quiet_from))
  slide(tab, 1, pixel_of(tab, quiet_to))
  tab.finger_up()
  skip(tab, 375ms)
  expect smeared_places(tab, before) > 30
}

test "someone with only a keyboard can aim a fingertip and draw a stroke" {
  set_time_limit(160m)
  tab = open_lesson()
  before = colors(tab, quiet_from, quiet_to)
  tab.set_gpu_drawing(false)
  expect not tab.is_visible(css(".fingertip"))

  // It starts in the middle, and goes two cells for each press.
  tab.press("tab")
  for _ in 0..26 { tab.press("shift+down") }
  for _ in 0..19 { tab.press("shift+left") }
  tab.key_down("space")
  for _ in 0..25 { tab.press("left") }
  tab.key_up("space")
  skip(tab, 0s)
  expect smeared_places(tab, before) > 30

  // Once Space is let go, a plain arrow leaves the fingertip where it is.
  tab.set_gpu_drawing(false)
  tab.press("left")
  box = tab.bounding_box(css(".fingertip"))
  expect (middle_of(box) - pixel_of(tab, vec2(40, 124))).length() < 2

  // It lifts if the focus leaves while Space is held, so a plain arrow no longer drags it.
  tab.key_down("space")
  tab.press("tab")
  expect not tab.is_visible(css(".fingertip"))
  tab.key_up("space")
  tab.press("shift+tab")
  tab.press("left")
  expect tab.bounding_box(css(".fingertip")) == box

  expect tab.has_text(css(".for-keys p"), "Hold Space")
  wait(8s)
  expect not tab.is_visible(css(".for-keys p"))
}
