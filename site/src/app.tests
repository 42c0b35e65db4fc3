import math { tau }
import shading { Vec2, direction, vec2 }
import test_tabs { BoundingBox, BrowserTab, TestColor, becomes_true, css, open_tab, wait }
import ./testing/buttons {
  counts, expect_one_click_is_enough, fresh_button, is_asking, is_new_lesson,
}
import ./testing/colors {
  color, colors, is_blue, is_damp, is_dry, is_feather, is_red, is_shadow, is_wool, is_yellow,
  quiet_from, quiet_to, smeared_places,
}
import ./testing/layout { expect_panel_to_fit, is_covered, pixel_of, whole }
import ./testing/pointers { land, point_at, slide, swipe }
import ./testing/tabs { open_lesson, skip }

with test_tabs

// The colors at 60 pixels around a circle.
fn ring(tab: BrowserTab, center: Vec2, radius: F32) -> List<TestColor> {
  var found = List<TestColor>()
  for k in 0..60 {
    pixel = center + direction(F32(k) * (tau / 60)) * radius
    found.push(tab.color_at(css("canvas"), pixel.x, pixel.y))
  }

  found
}

fn has_ripples(tab: BrowserTab, center: Vec2) -> Bool {
  var palest = 0
  for x in 0..16 {
    palest = max(palest, Int(tab.color_at(css("canvas"), center.x + F32(x), center.y).b))
  }

  palest > 110
}

// Stops the boy before he has written anything. A zoom button keeps the blank tablet from being
// replaced, even though the view is all the way out already.
fn keep_blank(tab: BrowserTab) {
  tab.click("Call the teacher")
  tab.click("Zoom out")
}

// Expects that clay has come to cover the mat beside the tablet, and then zooms all the way out.
fn undo_zoom(tab: BrowserTab) {
  skip(tab, 500ms)
  expect not is_shadow(color(tab, vec2(258, 20)))
  for _ in 0..4 { tab.click("Zoom out") }
  skip(tab, 125ms)
  expect is_shadow(color(tab, vec2(258, 20)))
}

// Finds a dry tablet in the picture, by its sunlit top and left rims.
fn tablet_in_picture(tab: BrowserTab) -> BoundingBox {
  middle = tab.bounding_box(css("canvas")).width / 2
  var x = 0.0, y = 0.0
  while tab.color_at(css("canvas"), middle, y).r < 150 { y += 1 }
  while tab.color_at(css("canvas"), x, y + 100).r < 150 { x += 1 }
  width = (middle - x) * 2
  BoundingBox { x, y, width, height: width * 144 / 253 }
}

test "a browser without WebGPU is told so" {
  expect open_tab("/").is_visible("This page needs WebGPU.")
}

test "the reed presses wedges, and all five species come out of them" {
  set_time_limit(160m)
  tab = open_lesson()
  expect tab.texts(css(".count")) == ["0 moving + 0 set = 0 written of 36,000"]
  expect tab.is_visible("Each number that he presses releases that many animals.")
  expect colors(tab, vec2(70, 15), vec2(110, 15)).all(is_damp)
    and is_shadow(color(tab, vec2(255, 143)))
  expect colors(tab, vec2(30, 32), vec2(60, 32)).any(is_yellow)

  // The sheep come first, before there's anything else that's as pale as they are.
  skip(tab, 4s)
  expect (colors(tab, vec2(32, 10), vec2(58, 10)) + colors(tab, vec2(32, 17), vec2(58, 17))).any(
    is_wool
  )

  skip(tab, 25875ms)
  (moving, set, written) = counts(tab)
  expect moving > 4000 and set > 0 and moving + set == written
  expect tab.has_text(css(".caption"), "Drag a finger")
  expect colors(tab, vec2(70, 15), vec2(110, 15)).any(is_shadow)
  expect colors(tab, vec2(120, 38), vec2(160, 38)).any(is_blue)
  expect (colors(tab, vec2(30, 8), vec2(130, 8)) + colors(tab, vec2(30, 10), vec2(130, 10))).any(
    is_feather
  )

  var pasture = List<TestColor>()
  for y in 20..90 by 4 {
    pasture.append(colors(tab, vec2(14, F32(y)), vec2(200, F32(y))))
  }

  expect pasture.any(is_wool) and pasture.count(is_yellow) > 6 and pasture.any(is_red)

  tab.click("Fresh tablet")
  skip(tab, 500ms)
  expect counts(tab) == (0, 0, 0)
}

test "the rim pales, its imprints keep still, and a wet finger wakes them" {
  set_time_limit(160m)
  tab = open_lesson()
  (from, to) = (vec2(24, 4.6), vec2(110, 3.6))
  skip(tab, 60s)
  imprinted = colors(tab, from, to)
  expect imprinted.count(is_dry) > 8 and imprinted.count(c => c.r < 170) > 4

  skip(tab, 250ms)
  for k, later in colors(tab, from, to) { expect (Int(later.r) - imprinted[k].r).abs() <= 3 }

  asleep = counts(tab).1
  swipe(tab, from, to)
  skip(tab, 500ms)
  expect counts(tab).1 < asleep - 50
}

test "a stroke darkens dry clay, and the water in the bowl goes down until there's none" {
  set_time_limit(160m)
  tab = open_lesson()
  keep_blank(tab)
  skip(tab, 115s)
  expect is_dry(color(tab, vec2(10, 72))) and is_blue(tab.color_at(css("canvas"), 56.0, 450.0))
  expect tab.texts(css(".water")) == ["100% water"]

  swipe(tab, vec2(10, 10), vec2(10, 134))
  swipe(tab, vec2(10, 8), vec2(246, 8))
  swipe(tab, vec2(10, 136), vec2(246, 136))
  skip(tab, 125ms)
  expect is_damp(color(tab, vec2(10, 72))) and not is_blue(tab.color_at(css("canvas"), 56.0, 450.0))
  expect 30 < (tab.texts(css(".water b"))[0].replace("%", "").to_int() else 0) < 60

  // Scrubbing the rest of the dry border takes more than is left.
  expect is_blue(tab.color_at(css("canvas"), 56.0, 482.0))
  tab.set_gpu_drawing(false)
  swipe(tab, vec2(246, 10), vec2(246, 134))
  for y in [13, 18, 126, 131] { swipe(tab, vec2(10, F32(y)), vec2(246, F32(y))) }
  skip(tab, 125ms)
  expect tab.texts(css(".water")) == ["0% water"]
  expect not is_blue(tab.color_at(css("canvas"), 56.0, 482.0))

  // Now a finger neither darkens the clay nor makes ripples.
  (from, to) = (vec2(20, 30), vec2(20, 40))
  point_at(tab, from.mix(to, 0.5))
  expect is_dry(color(tab, from.mix(to, 0.5)))
  before = colors(tab, from, to)
  tab.pointer_down()
  wait(125ms)
  for k, later in colors(tab, from, to) { expect (later.b - before[k].b).abs() <= 3 }
}

// Drying takes minutes on a test's GPU, so this test and the next each have several cases.
test "a finished carving is left alone by a pinch, clear of the panel, and woken by a tap" {
  set_time_limit(160m)
  tab = open_lesson()
  tab.set_gpu_drawing(false)
  wait(30s)
  tab.click("Call the teacher")
  wait(160s)
  expect becomes_true(40s, () => tab.has_text(css(".caption"), "going on my wall"))
  skip(tab, 500ms)
  (spot, carved) = (vec2(122, 80), counts(tab))
  (first, second) = (pixel_of(tab, spot), pixel_of(tab, spot) + vec2(60, 20))
  untouched = colors(tab, spot - 6, spot + 6)

  // The fingers land together, or the first has a tenth of a second in which to slide.
  for is_together in [true, false] {
    tab.set_gpu_drawing(false)
    land(tab, 1, first)
    if not is_together {
      slide(tab, 1, first - vec2(10, 0))
      wait(100ms)
    }

    land(tab, 2, second)
    slide(tab, 1, first - vec2(60, 20))
    slide(tab, 2, second + vec2(60, 20))
    tab.finger_up(finger: 2)
    wait(500ms)
    slide(tab, 1, first - vec2(90, 20))
    tab.finger_up()
    undo_zoom(tab)

    // One drop anywhere would make him say that it's still wet.
    expect tab.has_text(css(".caption"), "going on my wall")
    expect counts(tab) == carved and colors(tab, spot - 6, spot + 6) == untouched
  }

  // It's clear of his last remark, the count and the buttons.
  for (width, height) in [(780, 390), (390, 780), (1280, 760), (792, 534)] {
    tab.resize(width, height)
    skip(tab, 125ms)
    expect not is_covered(tab, tablet_in_picture(tab))
  }

  // A quick tap wakes imprints.
  land(tab, 1, pixel_of(tab, vec2(132, 90)))
  wait(50ms)
  tab.finger_up()
  skip(tab, 500ms)
  expect counts(tab).0 > 0 and colors(tab, vec2(129, 90), vec2(135, 90)).count(is_damp) > 10
}

test "a late second finger ends the stroke, the mouse paints at once, and a dab is round" {
  set_time_limit(160m)
  tab = open_lesson()
  keep_blank(tab)
  skip(tab, 115s)
  (from, to, beyond) = (vec2(60, 6), vec2(100, 6), vec2(150, 6))
  expect is_dry(color(tab, from)) and is_dry(color(tab, to))

  tab.set_gpu_drawing(false)
  land(tab, 1, pixel_of(tab, from))
  for k in 1..=4 {
    slide(tab, 1, pixel_of(tab, from.mix(to, F32(k) / 4)))
    wait(250ms)
  }

  land(tab, 2, pixel_of(tab, from - vec2(20, 0)))
  slide(tab, 1, pixel_of(tab, beyond))
  tab.finger_up(finger: 2)
  tab.finger_up()
  undo_zoom(tab)
  expect not colors(tab, from - vec2(4, 0), to + vec2(4, 0)).any(is_dry)
  expect colors(tab, to + vec2(7, 0), beyond).count(is_dry) > 36
  expect is_dry(color(tab, from - vec2(20, 0)))

  point_at(tab, vec2(10, 72))
  expect is_dry(color(tab, vec2(10, 72)))
  tab.pointer_down()
  wait(125ms)

  // The dark clay shows between the ripples.
  expect colors(tab, vec2(10, 67), vec2(10, 77)).count(is_damp) > 15
  tab.pointer_up()

  // A dab is seen close up, on clay that has been dry for a minute.
  spot = vec2(68, 126)
  expect is_dry(color(tab, spot))

  // An arrow key moves the view by a tenth of the window.
  var seen = whole(tab)
  tab.set_gpu_drawing(false)
  for _ in 0..2 { tab.click("Zoom in") }
  for _ in 0..10 { tab.press_in(css("canvas"), "left") }
  for _ in 0..10 { tab.press_in(css("canvas"), "down") }
  seen.approach(seen.center, 4, 1)
  seen.drag(Vec2.zero(), seen.window * vec2(1, -1), 1)
  skip(tab, 60s)

  cell = seen.pixels_per_cell()
  center = (spot - seen.camera().top_left) * cell
  around = ring(tab, center, 5.75 * cell)
  land(tab, 1, center)
  tab.finger_up()
  wait(250ms)
  expect ring(tab, center, 5.2 * cell).all(c => c.g < 110)
  for k, later in ring(tab, center, 5.75 * cell) { expect later.g > around[k].g - 20 }
}

test "the teacher marks the tablet with a gold star, and once it's dry a fresh one follows" {
  set_time_limit(160m)
  tab = open_lesson()
  (from, to) = (vec2(224, 23), vec2(244, 23))
  tab.set_gpu_drawing(false)
  expect becomes_true(5s, () => counts(tab).2 > 0)
  tab.click("Call the teacher")
  skip(tab, 8s)
  short = (36_000 - counts(tab).2).with_commas()
  expect tab.is_visible("The teacher: “I asked for 36,000 head. You are {short} short.”")
  expect colors(tab, from, to).all(is_damp)

  skip(tab, 28s)
  expect colors(tab, from, to).any(is_blue) and colors(tab, from, to).any(is_yellow)

  tab.set_gpu_drawing(false)
  wait(150s)
  expect becomes_true(70s, () => tab.has_text(css(".caption"), "Each number"))
}

test "the teacher sends a blank tablet back, and a fresh one follows" {
  set_time_limit(160m)
  tab = open_lesson()
  tab.set_gpu_drawing(false)
  tab.click("Call the teacher")
  wait(8s)
  expect tab.is_visible("The teacher: “I asked for 36,000 head. You are 36,000 short.”")
  wait(7s)
  expect tab.is_visible(
    "The teacher: “There's not one number on it. Fetch fresh clay, and begin again.”"
  )
  wait(4s)
  expect not is_new_lesson(tab)
  wait(2s)
  expect is_new_lesson(tab)
}

test "a fresh tablet waits for a pointer on the mat or on a button, but neither keeps the old one" {
  set_time_limit(160m)
  tab = open_lesson()
  tab.set_gpu_drawing(false)
  tab.click("Call the teacher")
  is_on_mat = each(true, false)
  if is_on_mat { point_at(tab, vec2(-3, -2)) } else { tab.hover("Call the teacher") }
  tab.pointer_down()
  if is_on_mat { point_at(tab, vec2(-3, 4)) }
  wait(22s)
  expect not is_new_lesson(tab)

  tab.pointer_up()
  wait(1s)
  expect is_new_lesson(tab)
}

const another = "“Fresh tablet” begins another."

test "a tablet whose view was moved stays, and the panel says how to get another" {
  set_time_limit(160m)
  tab = open_lesson()
  tab.set_gpu_drawing(false)
  tab.click("Call the teacher")
  tab.click("Zoom in")
  wait(18s)
  expect not tab.is_visible(another)

  wait(22s)
  expect tab.has_text(css(".caption"), "not one number") and tab.is_visible(another)
  expect counts(tab) == (0, 0, 0) and not tab.is_visible("Fire it")

  // There's only clay where a star would be.
  tab.click("Zoom out")
  skip(tab, 0s)
  expect colors(tab, vec2(224, 23), vec2(244, 23)).all(is_damp)

  // The words are inside the panel, which the tablet is clear of, and over nothing else in it.
  tab.set_gpu_drawing(false)
  for width in [280, 390, 500, 501, 741, 860, 861, 2400] {
    tab.resize(width, 500)
    (words, whole_panel) = (tab.bounding_box(css(".another")), tab.bounding_box(css(".panel")))
    expect words.y >= whole_panel.y and words.y + words.height <= 500
    expect words.x >= 0 and words.x + words.width <= whole_panel.width
    others = tab.bounding_boxes(css(".caption, .water b, .count span, .panel button"))
    expect not others.any(box => box.overlaps(words))
  }

  tab.click("Fresh tablet")
  wait(250ms)
  expect is_new_lesson(tab) and not tab.is_visible(another)
}

fn dab(tab: BrowserTab) { swipe(tab, vec2(128, 72), vec2(128, 72)) }

test "a painted tablet stays, even if it took no water, until I choose to start afresh" {
  set_time_limit(160m)
  tab = open_lesson()
  tab.set_gpu_drawing(false)
  tab.click("Call the teacher")
  dab(tab)
  wait(40s)
  expect tab.has_text(css(".caption"), "not one number") and tab.is_visible(another)

  for is_by_escape in [false, true] {
    tab.click(fresh_button())
    expect tab.is_focused("Keep it")
    if is_by_escape { tab.press("escape") } else { tab.click("Keep it") }
    wait(500ms)
    expect not is_asking(tab) and tab.has_text(css(".caption"), "not one number")
    expect tab.texts(css(".water")) == ["100% water"]
  }

  tab.click(fresh_button())
  tab.click("Start afresh")
  wait(250ms)
  expect is_new_lesson(tab) and not tab.is_visible(another)
  expect_one_click_is_enough(tab)
}

test "the second half of a double click or tap on an answer doesn't paint the clay behind it" {
  set_time_limit(160m)
  tab = open_lesson()
  tab.set_gpu_drawing(false)
  dab(tab)
  tab.click(fresh_button())
  if each(true, false) {
    tab.double_click("Start afresh")
  } else {
    box = tab.bounding_box("Start afresh")
    tab.tap("Start afresh")
    wait(125ms)
    land(tab, 1, vec2(F32(box.x + box.width / 2), F32(box.y + box.height / 2)) + 8)
    tab.finger_up()
  }

  wait(250ms)
  expect_one_click_is_enough(tab)
}

test "two presses of Enter or a double click lose nothing, and the lesson goes on while it asks" {
  set_time_limit(160m)
  tab = open_lesson()
  tab.set_gpu_drawing(false)
  wait(10s)
  written = counts(tab).2
  tab.press("tab")
  tab.press("space")
  for _ in 0..4 { tab.press("tab") }
  tab.press("enter")
  expect is_asking(tab)
  tab.press("enter")
  wait(500ms)
  expect not is_asking(tab) and counts(tab).2 >= written > 0

  later = counts(tab).2
  tab.double_click(fresh_button())
  expect becomes_true(5s, () => counts(tab).2 > later) and is_asking(tab)

  // The question is about this tablet, so it goes if that does.
  tab.lose_gpu()
  wait(250ms)
  expect not is_asking(tab)
}

test "the view opens close to the clay, and the buttons and the wheel zoom it" {
  set_time_limit(160m)
  tab = open_lesson(is_view_still: false)
  expect is_damp(color(tab, vec2(258, 20)))
  for _ in 0..3 { tab.click("Zoom out") }
  skip(tab, 125ms)
  expect is_shadow(color(tab, vec2(258, 20)))

  tab.scroll_by(css("canvas"), 0.0, -300.0)
  skip(tab, 125ms)
  expect is_damp(color(tab, vec2(258, 20)))

  tab.scroll_by(css("canvas"), 0.0, 300.0)
  skip(tab, 125ms)
  expect is_shadow(color(tab, vec2(258, 20)))
}

test "the arrow keys move the view after a button has zoomed it" {
  set_time_limit(160m)
  tab = open_lesson()
  tab.set_gpu_drawing(false)
  tab.click("Zoom in")
  skip(tab, 0s)
  expect is_damp(color(tab, vec2(258, 20)))

  tab.set_gpu_drawing(false)
  for _ in 0..6 { tab.press("right") }
  skip(tab, 0s)
  expect is_shadow(color(tab, vec2(258, 20)))
}

test "the keys that move the view work wherever the focus is" {
  set_time_limit(160m)
  tab = open_lesson()

  // At first nothing has it, and then each stop for the Tab key does in turn.
  for _ in 0..=tab.count(css("canvas, button")) {
    tab.press("+")
    skip(tab, 0s)
    expect is_damp(color(tab, vec2(258, 20)))

    tab.set_gpu_drawing(false)
    for _ in 0..6 { tab.press("right") }
    skip(tab, 0s)
    expect is_shadow(color(tab, vec2(258, 20)))

    tab.set_gpu_drawing(false)
    tab.press("0")
    tab.press("tab")
  }
}

test "the view stays close under a held finger, and draws back once that's lifted" {
  set_time_limit(160m)
  tab = open_lesson(is_view_still: false)

  // The director shows the teacher the whole tablet.
  tab.click("Call the teacher")
  land(tab, 1, vec2(400, 200))
  skip(tab, 5s)
  expect is_damp(color(tab, vec2(258, 20)))

  tab.finger_up()
  skip(tab, 5500ms)
  expect colors(tab, vec2(259, 10), vec2(259, 130)).all(is_shadow)
}

// What the water does is in controls.tests, where drying is quicker.
test "the ripples stay under a mouse or the keyboard's fingertip that's held while the view moves" {
  set_time_limit(160m)
  tab = open_lesson()
  tab.set_gpu_drawing(false)
  tab.press("tab")
  for _ in 0..20 { tab.press("shift+down") }
  box = tab.bounding_box(css(".fingertip"))
  pixel = vec2(F32(box.x + box.width / 2), F32(box.y + box.height / 2))
  for is_mouse in [false, true] {
    tab.point_at(css("canvas"), pixel.x, pixel.y)
    if is_mouse { tab.pointer_down() } else { tab.key_down("space") }
    for _ in 0..2 { tab.press("+") }
    skip(tab, 0s)
    expect has_ripples(tab, pixel)

    if is_mouse { tab.pointer_up() } else { tab.key_up("space") }
    wait(125ms)
    expect not has_ripples(tab, pixel)
    tab.set_gpu_drawing(false)
    tab.press("0")
  }
}

test "a touch that the browser takes for itself leaves no mark" {
  set_time_limit(160m)
  tab = open_lesson()
  before = colors(tab, quiet_from, quiet_to)
  land(tab, 1, pixel_of(tab, quiet_from))
  slide(tab, 1, pixel_of(tab, quiet_to))
  tab.cancel_touch()
  skip(tab, 375ms)
  expect smeared_places(tab, before) == 0

  land(tab, 1, pixel_of(tab, quiet_from))
  slide(tab, 1, pixel_of(tab, quiet_to))
  tab.finger_up()
  skip(tab, 375ms)
  expect smeared_places(tab, before) > 30
}

test "someone with only a keyboard can aim a fingertip and draw a stroke" {
  set_time_limit(160m)
  tab = open_lesson()
  before = colors(tab, quiet_from, quiet_to)
  tab.set_gpu_drawing(false)
  expect not tab.is_visible(css(".fingertip"))

  // It starts in the middle, and goes two cells for each press.
  tab.press("tab")
  for _ in 0..26 { tab.press("shift+down") }
  for _ in 0..19 { tab.press("shift+left") }
  tab.key_down("space")
  for _ in 0..25 { tab.press("left") }
  tab.key_up("space")
  skip(tab, 0s)
  expect smeared_places(tab, before) > 30

  // Once Space is let go, a plain arrow leaves the fingertip where it is.
  tab.set_gpu_drawing(false)
  tab.press("left")
  box = tab.bounding_box(css(".fingertip"))
  middle = vec2(F32(box.x + box.width / 2), F32(box.y + box.height / 2))
  expect (middle - pixel_of(tab, vec2(40, 124))).length() < 2

  // It lifts if the focus leaves while Space is held, so a plain arrow no longer drags it.
  tab.key_down("space")
  tab.press("tab")
  expect not tab.is_visible(css(".fingertip"))
  tab.key_up("space")
  tab.press("shift+tab")
  tab.press("left")
  expect tab.bounding_box(css(".fingertip")) == box

  expect tab.has_text(css(".for-keys p"), "Hold Space")
  wait(8s)
  expect not tab.is_visible(css(".for-keys p"))
}

test "in a window of any shape, the view leaves room for all of the panel, whatever it says" {
  set_time_limit(160m)
  tab = open_lesson()
  tab.set_gpu_drawing(false)

  // After 13 seconds, the hint and the count are both longer.
  for pause in [0s, 13s] {
    wait(pause)
    for width in [280, 320, 480, 481, 501, 640, 741, 860, 861, 1000, 2400] {
      for height in [240, 390, 600, 1200] {
        tab.resize(width, height)
        corner = pixel_of(tab, Vec2.zero())
        size = pixel_of(tab, vec2(256, 144)) - corner
        tablet = BoundingBox { x: corner.x, y: corner.y, width: size.x, height: size.y }
        expect not is_covered(tab, tablet)
        parts = tab.bounding_boxes(css(".panel p, .panel button"))
        expect parts.all(box => box.x >= 0 and box.x + box.width <= F64(width))
      }
    }
  }
}

test "a lesson starts again after the browser takes the GPU away" {
  set_time_limit(160m)
  tab = open_lesson()
  tab.lose_gpu()
  skip(tab, 12s)
  expect counts(tab).0 > 100
}

test "the panel fits on a touch screen too, where its buttons are larger" {
  set_time_limit(160m)
  tab = open_lesson(has_touch_screen: each(false, true))
  tab.set_gpu_drawing(false)
  expect_panel_to_fit(tab)
}
