// When a tablet goes, by itself or on "Fresh tablet".
import shading { vec2 }
import test_tabs { becomes_true, css, wait }
import ../testing/buttons {
  counts, expect_one_click_is_enough, fresh_button, is_asking, is_new_lesson,
}
import ../testing/colors { colors, is_damp }
import ../testing/pointers { dab, land, point_at }
import ../testing/tabs { open_lesson, skip }

with test_tabs

test "the teacher sends a blank tablet back, and a fresh one follows" {
  set_time_limit(160m)
  tab = open_lesson()
  tab.set_gpu_drawing(false)
  tab.click("Call the teacher")
  wait(8s)
  expect tab.is_visible("The teacher: “I asked for 36,000 head. You are 36,000 short.”")
  wait(7s)
  expect tab.is_visible(
    "The teacher: “There's not one number on it. Fetch fresh clay, and begin again.”"
  )
  wait(4s)
  expect not is_new_lesson(tab)
  wait(2s)
  expect is_new_lesson(tab)
}

test "a fresh tablet waits for a pointer on the mat or on a button, but neither keeps the old one" {
  set_time_limit(160m)
  tab = open_lesson()
  tab.set_gpu_drawing(false)
  tab.click("Call the teacher")
  is_on_mat = each(true, false)
  if is_on_mat { point_at(tab, vec2(-3, -2)) } else { tab.hover("Call the teacher") }
  tab.pointer_down()
  if is_on_mat { point_at(tab, vec2(-3, 4)) }
  wait(22s)
  expect not is_new_lesson(tab)

  tab.pointer_up()
  wait(1s)
  expect is_new_lesson(tab)
}

const another = "“Fresh tablet” begins another."

test "a tablet whose view was moved stays, and the panel says how to get another" {
  set_time_limit(160m)
  tab = open_lesson()
  tab.set_gpu_drawing(false)
  tab.click("Call the teacher")
  tab.click("Zoom in")
  wait(18s)
  expect not tab.is_visible(another)

  wait(22s)
  expect tab.has_text(css(".caption"), "not one number") and tab.is_visible(another)
  expect counts(tab) == (0, 0, 0) and not tab.is_visible("Fire it")

  // There's only clay where a star would be.
  tab.click("Zoom out")
  skip(tab, 0s)
  expect colors(tab, vec2(224, 23), vec2(244, 23)).all(is_damp)

  // The words are inside the panel, which the tablet is clear of, and over nothing else in it.
  tab.set_gpu_drawing(false)
  for width in [280, 390, 500, 501, 741, 860, 861, 2400] {
    tab.resize(width, 500)
    (words, whole_panel) = (tab.bounding_box(css(".another")), tab.bounding_box(css(".panel")))
    expect words.y >= whole_panel.y and words.y + words.height <= 500
    expect words.x >= 0 and words.x + words.width <= whole_panel.width
    others = tab.bounding_boxes(css(".caption, .water b, .count span, .panel button"))
    expect not others.any(box => box.overlaps(words))
  }

  tab.click("Fresh tablet")
  wait(250ms)
  expect is_new_lesson(tab) and not tab.is_visible(another)
}

test "a painted tablet stays, even if it took no water, until I choose to start afresh" {
  set_time_limit(160m)
  tab = open_lesson()
  tab.set_gpu_drawing(false)
  tab.click("Call the teacher")
  dab(tab)
  wait(40s)
  expect tab.has_text(css(".caption"), "not one number") and tab.is_visible(another)

  for is_by_escape in [false, true] {
    tab.click(fresh_button())
    expect tab.is_focused("Keep it")
    if is_by_escape { tab.press("escape") } else { tab.click("Keep it") }
    wait(500ms)
    expect not is_asking(tab) and tab.has_text(css(".caption"), "not one number")
    expect tab.texts(css(".water")) == ["100% water"]
  }

  tab.click(fresh_button())
  tab.click("Start afresh")
  wait(250ms)
  expect is_new_lesson(tab) and not tab.is_visible(another)
  expect_one_click_is_enough(tab)
}

test "the second half of a double click or tap on an answer doesn't paint the clay behind it" {
  set_time_limit(160m)
  tab = open_lesson()
  tab.set_gpu_drawing(false)
  dab(tab)
  tab.click(fresh_button())
  if each(true, false) {
    tab.double_click("Start afresh")
  } else {
    box = tab.bounding_box("Start afresh")
    tab.tap("Start afresh")
    wait(125ms)
    land(tab, 1, vec2(F32(box.x + box.width / 2), F32(box.y + box.height / 2)) + 8)
    tab.finger_up()
  }

  wait(250ms)
  expect_one_click_is_enough(tab)
}

test "two presses of Enter or a double click lose nothing, and the lesson goes on while it asks" {
  set_time_limit(160m)
  tab = open_lesson()
  tab.set_gpu_drawing(false)
  wait(10s)
  written = counts(tab).2
  tab.press("tab")
  tab.press("space")
  for _ in 0..4 { tab.press("tab") }
  tab.press("enter")
  expect is_asking(tab)
  tab.press("enter")
  wait(500ms)
  expect not is_asking(tab) and counts(tab).2 >= written > 0

  later = counts(tab).2
  tab.double_click(fresh_button())
  expect becomes_true(5s, () => counts(tab).2 > later) and is_asking(tab)

  // The question is about this tablet, so it goes if that does.
  tab.lose_gpu()
  wait(250ms)
  expect not is_asking(tab)
}
