// When a tablet goes, by itself or on "Fresh tablet".
import shading { vec2 }
import test_tabs { becomes_true, css, wait }
import ../testing/buttons {
  counts, expect_one_click_is_enough, fresh_button, is_asking, is_new_lesson,
}
import ../testing/colors { colors, is_damp }
import ../testing/layout { expect_panel_to_fit, middle_of }
import ../testing/pointers { dab, land, point_at }
import ../testing/tabs { open_lesson, skip }

with test_tabs

test "the teacher sends a blank tablet back, and a fresh one follows" {
  set_time_limit(160m)
  tab = open_lesson()
  tab.set_gpu_drawing(false)
  tab.click("Call the teacher")
  wait(8s)
  expect tab.is_visible("The teacher: “I asked for 36,000 head. You are 36,000 short.”")
  wait(7s)
  expect tab.is_visible(
    "The teacher: “There's not one number on it. Fetch fresh clay, and begin again.”"
  )
  wait(4s)
  expect not is_new_lesson(tab)
  wait(2s)
  expect is_new_lesson(tab)
}

test "a fresh tablet waits for a pointer on the mat or on a button, but neither keeps the old one" {
  set_time_limit(160m)
  tab = open_lesson()
  tab.set_gpu_drawing(false)
  tab.click("Call the teacher")
  is_on_mat = each(true, false)
  if is_on_mat { point_at(tab, vec2(-3, -2)) } else { tab.hover("Call the teacher") }
  tab.pointer_down()
  if is_on_mat { point_at(tab, vec2(-3, 4)) }
  wait(22s)
  expect not is_new_lesson(tab)

  tab.pointer_up()
  wait(1s)
  expect is_new_lesson(tab)
}

const another = "“Fresh tablet” begins another."

test "a tablet whose view was moved stays, and the panel says how to get another" {
  set_time_limit(160m)
  tab = open_lesson()
  tab.set_gpu_drawing(false)
  tab.click("Call the teacher")
  tab.click("Zoom in")
  wait(18s)
  expect not tab.is_visible(another)

  wait(22s)
  expect tab.has_text(css(".caption"), "not one number") and tab.is_visible(another)
  expect counts(tab) == (0, 0, 0) and not tab.is_visible("Fire it")

  // There's only clay where a star would be.
  tab.click("Zoom out")
  skip(tab, 0s)
  expect colors(tab, vec2(224, 23), vec2(244, 23)).all(is_damp)

  tab.set_gpu_drawing(false)
  expect_panel_to_fit(tab)
  tab.click("Fresh tablet")
  wait(250ms)
  expect is_new_lesson(tab) and not tab.is_visible(another)
}

test "a painted tablet stays, even if it took no water, until I choose to start afresh" {
  set_time_limit(160m)
  tab = open_lesson()
  tab.set_gpu_drawing(false)
  tab.click("Call the teacher")
  dab(tab)
  wait(40s)
  expect tab.has_text(css(".caption"), "not one number") and tab.is_visible(another)

  for is_by_escape in [false, true] {
    tab.click(fresh_button())
    expect tab.is_focused("Keep it")
    if is_by_escape { tab.press("escape") } else { tab.click("Keep it") }
    wait(500ms)
    expect not is_asking(tab) and tab.has_text(css(".caption"), "not one number")
    expect tab.texts(css(".water")) == ["100% water"]
  }

  tab.click(fresh_button())
  tab.click("Start afresh")
  wait(250ms)
  expect is_new_lesson(tab) and not tab.is_visible(another)
  expect_one_click_is_enough(tab)
}

test "the second half of a double click or tap on an answer doesn't paint the clay behind it" {
  set_time_limit(160m)
  tab = open_lesson()
  tab.set_gpu_drawing(false)
  dab(tab)
  tab.click(fresh_button())
  if each(true, false) {
    tab.double_click("Start afresh")
  } else {
    middle = middle_of(tab.bounding_box("Start afresh"))
    tab.tap("Start afresh")
    wait(125ms)
    land(tab, 1, middle + 8)
    tab.finger_up()
  }

  wait(250ms)
  expect_one_click_is_enough(tab)
}

test "two presses of Enter or a double click lose nothing, and the lesson goes on while it asks" {
  set_time_limit(160m)
  tab = open_lesson()
  tab.set_gpu_drawing(false)
  wait(10s)
  written = counts(tab).2
  tab.press("tab")
  tab.press("space")
  for _ in 0..4 { tab.press("tab") }
  tab.press("enter")
  expect is_asking(tab)
  tab.press("enter")
  wait(500ms)
  expect not is_asking(tab) and counts(tab).2 >= written > 0

  later = counts(tab).2
  tab.double_click(fresh_button())
  expect becomes_true(5s, () => counts(tab).2 > later) and is_asking(tab)

  // The question is about this tablet, so it goes if that does.
  tab.lose_gpu()
  wait(250ms)
  expect not is_asking(tab)
}
