// "Tip the bowl" and its question. What the water does is in splash.tests, where drying is quicker.
import shading { vec2 }
import test_tabs { BrowserTab, becomes_true, css, wait }
import ../testing/buttons {
  counts, expect_one_click_is_enough, expect_tipping_to_be_idle, fresh_button, is_asking_to_tip,
  is_new_lesson, water,
}
import ../testing/colors { changes, colors, is_blue, quiet_from, quiet_to, smeared_places }
import ../testing/layout { expect_panel_to_fit, middle_of, pixel_of, whole }
import ../testing/pointers { land, point_at, slide }
import ../testing/tabs { earn_star, open_lesson, skip }

with test_tabs

test "Enter, Escape and a double click on the answer all keep the water, and paint nothing" {
  set_time_limit(160m)
  tab = open_lesson()
  tab.set_gpu_drawing(false)
  for key in ["enter", "escape"] {
    tab.press_in("Tip the bowl", "enter")
    expect is_asking_to_tip(tab) and tab.is_focused("Keep the water")
    tab.press(key)
    expect not is_asking_to_tip(tab) and tab.is_focused("Tip the bowl")
  }

  // The lesson goes on while it asks.
  tab.double_click("Tip the bowl")
  expect becomes_true(5s, () => counts(tab).2 > 0) and is_asking_to_tip(tab)
  tab.double_click("Keep the water")
  wait(250ms)
  expect water(tab) == "100% water"
  expect_one_click_is_enough(tab)
}

test "a double click on “Tip it” empties the bowl and makes no furrow, and the tablet is painted" {
  set_time_limit(160m)
  tab = open_lesson()
  expect is_blue(tab.color_at(css("canvas"), 56.0, 482.0))
  tab.set_gpu_drawing(false)
  tab.click("Tip the bowl")
  spot = whole(tab).under(middle_of(tab.bounding_box("Tip it")))
  before = colors(tab, spot, spot + vec2(8, 0))

  // Only a press that slips could make a furrow.
  tab.double_click("Tip it")
  tab.pointer_down()
  point_at(tab, spot + vec2(8, 0))
  tab.pointer_up()
  skip(tab, 125ms)
  expect changes(before, colors(tab, spot, spot + vec2(8, 0))).all(change => change.g >= -3)
  expect water(tab) == "0% water" and not is_blue(tab.color_at(css("canvas"), 56.0, 482.0))

  tab.set_gpu_drawing(false)
  expect_tipping_to_be_idle(tab)
  tab.click(fresh_button())
  tab.click("Start afresh")
  wait(500ms)
  expect water(tab) == "100% water"

  // It works again, and by the keyboard alone.
  tab.press_in("Tip the bowl", "space")
  tab.press("tab")
  tab.press("enter")
  wait(250ms)
  expect water(tab) == "0% water"
}

test "a blank tablet isn't replaced while I'm asked, and stays afterward only if I tip the bowl" {
  set_time_limit(160m)
  tab = open_lesson()
  tab.set_gpu_drawing(false)
  tab.click("Call the teacher")
  tab.click("Tip the bowl")
  wait(25s)
  expect is_asking_to_tip(tab) and tab.has_text(css(".caption"), "not one number")

  is_tipped = each(false, true)
  tab.click(if is_tipped { "Tip it" } else { "Keep the water" })
  wait(1s)
  expect is_new_lesson(tab) == not is_tipped
  expect water(tab) == if is_tipped { "0% water" } else { "100% water" }
}

test "the question goes if its tablet is lost with the GPU, and the next one has a full bowl" {
  set_time_limit(160m)
  tab = open_lesson()
  tab.set_gpu_drawing(false)
  tab.click("Tip the bowl")
  expect is_asking_to_tip(tab)
  tab.lose_gpu()
  wait(250ms)
  expect not is_asking_to_tip(tab)
  wait(7s)
  expect is_new_lesson(tab) and water(tab) == "100% water"
}

test "a stroke that's under way ends as I'm asked" {
  set_time_limit(160m)
  tab = open_lesson()
  before = colors(tab, quiet_from, quiet_to)
  tab.set_gpu_drawing(false)
  to = pixel_of(tab, quiet_to)
  land(tab, 1, pixel_of(tab, quiet_from - vec2(8, 0)))
  wait(375ms)
  tab.press_in("Tip the bowl", "enter")
  tab.press("escape")
  slide(tab, 1, to)
  tab.finger_up()
  skip(tab, 125ms)
  expect smeared_places(tab, before) == 0
}

// Waits for "Fire it", which mustn't move the button, or crowd the panel.
fn expect_room_beside_fire_it(tab: BrowserTab) {
  place = tab.bounding_box("Tip the bowl")
  earn_star(tab)
  expect tab.is_visible("Fire it") and tab.bounding_box("Tip the bowl").x == place.x
  expect_panel_to_fit(tab)
}

test "the button fits beside “Fire it”, and darkens dry clay that's out of view" {
  set_time_limit(160m)
  tab = open_lesson()
  expect_room_beside_fire_it(tab)

  // By now the sun has dried the outer three cells.
  (from, to) = (vec2(100, 2.9), vec2(160, 2.9))
  skip(tab, 4s)
  dried = colors(tab, from, to)
  tab.set_gpu_drawing(false)
  for _ in 0..3 { tab.click("Zoom in") }
  for label in ["Tip the bowl", "Tip it"] { tab.click(label) }
  wait(125ms)
  tab.press("0")
  skip(tab, 0s)
  expect changes(dried, colors(tab, from, to)).all(change => change.g < -30)
}

test "it fits on a touch screen too, where a tipped tablet can be fired at once" {
  set_time_limit(160m)
  tab = open_lesson(has_touch_screen: true)
  expect_room_beside_fire_it(tab)

  tab.resize(280, 534)
  for label in ["Tip the bowl", "Tip it", "Fire it"] { tab.tap(label) }
  wait(250ms)
  expect water(tab) == "0% water" and tab.is_visible("The tablet is in the kiln.")
}
