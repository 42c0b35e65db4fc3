// "Fire it", from the click until the tablet is on the wall.
import shading { vec2 }
import test_tabs { becomes_true, css, wait }
import ../testing/buttons {
  counts, expect_tipping_to_be_idle, fresh_button, is_asking, is_new_lesson,
}
import ../testing/colors {
  colors, is_blue, is_glowing, is_terracotta, is_yellow, quiet_from, quiet_to, scan, smeared_places,
}
import ../testing/layout { expect_panel_to_fit, pixel_of }
import ../testing/pointers { land, slide, swipe }
import ../testing/samples { Sample }
import ../testing/tabs { earn_star, open_lesson, skip }
import ../testing/walls { facts, key_of, open_tablet, open_wall, wall_is_full }

with test_tabs

// Each firing takes a minute or two on a test's GPU, so these tests have several cases each.
test "a wet tablet is fired under a held finger, and from that click nothing spoils it" {
  set_time_limit(160m)
  tab = open_lesson()
  tab.set_gpu_drawing(false)
  wait(20s)
  tab.click("Call the teacher")
  wait(25s)
  written = counts(tab).2
  expect not tab.is_visible("Fire it")
  wait(10s)
  expect counts(tab).0 > 0

  // The finger is on the dry rim, where it takes water all the time.
  land(tab, 1, pixel_of(tab, vec2(30, 5)))
  slide(tab, 1, pixel_of(tab, vec2(220, 5)))
  wait(500ms)
  water = tab.texts(css(".water"))
  expect water != ["100% water"]
  tab.double_click("Fire it")
  expect not tab.is_visible("Fire it")
  slide(tab, 1, pixel_of(tab, vec2(220, 139)))
  slide(tab, 1, pixel_of(tab, vec2(30, 139)))
  tab.finger_up()
  tab.press_in(fresh_button(), "enter")
  expect_tipping_to_be_idle(tab)
  for _ in 0..20 {
    swipe(tab, vec2(10, 72), vec2(246, 72))
    wait(250ms)
    (moving, set, count) = counts(tab)
    expect moving + set == count == written and not is_asking(tab)
  }

  expect counts(tab) == (0, written, written)

  // This rim faces away from the sun, so it's only bright while it glows.
  (top, bottom) = (vec2(253, 50), vec2(253, 90))
  skip(tab, 0s)
  expect colors(tab, top, bottom).all(is_glowing)

  skip(tab, 2750ms)
  expect tab.is_visible("The teacher: “Now no wet finger can spoil it.”")
  expect not colors(tab, top, bottom).any(is_glowing)
  expect colors(tab, vec2(80, 72), vec2(180, 72)).count(is_terracotta) > 20
  star = colors(tab, vec2(224, 23), vec2(244, 23))
  expect star.any(is_blue) and star.any(is_yellow)

  fired = scan(tab)
  expect_tipping_to_be_idle(tab)
  swipe(tab, vec2(10, 72), vec2(246, 72))
  skip(tab, 2m)
  expect scan(tab) == fired and tab.texts(css(".water")) == water

  tab.set_gpu_drawing(false)
  listed = open_wall(tab)
  expect listed.size == 1 and listed[0].starts_with("{written.with_commas()} head")
  open_tablet(tab, 1)
  expect facts(tab)[..2] == [written, 36_000 - written] and facts(tab)[2..7].sum() == written
  expect water == ["{facts(tab)[7]}% water"]
  for _ in 0..2 { tab.press("escape") }

  // It's on the wall, so one click is enough.
  tab.click(fresh_button())
  skip(tab, 750ms)
  expect is_new_lesson(tab) and tab.texts(css(".water")) == ["100% water"]
  before = colors(tab, quiet_from, quiet_to)
  swipe(tab, quiet_from, quiet_to)
  wait(125ms)
  expect smeared_places(tab, before) > 30
}

const not_hung = "It couldn't be hung on the wall."

test "a tablet that the browser won't store stays on the mat, until it's hung on another try" {
  set_time_limit(160m)
  tab = open_lesson(has_touch_screen: true)
  older = Sample(1, [5]).to_bytes()
  for day in 1..=11 { tab.store_file(key_of(day), older) }
  earn_star(tab)
  tab.set_storage_full(true)
  tab.click("Fire it")
  wait(8s)
  expect tab.is_visible(not_hung) and tab.has_text(css(".caption"), "no wet finger")

  tab.click("Save picture")
  expect becomes_true(5s, () => tab.downloads().size == 1)

  expect_panel_to_fit(tab)
  tab.click(fresh_button())
  tab.click("Keep it")
  tab.click("Try again")
  expect tab.is_visible(not_hung)

  // Another tab has taken the last place meanwhile.
  tab.set_storage_full(false)
  tab.store_file(key_of(12), older)
  tab.click("Try again")
  expect tab.is_visible(wall_is_full) and tab.is_visible(not_hung)

  tab.store_file(key_of(12), none)
  tab.double_click("Try again")
  expect not tab.is_visible(wall_is_full) and not tab.is_visible(not_hung)
  for day in 1..=11 { expect tab.stored_file(key_of(day))?.body == older }
  expect open_wall(tab).size == 12
  tab.press("escape")

  tab.click(fresh_button())
  wait(250ms)
  expect is_new_lesson(tab)
}
