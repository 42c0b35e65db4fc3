import shading { vec2 }
import test_tabs { BrowserTab, css, wait }
import ./helpers {
  color, counts, earn_star, fresh_button, is_asking, is_damp, is_new_lesson, is_terracotta,
  is_yellow, key_of, label, labels, open_lesson, open_wall, skip, small_picture, wall_is_full,
}
import ./samples { Sample }

with test_tabs

test "an empty wall says how to earn a tablet, and the lesson waits behind it, unpainted" {
  set_time_limit(160m)
  tab = open_lesson(is_view_still: false)
  skip(tab, 10s)
  expect open_wall(tab).is_empty()
  expect tab.has_text(css(".wall"), "once the teacher has painted his star, choose “Fire it”")
  (_, set, written) = counts(tab)
  expect is_damp(color(tab, vec2(258, 20)))

  tab.point_at(css(".wall"), 100.0, 300.0)
  tab.pointer_down()
  tab.point_at(css(".wall"), 700.0, 320.0)
  tab.pointer_up()
  tab.press("0")
  wait(1m)
  tab.press("escape")
  expect tab.count(css(".wall")) == 0 and tab.is_focused("The wall")

  // The lesson goes on at once, so he may have pressed one more wedge. The director is still close.
  expect written <= counts(tab).2 <= written + 600 and set <= counts(tab).1 < set + 10
  expect is_new_lesson(tab) and tab.texts(css(".water")) == ["100% water"]
  expect is_damp(color(tab, vec2(258, 20)))

  tab.set_gpu_drawing(false)
  wait(2s)
  expect counts(tab).2 > written + 600

  // The second half of this click falls on the clay.
  _ = open_wall(tab)
  tab.double_click("Close")
  tab.click(fresh_button())
  wait(500ms)
  expect not is_asking(tab) and counts(tab) == (0, 0, 0)
}

test "broken tablets keep their places undrawn, and harm no other" {
  set_time_limit(160m)
  tab = open_lesson()
  var miscounted = Sample(3, [30])
  for day in 1..=3 {
    tab.store_file(key_of(day), Sample(day, [day * 10]).to_bytes())
  }

  expect open_wall(tab) == [label(30, 3), label(20, 2), label(10, 1)]
  middle = small_picture(tab, 2)
  expect middle.count(is_terracotta) > 20 and middle.any(is_yellow)

  miscounted.imprints.truncate(29)
  tab.store_file(key_of(3), miscounted.to_bytes())
  tab.store_file(key_of(1), Sample(1, [10]).to_bytes()[..50_000])
  tab.reload()
  wait(125ms)
  expect open_wall(tab) == ["Broken", label(20, 2), "Broken"]
  expect tab.count(css(".wall canvas")) == 1 and small_picture(tab, 2) == middle

  tab.press("escape")
  earn_star(tab)
  tab.click("Fire it")
  wait(8s)
  listed = open_wall(tab)
  expect listed[0].starts_with("{counts(tab).2} head Mar 1, 2027")
  expect listed[1..] == ["Broken", label(20, 2), "Broken"]

  tab.click(take_down_button(2))
  tab.click("Take it down")
  expect labels(tab) == [listed[0], label(20, 2), "Broken"]
}

fn take_down_button(place: Int) -> Text { css(".wall li:nth-child({place}) > button") }

test "a full wall fires nothing until I take a tablet down, which takes that one alone" {
  set_time_limit(160m)
  tab = open_lesson()
  for day in 1..=12 { tab.store_file(key_of(day), Sample(day, [day]).to_bytes()) }
  earn_star(tab)
  tab.click("Fire it")
  wait(5500ms)
  expect tab.is_visible(wall_is_full) and counts(tab).0 > 0

  var listed = List.filled_by(12, k => label(12 - k, 12 - k))
  expect open_wall(tab) == listed
  tab.click(take_down_button(5))
  expect tab.is_focused("Leave it")
  tab.press("enter")
  expect labels(tab) == listed

  tab.press("enter")
  tab.double_click("Take it down")
  listed.remove(4)
  expect labels(tab) == listed

  tab.press("escape")
  expect not tab.is_visible(wall_is_full)
  tab.click("Fire it")
  wait(1s)
  tab.press_in("The wall", "enter")
  expect tab.count(css(".wall")) == 0
  wait(7s)
  expect open_wall(tab)[1..] == listed and labels(tab)[0].contains("Mar 1, 2027")

  tab.click(take_down_button(1))
  tab.click("Take it down")
  expect labels(tab) == listed
  tab.press("escape")
  expect not tab.is_visible("Fire it")
  tab.click(fresh_button())
  expect is_asking(tab)
}
