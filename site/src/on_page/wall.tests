// What the wall lists, and a tablet that's open on it.
import shading { vec2 }
import test_tabs { BrowserTab, TestColor, becomes_true, css, wait }
import ../testing/buttons { counts, fresh_button, is_asking, is_new_lesson }
import ../testing/colors { color, is_damp, is_terracotta, is_yellow }
import ../testing/samples { Sample, largest }
import ../testing/tabs { earn_star, open_lesson, skip }
import ../testing/walls {
  close_up_color, facts, hang, is_mat, key_of, label, labels, open_tablet, open_wall, shows_mat,
  take_down_button, wall_is_full,
}

with test_tabs

test "an empty wall says how to earn a tablet, and the lesson waits behind it, unpainted" {
  set_time_limit(160m)
  tab = open_lesson(is_view_still: false)
  skip(tab, 10s)
  expect open_wall(tab).is_empty()
  expect tab.has_text(css(".wall"), "once the teacher has painted his star, choose “Fire it”")
  (_, set, written) = counts(tab)
  expect is_damp(color(tab, vec2(258, 20)))

  tab.point_at(css(".wall"), 100.0, 300.0)
  tab.pointer_down()
  tab.point_at(css(".wall"), 700.0, 320.0)
  tab.pointer_up()
  tab.press("0")
  wait(1m)
  tab.press("escape")
  expect tab.count(css(".wall")) == 0 and tab.is_focused("The wall")

  // The lesson goes on at once, so he may have pressed one more wedge. The director is still close.
  expect written <= counts(tab).2 <= written + 600 and set <= counts(tab).1 < set + 10
  expect is_new_lesson(tab) and tab.texts(css(".water")) == ["100% water"]
  expect is_damp(color(tab, vec2(258, 20)))

  tab.set_gpu_drawing(false)
  wait(2s)
  expect counts(tab).2 > written + 600

  // The second half of this click falls on the clay.
  _ = open_wall(tab)
  tab.double_click("Close")
  tab.click(fresh_button())
  wait(500ms)
  expect not is_asking(tab) and counts(tab) == (0, 0, 0)
}

// The colors along a line of one tablet on the wall, which crosses its writing and its star.
fn small_picture(tab: BrowserTab, place: Int) -> List<TestColor> {
  canvas = css(".wall li:nth-child({place}) canvas")
  box = tab.bounding_box(canvas)
  var found = List<TestColor>()
  for k in 0..40 {
    found.push(tab.color_at(canvas, box.width * F64(k) / 40, box.height * 0.11))
  }

  found
}

test "broken tablets keep their places undrawn, and harm no other" {
  set_time_limit(160m)
  tab = open_lesson()
  var miscounted = Sample(3, [30])
  for day in 1..=3 { hang(tab, day, day * 10) }

  expect open_wall(tab) == [label(30, 3), label(20, 2), label(10, 1)]
  middle = small_picture(tab, 2)
  expect middle.count(is_terracotta) > 20 and middle.any(is_yellow)

  miscounted.imprints.truncate(29)
  tab.store_file(key_of(3), miscounted.to_bytes())
  tab.store_file(key_of(1), Sample(1, [10]).to_bytes()[..50_000])
  tab.reload()
  wait(125ms)
  expect open_wall(tab) == ["Broken", label(20, 2), "Broken"]
  expect tab.count(css(".wall canvas")) == 1 and small_picture(tab, 2) == middle

  tab.press("escape")
  earn_star(tab)
  tab.click("Fire it")
  wait(8s)
  listed = open_wall(tab)
  expect listed[0].starts_with("{counts(tab).2} head Mar 1, 2027")
  expect listed[1..] == ["Broken", label(20, 2), "Broken"]

  tab.click(take_down_button(2))
  tab.click("Take it down")
  expect labels(tab) == [listed[0], label(20, 2), "Broken"]
}

test "a full wall fires nothing until I take a tablet down, which takes that one alone" {
  set_time_limit(160m)
  tab = open_lesson()
  for day in 1..=12 { hang(tab, day, day) }
  earn_star(tab)
  tab.click("Fire it")
  wait(5500ms)
  expect tab.is_visible(wall_is_full) and counts(tab).0 > 0

  var listed = List.filled_by(12, k => label(12 - k, 12 - k))
  expect open_wall(tab) == listed
  tab.click(take_down_button(5))
  expect tab.is_focused("Leave it")
  tab.press("enter")
  expect labels(tab) == listed

  tab.press("enter")
  tab.double_click("Take it down")
  listed.remove(4)
  expect labels(tab) == listed

  tab.press("escape")
  expect not tab.is_visible(wall_is_full)
  tab.click("Fire it")
  wait(1s)
  tab.press_in("The wall", "enter")
  expect tab.count(css(".wall")) == 0
  wait(7s)
  expect open_wall(tab)[1..] == listed and labels(tab)[0].contains("Mar 1, 2027")

  tab.click(take_down_button(1))
  tab.click("Take it down")
  expect labels(tab) == listed
  tab.press("escape")
  expect not tab.is_visible("Fire it")
  tab.click(fresh_button())
  expect is_asking(tab)
}

test "a new tablet is listed first, even if the clock has been set back since the last" {
  set_time_limit(160m)
  tab = open_lesson()

  // This key has the same time in it as the tablet has, which is noon on 1 January 2028.
  tab.store_file("wall/01aa28d0-2e00-7000-8000-000000000000", Sample(366, [10]).to_bytes())
  earn_star(tab)
  tab.click("Fire it")
  wait(8s)
  listed = open_wall(tab)
  expect listed[0].starts_with("{counts(tab).2} head Mar 1, 2027")
  expect listed[1..] == ["10 head Jan 1, 2028, 12:00 PM"]
}

test "an open tablet has its label, and is zoomed and moved by any pointer or the keys" {
  set_time_limit(160m)
  tab = open_lesson(has_touch_screen: true)
  stored = Sample(2, [671, 2, 30, 64, 5]).to_bytes()
  tab.store_file(key_of(2), stored)
  _ = open_wall(tab)
  for key in ["tab", "enter"] { tab.press(key) }
  expect shows_mat(tab)
  expect tab.texts(css(".label p, .label li")) == [
    "772 head, 35,228 short of 36,000",
    "671 sheep",
    "64 goats",
    "5 oxen",
    "2 geese",
    "30 fish",
    "25% water left. Fired Jan 2, 2027, 12:00 PM.",
  ]

  canvas = css(".close-up canvas")
  tab.press("+")
  expect not shows_mat(tab)
  tab.press("0")
  expect shows_mat(tab)
  tab.scroll_by(canvas, 0.0, -300.0)
  expect not shows_mat(tab)

  // One finger drags the left rim back into sight.
  tab.finger_down(canvas, 20.0, 200.0)
  tab.finger_move(canvas, 780.0, 200.0)
  tab.finger_up()
  expect shows_mat(tab)

  tab.press("escape")
  expect tab.is_focused(css(".niche button"))
  tab.press("enter")

  // It's still open once a lost GPU has been found.
  tab.lose_gpu(missing_for: 1s)
  wait(3s)
  expect shows_mat(tab) and is_terracotta(close_up_color(tab, 200, 250))

  for width in [280, 390, 700] {
    tab.resize(width, 500)
    wait(125ms)
    top = tab.bounding_box(css(".label")).y
    expect is_mat(close_up_color(tab, F64(width / 2), top - 2))
    expect close_up_color(tab, F64(width / 2), top / 2).r > 100
    parts = tab.bounding_boxes(css(".label p, .label li, .label button, .wall .slip, .wall button"))
    expect parts.all(box => box.x >= 0 and box.x + box.width <= F64(width))
  }

  tab.press("escape")
  expect tab.stored_file(key_of(2))?.body == stored
  open_tablet(tab, 1)
  tab.tap(css(".label button", text: "Take down"))
  tab.tap("Take it down")
  expect labels(tab).is_empty() and tab.count(css(".close-up")) == 0
}

test "two tabs that fire at once both hang their tablets, even beyond twelve of the largest" {
  set_time_limit(160m)
  tabs = [open_lesson(), open_lesson()]
  for tab in tabs { tab.set_gpu_drawing(false) }
  for day in 1..=11 { tabs[0].store_file(key_of(day), largest(day).to_bytes()) }

  expect becomes_true(5s, () => counts(tabs[1]).2 > 0)
  for tab in tabs { tab.click("Call the teacher") }
  wait(31500ms)
  for tab in tabs { tab.click("Fire it") }
  wait(8s)

  listed = open_wall(tabs[0])
  expect open_wall(tabs[1]) == listed
    and listed[2..] == List.filled_by(11, k => label(35_999, 11 - k))
  expect listed[..2].map(text => text.cut(' ').0.to_int() else 0).sorted()
    == [counts(tabs[0]).2, counts(tabs[1]).2].sorted()

  open_tablet(tabs[1], 3)
  expect facts(tabs[1]) == [35_999, 1, 20_000, 7000, 1000, 1999, 6000, 25]
  tabs[1].press("escape")

  // Each hears of what the other takes down, and knows that its own tablet has gone.
  for _ in 0..2 {
    tabs[1].click(take_down_button(1))
    tabs[1].click("Take it down")
    wait(1s)
  }

  expect labels(tabs[0]) == listed[2..]
  tabs[0].press("escape")
  tabs[0].click(fresh_button())
  expect is_asking(tabs[0])
}
