import random
import shading { Vec2, vec2 }
import test_tabs { BrowserTab, TestColor, becomes_true, css, wait }
import ./testing/buttons { counts, fresh_button, is_asking, is_new_lesson }
import ./testing/colors { color, colors, is_damp, is_terracotta, is_yellow }
import ./testing/layout { are_in_sight }
import ./testing/samples { Sample, largest }
import ./testing/tabs { earn_star, open_lesson, open_phone, skip }
import ./testing/walls { facts, key_of, label, labels, open_tablet, open_wall, wall_is_full }

with test_tabs

// The colors along a line of one tablet on the wall, which crosses its writing and its star.
fn small_picture(tab: BrowserTab, place: Int) -> List<TestColor> {
  canvas = css(".wall li:nth-child({place}) canvas")
  box = tab.bounding_box(canvas)
  var found = List<TestColor>()
  for k in 0..40 {
    found.push(tab.color_at(canvas, box.width * F64(k) / 40, box.height * 0.11))
  }

  found
}

// Lands two fingers on an element and slides the second, and expects that the browser hasn't
// magnified the page. That has to be seen while they're down, since a test's tab then undoes it.
fn pinch(tab: BrowserTab, target: Str, still: Vec2, from: Vec2, to: Vec2) {
  page = tab.bounding_box(css("html"))
  tab.finger_down(target, still.x, still.y)
  tab.finger_down(target, from.x, from.y, finger: 2)
  tab.finger_move(target, to.x, to.y, finger: 2)
  expect tab.bounding_box(css("html")) == page
  for finger in 1..=2 { tab.finger_up(finger: finger) }
}

test "an empty wall says how to earn a tablet, and the lesson waits behind it, unpainted" {
  set_time_limit(160m)
  tab = open_lesson(is_view_still: false)
  skip(tab, 10s)
  expect open_wall(tab).is_empty()
  expect tab.has_text(css(".wall"), "once the teacher has painted his star, choose “Fire it”")
  (_, set, written) = counts(tab)
  expect is_damp(color(tab, vec2(258, 20)))

  tab.point_at(css(".wall"), 100.0, 300.0)
  tab.pointer_down()
  tab.point_at(css(".wall"), 700.0, 320.0)
  tab.pointer_up()
  tab.press("0")
  wait(1m)
  tab.press("escape")
  expect tab.count(css(".wall")) == 0 and tab.is_focused("The wall")

  // The lesson goes on at once, so he may have pressed one more wedge. The director is still close.
  expect written <= counts(tab).2 <= written + 600 and set <= counts(tab).1 < set + 10
  expect is_new_lesson(tab) and tab.texts(css(".water")) == ["100% water"]
  expect is_damp(color(tab, vec2(258, 20)))

  tab.set_gpu_drawing(false)
  wait(2s)
  expect counts(tab).2 > written + 600

  // The second half of this click falls on the clay.
  _ = open_wall(tab)
  tab.double_click("Close")
  tab.click(fresh_button())
  wait(500ms)
  expect not is_asking(tab) and counts(tab) == (0, 0, 0)
}

test "broken tablets keep their places undrawn, and harm no other" {
  set_time_limit(160m)
  tab = open_lesson()
  var miscounted = Sample(3, [30])
  for day in 1..=3 {
    tab.store_file(key_of(day), Sample(day, [day * 10]).to_bytes())
  }

  expect open_wall(tab) == [label(30, 3), label(20, 2), label(10, 1)]
  middle = small_picture(tab, 2)
  expect middle.count(is_terracotta) > 20 and middle.any(is_yellow)

  miscounted.imprints.truncate(29)
  tab.store_file(key_of(3), miscounted.to_bytes())
  tab.store_file(key_of(1), Sample(1, [10]).to_bytes()[..50_000])
  tab.reload()
  wait(125ms)
  expect open_wall(tab) == ["Broken", label(20, 2), "Broken"]
  expect tab.count(css(".wall canvas")) == 1 and small_picture(tab, 2) == middle

  tab.press("escape")
  earn_star(tab)
  tab.click("Fire it")
  wait(8s)
  listed = open_wall(tab)
  expect listed[0].starts_with("{counts(tab).2} head Mar 1, 2027")
  expect listed[1..] == ["Broken", label(20, 2), "Broken"]

  tab.click(take_down_button(2))
  tab.click("Take it down")
  expect labels(tab) == [listed[0], label(20, 2), "Broken"]
}

fn take_down_button(place: Int) -> Text { css(".wall li:nth-child({place}) > button") }

test "a full wall fires nothing until I take a tablet down, which takes that one alone" {
  set_time_limit(160m)
  tab = open_lesson()
  for day in 1..=12 { tab.store_file(key_of(day), Sample(day, [day]).to_bytes()) }
  earn_star(tab)
  tab.click("Fire it")
  wait(5500ms)
  expect tab.is_visible(wall_is_full) and counts(tab).0 > 0

  var listed = List.filled_by(12, k => label(12 - k, 12 - k))
  expect open_wall(tab) == listed
  tab.click(take_down_button(5))
  expect tab.is_focused("Leave it")
  tab.press("enter")
  expect labels(tab) == listed

  tab.press("enter")
  tab.double_click("Take it down")
  listed.remove(4)
  expect labels(tab) == listed

  tab.press("escape")
  expect not tab.is_visible(wall_is_full)
  tab.click("Fire it")
  wait(1s)
  tab.press_in("The wall", "enter")
  expect tab.count(css(".wall")) == 0
  wait(7s)
  expect open_wall(tab)[1..] == listed and labels(tab)[0].contains("Mar 1, 2027")

  tab.click(take_down_button(1))
  tab.click("Take it down")
  expect labels(tab) == listed
  tab.press("escape")
  expect not tab.is_visible("Fire it")
  tab.click(fresh_button())
  expect is_asking(tab)
}

test "a new tablet is listed first, even if the clock has been set back since the last" {
  set_time_limit(160m)
  tab = open_lesson()

  // This key has the same time in it as the tablet has, which is noon on 1 January 2028.
  tab.store_file("wall/01aa28d0-2e00-7000-8000-000000000000", Sample(366, [10]).to_bytes())
  earn_star(tab)
  tab.click("Fire it")
  wait(8s)
  listed = open_wall(tab)
  expect listed[0].starts_with("{counts(tab).2} head Mar 1, 2027")
  expect listed[1..] == ["10 head Jan 1, 2028, 12:00 PM"]
}

test "a tablet can be taken down while the browser's storage is full" {
  set_time_limit(160m)
  tab = open_lesson()
  tab.set_gpu_drawing(false)
  for day in 1..=2 {
    tab.store_file(key_of(day), Sample(day, [day * 10]).to_bytes())
  }

  tab.set_storage_full(true)
  expect open_wall(tab) == [label(20, 2), label(10, 1)]
  tab.click(take_down_button(1))
  tab.click("Take it down")
  expect labels(tab) == [label(10, 1)] and tab.stored_file(key_of(2)) is none
}

// Hangs tablets of 10, 20 and 30 head, in that order, and opens the wall.
fn open_wall_of_three() -> BrowserTab {
  tab = open_lesson()
  tab.set_gpu_drawing(false)
  for day in 1..=3 {
    tab.store_file(key_of(day), Sample(day, [day * 10]).to_bytes())
  }

  expect open_wall(tab) == [label(30, 3), label(20, 2), label(10, 1)]
  tab
}

// It counts even if something lies over it.
fn is_asking_to_take_down(tab: BrowserTab) -> Bool { tab.is_visible("Take this tablet down?") }

fn lose_gpu_for_a_second(tab: BrowserTab) {
  tab.lose_gpu(missing_for: 1s)
  wait(4s)
}

test "the question goes with a lost GPU, and the next “Take down” asks about its own tablet" {
  set_time_limit(160m)
  tab = open_wall_of_three()
  tab.click(take_down_button(1))
  expect is_asking_to_take_down(tab)
  lose_gpu_for_a_second(tab)
  expect not is_asking_to_take_down(tab)
  expect labels(tab) == [label(30, 3), label(20, 2), label(10, 1)]

  tab.click(take_down_button(2))
  expect tab.is_focused("Leave it")
  tab.click("Take it down")
  expect labels(tab) == [label(30, 3), label(10, 1)]
  tab.click("Close")
  expect tab.count(css("dialog[open]")) == 0 and is_new_lesson(tab)
}

test "a question about an open tablet goes with a lost GPU too, as a no" {
  set_time_limit(160m)
  tab = open_wall_of_three()
  open_tablet(tab, 1)
  tab.click(css(".label button", text: "Take down"))
  expect is_asking_to_take_down(tab)
  lose_gpu_for_a_second(tab)
  for button in ["Back", "Close"] {
    tab.click(button)
    expect not is_asking_to_take_down(tab)
  }

  tab.reload()
  wait(125ms)
  expect open_wall(tab) == [label(30, 3), label(20, 2), label(10, 1)]
}

// After a lost GPU the wall is read again a tablet at a time, so one can be chosen before the open
// one is back. A test's tab reads them all at once, so here its file goes away for a while instead.
test "an open tablet that's slow to come back doesn't cover the question about another" {
  set_time_limit(160m)
  tab = open_wall_of_three()
  open_tablet(tab, 3)
  tab.store_file(key_of(1), none)
  expect labels(tab).size == 2
  tab.click(take_down_button(1))
  tab.store_file(key_of(1), Sample(1, [10]).to_bytes())
  expect labels(tab).size == 3
  expect tab.count(css(".close-up")) == 0 and tab.is_focused("Leave it")
  tab.click("Take it down")
  expect labels(tab) == [label(20, 2), label(10, 1)]
}

// It's another tab that hangs or removes a tablet.
type Step = open | back | choose | yes | no | lose_gpu | hang | remove

// The wall as I understand it. A tablet is known by its day, which is also its count.
data Visit { hanging: List<Int>, opened: Int? = none, chosen: Int? = none }

fn Visit.next_steps(self) -> List<Step> {
  if @hanging.size < 3 { return [:hang] }
  if @chosen is not none { return [:yes, :no, :lose_gpu, :hang, :remove] }
  if @opened is not none { [:back, :choose, :choose, :lose_gpu, :remove] } else { [:open, :choose] }
}

// `place` picks a tablet, for the steps that need one.
fn Visit.take_step(edit self, tab: BrowserTab, step: Step, place: Int, new_day: Int) {
  day = @hanging[place - 1]
  match step {
    :open => {
      open_tablet(tab, place)
      @opened = day
    }
    :back => {
      tab.click("Back")
      @opened = none
    }
    :choose => {
      on_label = css(".label button", text: "Take down")
      tab.click(if @opened is none { take_down_button(place) } else { on_label })
      @chosen = @opened else day
    }
    :yes => {
      tab.click("Take it down")
      gone = @chosen.take()
      @hanging.retain(other => other != gone)
      @opened = none
    }
    :no => {
      tab.click("Leave it")
      @chosen = none
    }
    :lose_gpu => {
      lose_gpu_for_a_second(tab)
      @chosen = none
    }
    :hang => {
      tab.store_file(key_of(new_day), Sample(new_day, [new_day]).to_bytes())
      @hanging.insert(0, new_day)
    }
    :remove => {
      tab.store_file(key_of(@hanging.remove(place - 1)), none)
      if @opened == day { @opened = none }
    }
  }
}

// A tab is slow to open, so this takes one long walk in place of many short ones.
test "whatever happens on the wall, a tablet only goes when I've just chosen it and said yes" {
  set_time_limit(160m)
  tab = open_lesson()
  tab.set_gpu_drawing(false)
  tab.store_file(key_of(1), Sample(1, [1]).to_bytes())
  _ = open_wall(tab)
  var visit = Visit { hanging: [1] }, rng = random.new(1), newest = 1
  for _ in 0..80 {
    step = rng.choice(visit.next_steps()) else panic("there is always a step")
    if step == :hang { newest += 1 }
    visit.take_step(tab, step, 1 + rng.below(visit.hanging.size), newest)
    expect labels(tab).map(text => text.cut(' ').0.to_int() else 0) == visit.hanging
    expect is_asking_to_take_down(tab) == (visit.chosen is not none)
    expect (tab.count(css(".close-up")) == 1) == (visit.opened is not none)
  }
}

fn close_up_color(tab: BrowserTab, x: F64, y: F64) -> TestColor {
  tab.color_at(css(".close-up canvas"), x, y)
}

fn is_mat(c: TestColor) -> Bool { c.r < 90 }

// Whether the mat shows at the window's left edge, as it does when the view is all the way out.
fn shows_mat(tab: BrowserTab) -> Bool {
  wait(125ms)
  is_mat(close_up_color(tab, 2, 200)) and is_mat(close_up_color(tab, 2, 210))
}

test "an open tablet has its label, and is zoomed and moved by any pointer or the keys" {
  set_time_limit(160m)
  tab = open_lesson(has_touch_screen: true)
  stored = Sample(2, [671, 2, 30, 64, 5]).to_bytes()
  tab.store_file(key_of(2), stored)
  _ = open_wall(tab)
  for key in ["tab", "enter"] { tab.press(key) }
  expect shows_mat(tab)
  expect tab.texts(css(".label p, .label li")) == [
    "772 head, 35,228 short of 36,000",
    "671 sheep",
    "64 goats",
    "5 oxen",
    "2 geese",
    "30 fish",
    "25% water left. Fired Jan 2, 2027, 12:00 PM.",
  ]

  canvas = css(".close-up canvas")
  tab.press("+")
  expect not shows_mat(tab)
  tab.press("0")
  expect shows_mat(tab)
  tab.scroll_by(canvas, 0.0, -300.0)
  expect not shows_mat(tab)

  // One finger drags the left rim back into sight.
  tab.finger_down(canvas, 20.0, 200.0)
  tab.finger_move(canvas, 780.0, 200.0)
  tab.finger_up()
  expect shows_mat(tab)

  tab.press("escape")
  expect tab.is_focused(css(".niche button"))
  tab.press("enter")

  // It's still open once a lost GPU has been found.
  tab.lose_gpu(missing_for: 1s)
  wait(3s)
  expect shows_mat(tab) and is_terracotta(close_up_color(tab, 200, 250))

  for width in [280, 390, 700] {
    tab.resize(width, 500)
    wait(125ms)
    top = tab.bounding_box(css(".label")).y
    expect is_mat(close_up_color(tab, F64(width / 2), top - 2))
    expect close_up_color(tab, F64(width / 2), top / 2).r > 100
    parts = tab.bounding_boxes(css(".label p, .label li, .label button, .wall .slip, .wall button"))
    expect parts.all(box => box.x >= 0 and box.x + box.width <= F64(width))
  }

  tab.press("escape")
  expect tab.stored_file(key_of(2))?.body == stored
  open_tablet(tab, 1)
  tab.tap(css(".label button", text: "Take down"))
  tab.tap("Take it down")
  expect labels(tab).is_empty() and tab.count(css(".close-up")) == 0
}

test "on a phone, a pinch on the wall leaves the lesson's view and its panel as they were" {
  set_time_limit(160m)
  tab = open_phone()
  tab.store_file(key_of(1), Sample(1, [10]).to_bytes())
  skip(tab, 0s)
  (panel, rim) = (tab.bounding_box(css(".panel")), colors(tab, vec2(128, 130), vec2(128, 150)))
  tab.set_gpu_drawing(false)
  _ = open_wall(tab)
  pinch(tab, css(".wall"), vec2(365, 60), vec2(290, 110), vec2(170, 190))
  tab.tap("Close")
  skip(tab, 0s)
  expect tab.bounding_box(css(".panel")) == panel and are_in_sight(tab, css(".panel button"))
  for k, later in colors(tab, vec2(128, 130), vec2(128, 150)) {
    expect (later.g - rim[k].g).abs() <= 3
  }
}

test "on a phone, a pinch only zooms a tablet that's open, and one finger scrolls the wall" {
  set_time_limit(160m)
  tab = open_phone()
  for day in 1..=12 { tab.store_file(key_of(day), Sample(day, [day]).to_bytes()) }
  _ = open_wall(tab)
  picture = css(".wall li:nth-child(1) .niche button")
  pinch(tab, picture, vec2(100, 80), vec2(160, 100), vec2(320, 170))
  tab.set_gpu_drawing(true)
  tab.tap(picture)
  expect shows_mat(tab) and are_in_sight(tab, css(".label button"))
  pinch(tab, css(".close-up canvas"), vec2(150, 250), vec2(200, 250), vec2(350, 250))
  expect not shows_mat(tab)

  tab.tap("Back")
  expect not are_in_sight(tab, take_down_button(12))
  for _ in 0..7 {
    tab.finger_down(css(".wall"), 200.0, 640.0)
    tab.finger_move(css(".wall"), 200.0, 80.0)
    tab.finger_up()
  }

  expect are_in_sight(tab, take_down_button(12)) and are_in_sight(tab, "Close")
}

// Pinches in the middle of each part that shows, and in a corner of the window, which is behind any
// question. `front` is the only element that can be touched.
fn pinch_all_over(tab: BrowserTab, front: Str, parts: Str) {
  dialogs = tab.count(css("dialog[open]"))
  frame = tab.bounding_box(css(front))
  corner = vec2(F32(frame.x), F32(frame.y))
  middles = tab.bounding_boxes(css("{front} :is({parts})")).map(box => {
    vec2(F32(box.x + box.width / 2), F32(box.y + box.height / 2))
  })

  for at in middles + [vec2(10, 10)] {
    afar = vec2(195, if at.y < 332 { 650 } else { 10 })
    pinch(tab, css(front), at - corner - vec2(4, 0), at - corner + vec2(4, 0), afar - corner)
    expect tab.count(css("dialog[open]")) == dialogs
  }
}

test "no pinch magnifies the page, on any part of any screen" {
  set_time_limit(160m)
  tab = open_phone()
  question = "dialog[open]:not(.wall, .close-up)"
  tab.store_file(key_of(1), Sample(1, [10]).to_bytes())
  pinch_all_over(tab, "html", ".panel p, .panel button")
  tab.click("Tip the bowl")
  pinch_all_over(tab, question, "*")
  tab.click("Keep the water")

  _ = open_wall(tab)
  pinch_all_over(tab, ".wall", "h2, ol, button, .slip")
  open_tablet(tab, 1)
  pinch_all_over(tab, ".close-up", "canvas, p, button")
  tab.click(css(".label button", text: "Take down"))
  pinch_all_over(tab, question, "*")

  tab.lose_gpu(missing_for: 1m)
  wait(3s)
  pinch_all_over(tab, "html", ".notice")
}

test "two tabs that fire at once both hang their tablets, even beyond twelve of the largest" {
  set_time_limit(160m)
  tabs = [open_lesson(), open_lesson()]
  for tab in tabs { tab.set_gpu_drawing(false) }
  for day in 1..=11 { tabs[0].store_file(key_of(day), largest(day).to_bytes()) }

  expect becomes_true(5s, () => counts(tabs[1]).2 > 0)
  for tab in tabs { tab.click("Call the teacher") }
  wait(31500ms)
  for tab in tabs { tab.click("Fire it") }
  wait(8s)

  listed = open_wall(tabs[0])
  expect open_wall(tabs[1]) == listed
    and listed[2..] == List.filled_by(11, k => label(35_999, 11 - k))
  expect listed[..2].map(text => text.cut(' ').0.to_int() else 0).sorted()
    == [counts(tabs[0]).2, counts(tabs[1]).2].sorted()

  open_tablet(tabs[1], 3)
  expect facts(tabs[1]) == [35_999, 1, 20_000, 7000, 1000, 1999, 6000, 25]
  tabs[1].press("escape")

  // Each hears of what the other takes down, and knows that its own tablet has gone.
  for _ in 0..2 {
    tabs[1].click(take_down_button(1))
    tabs[1].click("Take it down")
    wait(1s)
  }

  expect labels(tabs[0]) == listed[2..]
  tabs[0].press("escape")
  tabs[0].click(fresh_button())
  expect is_asking(tabs[0])
}
