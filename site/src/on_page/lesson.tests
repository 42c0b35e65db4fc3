// What a lesson shows, from the first wedge to the teacher's star.
import shading { vec2 }
import test_tabs { TestColor, becomes_true, css, open_tab, wait }
import ../testing/buttons { counts }
import ../testing/colors {
  changes, color, colors, is_blue, is_damp, is_dry, is_feather, is_red, is_shadow, is_wool,
  is_yellow,
}
import ../testing/pointers { swipe }
import ../testing/tabs { open_lesson, skip }

with test_tabs

test "a browser without WebGPU is told so" {
  expect open_tab("/").is_visible("This page needs WebGPU.")
}

test "the reed presses wedges, and all five species come out of them" {
  set_time_limit(160m)
  tab = open_lesson()
  expect tab.texts(css(".count")) == ["0 moving + 0 set = 0 written of 36,000"]
  expect tab.is_visible("Each number that he presses releases that many animals.")
  expect colors(tab, vec2(70, 15), vec2(110, 15)).all(is_damp)
    and is_shadow(color(tab, vec2(255, 143)))
  expect colors(tab, vec2(30, 32), vec2(60, 32)).any(is_yellow)

  // The sheep come first, before there's anything else that's as pale as they are.
  skip(tab, 4s)
  expect (colors(tab, vec2(32, 10), vec2(58, 10)) + colors(tab, vec2(32, 17), vec2(58, 17))).any(
    is_wool
  )

  skip(tab, 25875ms)
  (moving, set, written) = counts(tab)
  expect moving > 4000 and set > 0 and moving + set == written
  expect tab.has_text(css(".caption"), "Drag a finger")
  expect colors(tab, vec2(70, 15), vec2(110, 15)).any(is_shadow)
  expect colors(tab, vec2(120, 38), vec2(160, 38)).any(is_blue)
  expect (colors(tab, vec2(30, 8), vec2(130, 8)) + colors(tab, vec2(30, 10), vec2(130, 10))).any(
    is_feather
  )

  var pasture = List<TestColor>()
  for y in 20..90 by 4 {
    pasture.append(colors(tab, vec2(14, F32(y)), vec2(200, F32(y))))
  }

  expect pasture.any(is_wool) and pasture.count(is_yellow) > 6 and pasture.any(is_red)

  tab.click("Fresh tablet")
  skip(tab, 500ms)
  expect counts(tab) == (0, 0, 0)
}

test "the rim pales, its imprints keep still, and a wet finger wakes them" {
  set_time_limit(160m)
  tab = open_lesson()
  (from, to) = (vec2(24, 4.6), vec2(110, 3.6))
  skip(tab, 60s)
  imprinted = colors(tab, from, to)
  expect imprinted.count(is_dry) > 8 and imprinted.count(c => c.r < 170) > 4

  skip(tab, 250ms)
  expect changes(imprinted, colors(tab, from, to)).all(change => change.r.abs() <= 3)

  asleep = counts(tab).1
  swipe(tab, from, to)
  skip(tab, 500ms)
  expect counts(tab).1 < asleep - 50
}

test "the teacher marks the tablet with a gold star, and once it's dry a fresh one follows" {
  set_time_limit(160m)
  tab = open_lesson()
  (from, to) = (vec2(224, 23), vec2(244, 23))
  tab.set_gpu_drawing(false)
  expect becomes_true(5s, () => counts(tab).2 > 0)
  tab.click("Call the teacher")
  skip(tab, 8s)
  short = (36_000 - counts(tab).2).with_commas()
  expect tab.is_visible("The teacher: “I asked for 36,000 head. You are {short} short.”")
  expect colors(tab, from, to).all(is_damp)

  skip(tab, 28s)
  expect colors(tab, from, to).any(is_blue) and colors(tab, from, to).any(is_yellow)

  tab.set_gpu_drawing(false)
  wait(150s)
  expect becomes_true(70s, () => tab.has_text(css(".caption"), "Each number"))
}

test "a lesson starts again after the browser takes the GPU away" {
  set_time_limit(160m)
  tab = open_lesson()
  tab.lose_gpu()
  skip(tab, 12s)
  expect counts(tab).0 > 100
}
