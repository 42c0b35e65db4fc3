// Reads the picture back.
import shading { Vec2, vec2 }
import test_tabs { BrowserTab, TestColor, css }
import ../viewpoint { Viewpoint }
import ./layout { pixel_of, whole }
import ./tabs { skip }

pub fn is_damp(c: TestColor) -> Bool { 70 < c.r < 150 and c.g < 95 and c.b < 65 }
pub fn is_dry(c: TestColor) -> Bool { c.r > 190 and c.g > 150 and 100 < c.b < 180 }
pub fn is_glowing(c: TestColor) -> Bool { c.r > 200 and c.b < 60 }
pub fn is_terracotta(c: TestColor) -> Bool { 170 < c.r < 235 and 95 < c.g < 150 and c.b < 100 }
pub fn is_shadow(c: TestColor) -> Bool { c.r < 60 }
pub fn is_wool(c: TestColor) -> Bool { c.r > 200 and c.g > 185 and 140 < c.b < 200 }
pub fn is_feather(c: TestColor) -> Bool { c.r > 215 and c.b > 205 }
pub fn is_blue(c: TestColor) -> Bool { Int(c.b) > Int(c.r) + 20 }
pub fn is_yellow(c: TestColor) -> Bool { c.r > 150 and c.g > 130 and c.b < 100 }
pub fn is_red(c: TestColor) -> Bool { c.r > 175 and c.g < 110 }

pub fn color(tab: BrowserTab, place: Vec2) -> TestColor {
  pixel = pixel_of(tab, place)
  tab.color_at(css("main > canvas"), pixel.x, pixel.y)
}

// The colors at 40 places along a line on the tablet.
pub fn colors(tab: BrowserTab, from: Vec2, to: Vec2) -> List<TestColor> {
  var found = List<TestColor>()
  for k in 0..40 { found.push(color(tab, from.mix(to, F32(k) / 40))) }
  found
}

// The colors along three lines, which cross the rim, the writing, the star and the middle.
pub fn scan_in(tab: BrowserTab, canvas: Str, seen: Viewpoint) -> List<TestColor> {
  var found = List<TestColor>()
  for y in [5, 21, 70] {
    for x in 16..246 by 6 {
      pixel = (vec2(F32(x), F32(y)) - seen.camera().top_left) * seen.pixels_per_cell()
      found.push(tab.color_at(canvas, pixel.x, pixel.y))
    }
  }

  found
}

pub fn scan(tab: BrowserTab) -> List<TestColor> { scan_in(tab, css("main > canvas"), whole(tab)) }

// How much each of a color's parts has gone up.
pub data Change { r: Int, g: Int, b: Int }

pub fn changes(before: [TestColor], after: [TestColor]) -> List<Change> {
  expect before.size == after.size > 0
  List.filled_by(before.size, k => Change {
    r: after[k].r - before[k].r,
    g: after[k].g - before[k].g,
    b: after[k].b - before[k].b,
  })
}

// A stroke along the bottom of a fresh tablet is far from the first animals and the reed's shadow.
pub const quiet_from = vec2(40, 125)
pub const quiet_to = vec2(90, 125)

// A finger leaves a darker smear, even on clay that's too wet to take water.
pub fn smeared_places(tab: BrowserTab, before: [TestColor]) -> Int {
  changes(before, colors(tab, quiet_from, quiet_to)).count(change => change.g < -5)
}

// Expects that clay has come to cover the mat beside the tablet, and then zooms all the way out.
pub fn undo_zoom(tab: BrowserTab) {
  skip(tab, 500ms)
  expect not is_shadow(color(tab, vec2(258, 20)))
  for _ in 0..4 { tab.click("Zoom out") }
  skip(tab, 125ms)
  expect is_shadow(color(tab, vec2(258, 20)))
}
