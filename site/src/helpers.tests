// What the page's tests share.
import shading { Vec2, vec2 }
import test_tabs {
  BoundingBox, BrowserTab, TestColor, becomes_true, css, open_blank_tab, role, wait,
}
import ./viewpoint { Viewpoint }

// With reduced motion the view stays on the whole tablet, so a test knows where to look.
pub fn open_lesson(is_view_still: Bool = true, has_touch_screen: Bool = false) -> BrowserTab {
  tab = open_blank_tab()
  tab.add_gpu()
  if has_touch_screen { tab.add_touch_screen() }
  tab.set_reduced_motion(is_view_still)
  tab.resize(792, 534)
  tab.set_frame_rate(8)
  tab.visit("/")
  wait(300ms)
  tab
}

// Lets time pass without drawing, which is slow in a test, and then draws a frame.
pub fn skip(tab: BrowserTab, time: Duration) {
  tab.set_gpu_drawing(false)
  wait(time)
  tab.set_gpu_drawing(true)
  wait(125ms)
}

// The view when it's all the way out.
pub fn whole(tab: BrowserTab) -> Viewpoint {
  box = tab.bounding_box(css(".panel"))
  Viewpoint { window: vec2(F32(box.width), F32(box.y + box.height)), panel_height: F32(box.height) }
}

pub fn pixel_of(tab: BrowserTab, place: Vec2) -> Vec2 {
  seen = whole(tab)
  (place - seen.camera().top_left) * seen.pixels_per_cell()
}

pub fn point_at(tab: BrowserTab, place: Vec2) {
  pixel = pixel_of(tab, place)
  tab.point_at(css("canvas"), pixel.x, pixel.y)
}

pub fn color(tab: BrowserTab, place: Vec2) -> TestColor {
  pixel = pixel_of(tab, place)
  tab.color_at(css("main > canvas"), pixel.x, pixel.y)
}

// The colors at 40 places along a line on the tablet.
pub fn colors(tab: BrowserTab, from: Vec2, to: Vec2) -> List<TestColor> {
  var found = List<TestColor>()
  for k in 0..40 { found.push(color(tab, from.mix(to, F32(k) / 40))) }
  found
}

// The colors along three lines, which cross the rim, the writing, the star and the middle.
pub fn scan_in(tab: BrowserTab, canvas: Str, seen: Viewpoint) -> List<TestColor> {
  var found = List<TestColor>()
  for y in [5, 21, 70] {
    for x in 16..246 by 6 {
      pixel = (vec2(F32(x), F32(y)) - seen.camera().top_left) * seen.pixels_per_cell()
      found.push(tab.color_at(canvas, pixel.x, pixel.y))
    }
  }

  found
}

pub fn scan(tab: BrowserTab) -> List<TestColor> { scan_in(tab, css("main > canvas"), whole(tab)) }

pub fn swipe(tab: BrowserTab, from: Vec2, to: Vec2) {
  point_at(tab, from)
  tab.pointer_down()
  point_at(tab, to)
  tab.pointer_up()
}

pub fn land(tab: BrowserTab, finger: Int, pixel: Vec2) {
  tab.finger_down(css("canvas"), pixel.x, pixel.y, finger: finger)
}

pub fn slide(tab: BrowserTab, finger: Int, pixel: Vec2) {
  tab.finger_move(css("canvas"), pixel.x, pixel.y, finger: finger)
}

pub fn is_covered(tab: BrowserTab, tablet: BoundingBox) -> Bool {
  tab.bounding_boxes(css(".panel p, .panel button")).any(box => box.overlaps(tablet))
}

// The animals moving, the animals set and the count written, as the panel shows them.
pub fn counts(tab: BrowserTab) -> (Int, Int, Int) {
  numbers = tab.texts(css(".count b")).filter_map(text => text.replace(",", "").to_int())
  (numbers[0], numbers[1], numbers[2])
}

pub fn is_damp(c: TestColor) -> Bool { 70 < c.r < 150 and c.g < 95 and c.b < 65 }
pub fn is_dry(c: TestColor) -> Bool { c.r > 190 and c.g > 150 and 100 < c.b < 180 }
pub fn is_glowing(c: TestColor) -> Bool { c.r > 200 and c.b < 60 }

pub fn is_terracotta(c: TestColor) -> Bool { 170 < c.r < 235 and 95 < c.g < 150 and c.b < 100 }
pub fn is_shadow(c: TestColor) -> Bool { c.r < 60 }
pub fn is_wool(c: TestColor) -> Bool { c.r > 200 and c.g > 185 and 140 < c.b < 200 }
pub fn is_feather(c: TestColor) -> Bool { c.r > 215 and c.b > 205 }
pub fn is_blue(c: TestColor) -> Bool { Int(c.b) > Int(c.r) + 20 }
pub fn is_yellow(c: TestColor) -> Bool { c.r > 150 and c.g > 130 and c.b < 100 }
pub fn is_red(c: TestColor) -> Bool { c.r > 175 and c.g < 110 }

pub fn is_new_lesson(tab: BrowserTab) -> Bool { tab.has_text(css(".caption"), "Each number") }

// Its tooltip has the same words.
pub fn fresh_button() -> Text { role(:button, "Fresh tablet") }

pub fn is_asking(tab: BrowserTab) -> Bool { tab.is_visible("Keep it") }

pub fn is_asking_to_tip(tab: BrowserTab) -> Bool { tab.is_visible("Tip the whole bowl?") }

pub fn expect_tipping_to_be_idle(tab: BrowserTab) {
  expect tab.attribute("Tip the bowl", "aria-disabled") == "true"
  tab.press_in("Tip the bowl", "enter")
  expect not is_asking_to_tip(tab)
}

pub fn expect_one_click_is_enough(tab: BrowserTab) {
  tab.click("Call the teacher")
  wait(500ms)
  expect not is_new_lesson(tab)
  tab.click(fresh_button())
  wait(250ms)
  expect is_new_lesson(tab) and not is_asking(tab)
}

// A stroke along the bottom of a fresh tablet is far from the first animals and the reed's shadow.
pub const quiet_from = vec2(40, 125)
pub const quiet_to = vec2(90, 125)

// A finger leaves a darker smear, even on clay that's too wet to take water.
pub fn smeared_places(tab: BrowserTab, before: [TestColor]) -> Int {
  later = colors(tab, quiet_from, quiet_to)
  var count = 0
  for k, earlier in before {
    if later[k].g < earlier.g - 5 { count += 1 }
  }

  count
}

// Calls the teacher at the first numeral, since few animals are quicker, and waits for his star.
pub fn earn_star(tab: BrowserTab) {
  tab.set_gpu_drawing(false)
  expect becomes_true(5s, () => counts(tab).2 > 0)
  tab.click("Call the teacher")
  wait(31500ms)
}

// The key of a tablet that was hung on a day of January, long before the tests' clock begins.
pub fn key_of(day: Int) -> Text { "wall/00000000-00{day.zero_pad(2)}-7000-8000-000000000000" }

pub const wall_is_full = "The wall is full. Take one down first."

// What it says under each tablet on the wall, once they have all been read.
pub fn labels(tab: BrowserTab) -> List<Text> {
  expect becomes_true(5s, () => tab.count(css(".wall [aria-busy=true]")) == 0)
  tab.texts(css(".wall li .slip"))
}

pub fn open_wall(tab: BrowserTab) -> List<Text> {
  tab.click("The wall")
  labels(tab)
}

pub fn label(count: Int, day: Int) -> Text {
  "{count.with_commas()} head Jan {day}, 2027, 12:00 PM"
}

// The colors along a line of one tablet on the wall, which crosses its writing and its star.
pub fn small_picture(tab: BrowserTab, place: Int) -> List<TestColor> {
  canvas = css(".wall li:nth-child({place}) canvas")
  box = tab.bounding_box(canvas)
  var found = List<TestColor>()
  for k in 0..40 {
    found.push(tab.color_at(canvas, box.width * F64(k) / 40, box.height * 0.11))
  }

  found
}

pub fn open_tablet(tab: BrowserTab, place: Int) {
  tab.click(css(".wall li:nth-child({place}) .niche button"))
  wait(125ms)
}

// The open tablet's count, how far short that is, its five species and the water left.
pub fn facts(tab: BrowserTab) -> List<Int> {
  tab.texts(css(".label b")).filter_map(text => text.replace(",", "").replace("%", "").to_int())
}

// At any width, each part of the panel is inside it, and none is over another.
pub fn expect_panel_to_fit(tab: BrowserTab) {
  for width in [280, 341, 390, 500, 501, 741, 861, 1280, 2400, 792] {
    tab.resize(width, 534)
    top = tab.bounding_box(css(".panel")).y
    parts = tab.bounding_boxes(
      css(".trouble span, .caption, .water b, .count span, .another, .panel button")
    )
    for part in parts.filter(part => part.height > 0) {
      expect part.x >= 0 and part.x + part.width <= F64(width)
      expect part.y >= top and part.y + part.height <= 534
      expect parts.count(other => other.overlaps(part)) == 1
    }
  }
}

pub fn open_phone() -> BrowserTab {
  tab = open_lesson(has_touch_screen: true)
  tab.set_gpu_drawing(false)
  tab.resize(390, 664)
  tab
}

// Lands two fingers on an element and slides the second, and expects that the browser hasn't
// magnified the page. That has to be seen while they're down, since a test's tab then undoes it.
pub fn pinch(tab: BrowserTab, target: Str, still: Vec2, from: Vec2, to: Vec2) {
  page = tab.bounding_box(css("html"))
  tab.finger_down(target, still.x, still.y)
  tab.finger_down(target, from.x, from.y, finger: 2)
  tab.finger_move(target, to.x, to.y, finger: 2)
  expect tab.bounding_box(css("html")) == page
  for finger in 1..=2 { tab.finger_up(finger: finger) }
}

pub fn are_in_sight(tab: BrowserTab, target: Str) -> Bool {
  page = tab.bounding_box(css("html"))
  tab.bounding_boxes(target).all(box => {
    box.x >= 0
      and box.x + box.width <= page.width
      and box.y >= 0
      and box.y + box.height <= page.height
  })
}
