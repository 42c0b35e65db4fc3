// "Save picture".
import shading { vec2 }
import test_tabs { BrowserTab, becomes_true, css, wait }
import ../testing/colors { changes, scan, scan_in }
import ../testing/layout { whole }
import ../testing/pointers { swipe }
import ../testing/tabs { earn_star, open_lesson, skip }
import ../testing/walls { hang, open_tablet, open_wall }

with test_tabs

fn saved_by(tab: BrowserTab, button: Str) -> List<u8> {
  before = tab.downloads().size
  tab.click(button)
  expect becomes_true(5s, () => tab.downloads().size == before + 1)
  expect tab.downloads()[before].name.ends_with(".png")
  tab.downloads()[before].body
}

test "a tablet and its saved picture are the same on the mat, after a reload and after a lost GPU" {
  set_time_limit(160m)
  tab = open_lesson()
  swipe(tab, vec2(100, 72), vec2(150, 72))
  earn_star(tab)
  tab.click("Fire it")

  // At this width the panel's height is a whole number of pixels, as a label's is.
  tab.resize(900, 560)
  skip(tab, 8s)
  (on_mat, seen) = (scan(tab), whole(tab))

  tab.set_gpu_drawing(false)
  tab.resize(390, 700)
  tab.click("Zoom in")
  wait(125ms)
  tab.set_gpu_drawing(true)
  png = saved_by(tab, "Save picture")
  expect png[1..4] == "PNG".bytes and png.be32(16) == 2560 and png.be32(20) == 1456

  // A blank picture would be a few kilobytes.
  expect png.size > 1_000_000

  tab.reload()
  wait(125ms)
  _ = open_wall(tab)
  tab.resize(1280, 600)
  open_tablet(tab, 1)
  expect saved_by(tab, css(".label button", text: "Save picture")) == png

  // With the same room above the label as there was above the panel, it's in the same pixels.
  tab.resize(900, 560)
  tab.resize(
    900,
    (F64(seen.room().y) + tab.bounding_box(css(".label")).height).round().to_int_clamped(),
  )
  tab.lose_gpu(missing_for: 1s)
  wait(3s)
  on_wall = scan_in(tab, css(".close-up canvas"), seen)
  expect changes(on_mat, on_wall).all(change => change.r.abs() + change.g.abs() <= 6)
  expect saved_by(tab, css(".label button", text: "Save picture")) == png
}

test "a picture is named for its tablet's count, with no comma" {
  set_time_limit(160m)
  tab = open_lesson()
  tab.set_gpu_drawing(false)
  hang(tab, 1, 20_101)
  _ = open_wall(tab)
  open_tablet(tab, 1)
  _ = saved_by(tab, css(".label button", text: "Save picture"))
  expect tab.downloads()[0].name == "tablet-of-20101-head.png"
}
