// The panel fits in any window, whatever it holds.
import shading { Vec2, vec2 }
import test_tabs { BoundingBox, css, wait }
import ../testing/layout { expect_panel_to_fit, is_covered, pixel_of }
import ../testing/tabs { open_lesson }

with test_tabs

test "in a window of any shape, the view leaves room for all of the panel, whatever it says" {
  set_time_limit(160m)
  tab = open_lesson()
  tab.set_gpu_drawing(false)

  // After 13 seconds, the hint and the count are both longer.
  for pause in [0s, 13s] {
    wait(pause)
    for width in [280, 320, 480, 481, 501, 640, 741, 860, 861, 1000, 2400] {
      for height in [240, 390, 600, 1200] {
        tab.resize(width, height)
        corner = pixel_of(tab, Vec2.zero())
        size = pixel_of(tab, vec2(256, 144)) - corner
        tablet = BoundingBox { x: corner.x, y: corner.y, width: size.x, height: size.y }
        expect not is_covered(tab, tablet)
        parts = tab.bounding_boxes(css(".panel p, .panel button"))
        expect parts.all(box => box.x >= 0 and box.x + box.width <= F64(width))
      }
    }
  }
}

test "the panel fits on a touch screen too, where its buttons are larger" {
  set_time_limit(160m)
  tab = open_lesson(has_touch_screen: each(false, true))
  tab.set_gpu_drawing(false)
  expect_panel_to_fit(tab)
}
