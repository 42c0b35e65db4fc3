// Where things are in the window.
import shading { Vec2, vec2 }
import test_tabs { BoundingBox, BrowserTab, css }
import ../viewpoint { Viewpoint }

// The view when it's all the way out.
pub fn whole(tab: BrowserTab) -> Viewpoint {
  box = tab.bounding_box(css(".panel"))
  Viewpoint { window: vec2(F32(box.width), F32(box.y + box.height)), panel_height: F32(box.height) }
}

pub fn pixel_of(tab: BrowserTab, place: Vec2) -> Vec2 {
  seen = whole(tab)
  (place - seen.camera().top_left) * seen.pixels_per_cell()
}

pub fn middle_of(box: BoundingBox) -> Vec2 {
  vec2(F32(box.x + box.width / 2), F32(box.y + box.height / 2))
}

pub fn are_in_sight(tab: BrowserTab, target: Str) -> Bool {
  page = tab.bounding_box(css("html"))
  tab.bounding_boxes(target).all(box => {
    box.x >= 0
      and box.x + box.width <= page.width
      and box.y >= 0
      and box.y + box.height <= page.height
  })
}

pub fn is_covered(tab: BrowserTab, tablet: BoundingBox) -> Bool {
  tab.bounding_boxes(css(".panel p, .panel button")).any(box => box.overlaps(tablet))
}

// These are on each side of where the style sheet rearranges the panel.
const widths = [280, 320, 341, 390, 480, 481, 500, 501, 640, 741, 860, 861, 1000, 1280, 2400]

// At any width, each part of the panel is inside it, and none is over another or over the tablet.
// The window is then put back as it was.
pub fn expect_panel_to_fit(tab: BrowserTab, height: Int = 534) {
  for width in widths {
    tab.resize(width, height)
    expect_parts_to_fit(tab)
  }

  tab.resize(792, 534)
  expect_parts_to_fit(tab)
}

fn expect_parts_to_fit(tab: BrowserTab) {
  (window, seen) = (tab.bounding_box(css("html")), whole(tab))
  rows = tab.bounding_boxes(css(".panel p, .panel button"))
  expect rows.all(row => row.x >= 0 and row.x + row.width <= window.width)

  top = tab.bounding_box(css(".panel")).y
  parts = tab.bounding_boxes(
    css(".trouble span, .caption, .water b, .count span, .another, .panel button")
  )
  for part in parts.filter(part => part.height > 0) {
    expect part.x >= 0 and part.x + part.width <= window.width
    expect part.y >= top and part.y + part.height <= window.height
    expect parts.count(other => other.overlaps(part)) == 1
  }

  (corner, size) = (pixel_of(tab, Vec2.zero()), vec2(256, 144) * seen.pixels_per_cell())
  expect not is_covered(tab, BoundingBox {
    x: corner.x,
    y: corner.y,
    width: size.x,
    height: size.y,
  })
}
