// Where things are in the window.
import shading { Vec2, vec2 }
import test_tabs { BoundingBox, BrowserTab, css }
import ../viewpoint { Viewpoint }

// The view when it's all the way out.
pub fn whole(tab: BrowserTab) -> Viewpoint {
  box = tab.bounding_box(css(".panel"))
  Viewpoint { window: vec2(F32(box.width), F32(box.y + box.height)), panel_height: F32(box.height) }
}

pub fn pixel_of(tab: BrowserTab, place: Vec2) -> Vec2 {
  seen = whole(tab)
  (place - seen.camera().top_left) * seen.pixels_per_cell()
}

pub fn are_in_sight(tab: BrowserTab, target: Str) -> Bool {
  page = tab.bounding_box(css("html"))
  tab.bounding_boxes(target).all(box => {
    box.x >= 0
      and box.x + box.width <= page.width
      and box.y >= 0
      and box.y + box.height <= page.height
  })
}

pub fn is_covered(tab: BrowserTab, tablet: BoundingBox) -> Bool {
  tab.bounding_boxes(css(".panel p, .panel button")).any(box => box.overlaps(tablet))
}

// At any width, each part of the panel is inside it, and none is over another.
pub fn expect_panel_to_fit(tab: BrowserTab) {
  for width in [280, 341, 390, 500, 501, 741, 861, 1280, 2400, 792] {
    tab.resize(width, 534)
    top = tab.bounding_box(css(".panel")).y
    parts = tab.bounding_boxes(
      css(".trouble span, .caption, .water b, .count span, .another, .panel button")
    )
    for part in parts.filter(part => part.height > 0) {
      expect part.x >= 0 and part.x + part.width <= F64(width)
      expect part.y >= top and part.y + part.height <= 534
      expect parts.count(other => other.overlaps(part)) == 1
    }
  }
}
