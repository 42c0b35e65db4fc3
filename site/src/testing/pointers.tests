// The mouse, at places on the clay, and fingers, at pixels of the canvas.
import shading { Vec2, vec2 }
import test_tabs { BrowserTab, css }
import ./layout { pixel_of }

pub fn point_at(tab: BrowserTab, place: Vec2) {
  pixel = pixel_of(tab, place)
  tab.point_at(css("canvas"), pixel.x, pixel.y)
}

pub fn swipe(tab: BrowserTab, from: Vec2, to: Vec2) {
  point_at(tab, from)
  tab.pointer_down()
  point_at(tab, to)
  tab.pointer_up()
}

pub fn land(tab: BrowserTab, finger: Int, pixel: Vec2) {
  tab.finger_down(css("canvas"), pixel.x, pixel.y, finger: finger)
}

pub fn slide(tab: BrowserTab, finger: Int, pixel: Vec2) {
  tab.finger_move(css("canvas"), pixel.x, pixel.y, finger: finger)
}

pub fn dab(tab: BrowserTab) { swipe(tab, vec2(128, 72), vec2(128, 72)) }
