// Which part of the tablet the window shows.
import shading { Camera2d, Vec2, mix, vec2 }
import ./slab

const most_zoom = 10.0

// The tablet, with a little of the mat around it.
const stage = slab.size + vec2(8, 6)

// At a `zoom` of 1, the whole tablet just fits above the panel that runs along the bottom of the
// window. Both are measured in CSS pixels.
pub data Viewpoint { window: Vec2, panel_height: F32, center: Vec2 = slab.size / 2, zoom: F32 = 1 }

pub fn pixel_at(x: F64, y: F64) -> Vec2 { vec2(F32(x), F32(y)) }

pub fn Viewpoint.room(self) -> Vec2 { (@window - vec2(0, @panel_height)).max(vec2(1, 1)) }

pub fn Viewpoint.pixels_per_cell(self) -> F32 {
  min(@room().x / stage.x, @room().y / stage.y) * @zoom
}

// The zoom at which the tablet is as tall as the window.
pub fn Viewpoint.zoom_to_fill(self) -> F32 { @room().y / stage.y / @pixels_per_cell() * @zoom }

pub fn Viewpoint.under(self, pixel: Vec2) -> Vec2 {
  @center + (pixel - @room() / 2) / @pixels_per_cell()
}

// The clay goes on behind the panel and beyond the window, but it can't be touched there.
pub fn Viewpoint.clay_in_sight(self, pixel: Vec2) -> Vec2? {
  if 0 <= pixel.x <= @room().x and 0 <= pixel.y <= @room().y { @under(pixel) } else { none }
}

pub fn Viewpoint.camera(self) -> Camera2d {
  Camera2d { top_left: @under(Vec2.zero()), size: @window / @pixels_per_cell() }
}

pub fn Viewpoint.resize(edit self, window: Vec2, panel_height: F32) {
  (@window, @panel_height) = (window.max(vec2(1, 1)), panel_height)
  @look_at(@center)
}

// Zooms by `scale`, and brings the clay that was under one pixel to another.
pub fn Viewpoint.drag(edit self, from: Vec2, to: Vec2, scale: F32) {
  held = @under(from)
  @zoom = (@zoom * scale).clamp(1, most_zoom)
  @look_at(@center + held - @under(to))
}

// Goes a `share` of the way to another center and zoom.
pub fn Viewpoint.approach(edit self, center: Vec2, zoom: F32, share: F32) {
  @zoom = mix(@zoom.ln(), zoom.clamp(1, most_zoom).ln(), share).exp()
  @look_at(@center.mix(center, share))
}

// The view stops at the tablet's edges, so that it can't be lost.
fn Viewpoint.look_at(edit self, center: Vec2) {
  slack = (stage - @room() / @pixels_per_cell()).max(Vec2.zero()) / 2
  @center = center.max(slab.size / 2 - slack).min(slab.size / 2 + slack)
}
