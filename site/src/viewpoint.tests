test "zooming keeps the same clay under the pointer" {
  var seen = Viewpoint { window: vec2(1320, 834), panel_height: 84 }
  pointer = vec2(400, 300)
  before = seen.under(pointer)
  seen.drag(pointer, pointer, 3)
  expect seen.zoom == 3 and (seen.under(pointer) - before).length() < 0.01
}

test "zoomed out, any window shows the whole tablet above the panel, however it's dragged" {
  var seen = Viewpoint {
    window: each(vec2(390, 800), vec2(1440, 900), vec2(2400, 500)),
    panel_height: each(84, 150),
    zoom: 5,
  }

  seen.drag(vec2(0, 0), vec2(9000, -9000), 0.001)
  (first, last) = (seen.under(Vec2.zero()), seen.under(seen.window - vec2(0, seen.panel_height)))
  expect first.x < 0 and first.y < 0 and last.x > slab.size.x and last.y > slab.size.y
}
