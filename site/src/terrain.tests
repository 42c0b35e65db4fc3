import shading { direction, vec2 }

// A stroke through the middle of the tablet, and the tenths of a second since the one before it.
data Pass { heading: u16, aside: i8, pause: u8 }

test "the clay under the latest stroke leads its way, whatever was drawn there before" (
  passes: [Pass; 3],
) {
  soft = Clay.new(_ => clay.wettest)
  var underfoot = Terrain(), time: F32 = 0
  for pass in passes {
    time += F32(pass.pause) / 10
    way = direction(slab.angle_of(pass.heading))
    middle = vec2(128, 72) + way.perpendicular() * (F32(pass.aside) / 16)
    stroke = Stroke { from: middle - way * 20, to: middle + way * 20 }
    underfoot.lay_trail(stroke, time, soft)

    for cell in 0..cell_count {
      at = slab.middle_of(cell)
      if (stroke.nearest(at) - at).length() > 5.4 { continue }
      expect underfoot.at(cell).course.dot(way) > 0.49 and underfoot.at(cell).lure(time) == 1
    }
  }
}
