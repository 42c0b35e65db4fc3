import shading { direction }
import ./rules/clay { Clay, full_bowl }
import ./testing/lessons { drain }

test "a quick stroke leaves an unbroken bridge, as wide as the finger" {
  var tablet = Tablet(Clay.new(_ => 0))
  Stroke { from: vec2(40, 70), to: vec2(200, 70) }.wet(edit tablet)
  for x in 40..200 {
    expect tablet.clay.is_damp(74 * columns + x) and not tablet.clay.is_damp(76 * columns + x)
  }

  expect full_bowl - tablet.clay.bowl == tablet.clay.moisture.sum(clay.drops)
}

test "a stroke on the mat takes no water" {
  var tablet = Tablet(Clay.new(_ => 0))
  Stroke { from: vec2(-500, -90), to: vec2(1, 1) }.wet(edit tablet)
  expect tablet.clay.bowl == full_bowl
}

// Somewhere on the tablet, or on the mat around it.
fn somewhere(at: (u8, u8)) -> Vec2 { vec2(F32(at.0) * 1.1, F32(at.1) * 0.7) - 12 }

test "a stroke wets the clay under its path, and none that's further off or at the rim" (
  start: (u8, u8),
  end: (u8, u8),
) {
  (from, to) = (somewhere(start), somewhere(end))
  var tablet = Tablet(Clay.new(_ => 0))
  Stroke { from, to }.wet(edit tablet)

  for cell in 0..clay.cell_count {
    at = slab.middle_of(cell)
    is_beside = (at - from).dot(to - from) > 0 and (at - to).dot(from - to) > 0
    distance = if is_beside {
      (at - from).cross(to - from).abs() / (to - from).length()
    } else {
      min((at - from).length(), (at - to).length())
    }

    if distance > 5.51 or slab.inset(at) < 1.5 { expect not tablet.clay.is_damp(cell) }
    if distance < 5.4 and slab.inset(at) > 2 { expect tablet.clay.is_damp(cell) }
  }
}

test "the last of the water goes where a quick stroke upward began" {
  var tablet = Tablet(Clay.new(_ => 0))
  drain(edit tablet, 200_000)
  Stroke { from: vec2(60, 120), to: vec2(60, 60) }.wet(edit tablet)
  expect tablet.clay.is_damp(110 * columns + 60) and not tablet.clay.is_damp(60 * columns + 60)
}

test "a stroke that empties the bowl is whole as far as it gets, whichever way it goes" (
  heading: u16,
  share: u8,
) {
  (from, way) = (vec2(128, 74), direction(slab.angle_of(heading)))
  var tablet = Tablet(Clay.new(_ => 0))
  drain(edit tablet, Int(share) * 1500)
  Stroke { from, to: from + way * 60 }.wet(edit tablet)
  expect tablet.clay.bowl == 0

  var last_damp: F32 = 0, first_dry: F32 = 60
  for cell in 3 * columns..clay.cell_count {
    offset = slab.middle_of(cell) - from
    (along, aside) = (offset.dot(way), offset.cross(way).abs())
    if tablet.clay.is_damp(cell) {
      last_damp = max(last_damp, along)
    } else if along > 0 and aside < 5 {
      first_dry = min(first_dry, along)
    }
  }

  // Its end may be ragged, by up to the length of a fingertip.
  expect last_damp - first_dry < 8
}

test "a stroke is on the tablet if it passes over a cell of it, and not if it stays clear of them" (
  start: (u8, u8),
  end: (u8, u8),
) {
  stroke = Stroke { from: somewhere(start), to: somewhere(end) }
  is_on = stroke.is_on_tablet()
  var is_near = false
  for cell in 0..clay.cell_count {
    at = slab.middle_of(cell)
    distance = (stroke.nearest(at) - at).length()
    if distance < 0.75 and slab.inset(at) > 1.5 { expect is_on }
    if distance < 2 and slab.inset(at) > 0 { is_near = true }
  }

  expect is_near or not is_on
}
