import ./rules/clay { Clay, full_bowl }

test "a quick stroke leaves an unbroken bridge, as wide as the finger" {
  var tablet = Tablet(Clay.new(_ => 0))
  Stroke { from: vec2(40, 70), to: vec2(200, 70) }.wet(edit tablet)
  for x in 40..200 {
    expect tablet.clay.is_damp(74 * columns + x) and not tablet.clay.is_damp(76 * columns + x)
  }

  expect full_bowl - tablet.clay.bowl == tablet.clay.moisture.sum(clay.drops)
}

test "a stroke on the mat takes no water" {
  var tablet = Tablet(Clay.new(_ => 0))
  Stroke { from: vec2(-500, -90), to: vec2(1, 1) }.wet(edit tablet)
  expect tablet.clay.bowl == full_bowl
}
