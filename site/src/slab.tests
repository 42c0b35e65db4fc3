test "a place is in the same cell whether it's a vector or whole numbers" (place: Place) {
  expect place_of(vector_of(place)) == place
  expect cell_at(vector_of(place)) == place.cell()
}

test "a heading comes back from its angle" (heading: u16) {
  expect heading_of(angle_of(heading)) == heading
  expect heading_of(angle_of(heading) - tau) == heading
}

test "the rim dries first, and the clay between the islands dries before they do" {
  slab = Slab(u16(each(0..20)))
  for rim in [vec2(3, 72), vec2(253, 72), vec2(128, 3), vec2(128, 141)] {
    expect slab.seconds_until_dry(rim) < 45
  }

  for k in 0..2 {
    (one, next) = (slab.islands[k].center, slab.islands[k + 1].center)
    strait = slab.seconds_until_dry(one.mix(next, 0.5))
    expect 100 < strait < min(slab.seconds_until_dry(one), slab.seconds_until_dry(next))
  }
}

test "any fresh tablet is dry off its rim, and dries out in about three and a half minutes" (
  seed: u16,
) {
  fresh = Slab(seed).fresh_clay()
  expect 190 * ticks_per_second < (fresh.moisture.max() else 0) <= 220 * ticks_per_second
  for cell in 0..clay.cell_count {
    if fresh.is_damp(cell) { expect inset(middle_of(cell)) > 0 }
  }
}
