import ./rules/animal { Species }

// The company of a sheep that stands at (50, 50), with one other animal a distance to its right.
fn beside(neighbor: Species, distance: F32, is_neighbor_leader: Bool = false) -> Company {
  var all = Herd(), throng = Crowd()
  if not is_neighbor_leader { all.release(1, :sheep, slab.place_of(vec2(200, 100))) }
  all.release(1, neighbor, slab.place_of(vec2(50.5 + distance, 50.5)))
  all.release(1, :sheep, slab.place_of(vec2(50.5, 50.5)))
  throng.survey(all, 1)
  throng.around(all.animals, all.count - 1)
}

test "a close neighbor shoves, and only kin set an example" {
  expect beside(:sheep, 0.7).shove.x < 0 and beside(:sheep, 0.7).heading.length() > 0.9
  expect beside(:geese, 0.7).shove.x < 0 and beside(:geese, 0.7).heading == Vec2.zero()
  expect beside(:sheep, 5) == Company {}
}

test "a leader is felt from further away" {
  expect beside(:oxen, 2).shove.x == 0
  expect beside(:oxen, 2, is_neighbor_leader: true).shove.x < 0
}
