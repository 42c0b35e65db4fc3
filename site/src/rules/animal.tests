const trot = Urge { step: Step { x: 40, y: -9 }, heading: 700, stride: 12_000, is_mirrored: true }

fn lamb_at(x: X, y: Y) -> Animal {
  Animal { state: :moving, species: :sheep, pose: Pose { place: Place { x, y } } }
}

test "an animal sets mid-stride, and goes on from there when it's woken" {
  var lamb = lamb_at(5000, 5000)
  lamb.tick(true, trot)
  lamb.tick(false, Urge {})
  expect lamb.state == :set and lamb.pose.place == Place { x: 5040, y: 4991 }
  expect lamb.pose.heading == 700 and lamb.pose.stride == 12_000 and lamb.pose.is_mirrored

  lamb.tick(true, trot)
  expect lamb.state == :moving and lamb.pose.place == Place { x: 5080, y: 4982 }
}

test "an animal that runs into a damp corner still moves" {
  var lamb = lamb_at(last_x, 0)
  lamb.tick(true, trot)
  expect lamb.pose.place == Place { x: last_x - 1, y: 0 }
}
