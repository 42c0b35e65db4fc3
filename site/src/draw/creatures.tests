import ../rules/animal { Pose, Step }

test "an imprint is drawn at its place, the same on every frame" (
  kind: Species,
  pose: Pose,
  last_step: Step,
  index: u16,
) {
  imprint = Animal { state: :set, species: kind, pose, last_step }
  drawn = quad_of(imprint, index, 0)
  expect drawn.center == slab.vector_of(pose.place)
  for ahead in [0.25, 0.99] { expect quad_of(imprint, index, F32(ahead)) == drawn }

  // It doesn't jump as it sets.
  expect quad_of(Animal { ..imprint, state: :moving }, index, 1) == drawn
}
