test "a number is spelled in base sixty, from left to right, after its sign" {
  numerals = Entry(:fish, 743).strokes[3..].list()
  expect numerals.map(stroke => stroke.meaning.value) == [600, 60, 60, 10, 10, 1, 1, 1]
  for k in 1..numerals.size {
    expect numerals[k - 1].shape.head.x < numerals[k].shape.head.x
  }
}

test "each species has a sign of its own" (one: Species, other: Species) {
  expect (sign_for(one) == sign_for(other)) == (one == other)
}
