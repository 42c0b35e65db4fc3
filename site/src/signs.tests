import shading { Vec2 }

fn span(shape: Wedge) -> Vec2 { shape.tail - shape.head }

test "a number is spelled in base sixty, from left to right, after its sign" {
  numerals = Entry(:fish, 743).wedges[3..].list()
  expect numerals.map(wedge => wedge.meaning.value) == [600, 60, 60, 10, 10, 1, 1, 1]
  for k in 1..numerals.size {
    expect numerals[k - 1].shape.head.x < numerals[k].shape.head.x
  }
}

test "each species has a sign of its own" (one: Species, other: Species) {
  expect (sign_for(one) == sign_for(other)) == (one == other)
}

test "1 and 60 are a small and a tall upright, and 10 and 600 a small and a large corner" {
  [six_hundred, sixty, ten, one] = Entry(:fish, 671).wedges[3..].map(wedge => wedge.shape) else {
    panic("671 has one of each numeral")
  }

  for upright in [one, sixty] {
    expect span(upright).x == 0 and span(upright).y > upright.width * 2
  }

  for corner in [ten, six_hundred] {
    expect span(corner).y == 0 and span(corner).x.abs() < corner.width
  }

  expect span(sixty).y > span(one).y * 1.5 and six_hundred.width > ten.width * 1.5
}
