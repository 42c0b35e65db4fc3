import ./animal { State, Step }

const left = Place { x: 10_000, y: 50_000 }
const right = Place { x: 200_000, y: 50_000 }

// The left half dries on the third tick, and the right half on the hundredth.
fn lopsided() -> Tablet {
  Tablet(Clay.new(cell => if cell % clay.columns < 128 { 3 } else { 100 }))
}

fn wedge(meaning: Meaning, species: Species, place: Place) -> Mark {
  Mark { meaning, species, place, heading: 0, length: 4000, width: 2000 }
}

fn Tablet.walk_right(edit self, ticks: Int) {
  urges = gpu.Buffer.filled(herd.capacity, Urge { step: Step { x: 100 } })
  for _ in 0..ticks { @tick(urges) }
}

fn Tablet.number_of(self, species: Species, state: State) -> Int {
  @herd.animals.items().count(creature => creature.species == species and creature.state == state)
}

test "each numeral releases its number, and a sign's stroke releases none" {
  var tablet = lopsided()
  for meaning in Meaning.all { expect tablet.press(wedge(meaning, :geese, left)) }
  expect tablet.press(wedge(:ten, :oxen, right))
  expect tablet.written() == 681
  expect tablet.number_of(:geese, :moving) == 671 and tablet.number_of(:oxen, :moving) == 10
}

test "animals set where the clay dries, and water wakes them" {
  var tablet = lopsided()
  expect tablet.press(wedge(:ten, :sheep, left)) and tablet.press(wedge(:sixty, :fish, right))
  tablet.walk_right(5)
  expect tablet.number_of(:sheep, :set) == 10 and tablet.number_of(:fish, :moving) == 60
  expect tablet.herd.animals.items()[0].pose.place.x == 10_200
  expect not tablet.press(wedge(:one, :sheep, left))

  tablet.wet(left.cell(), 50)
  tablet.walk_right(1)
  expect tablet.number_of(:sheep, :moving) == 10 and tablet.written() == 70
}

test "the last animal of the assignment can't be written" {
  var tablet = lopsided()
  for meaning in [Meaning.six_hundred, :sixty, :ten, :one] {
    while tablet.press(wedge(meaning, :goats, right)) {}
  }

  expect tablet.written() == 35_999 and tablet.number_of(:goats, :moving) == 35_999
}
