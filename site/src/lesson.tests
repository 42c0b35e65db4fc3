import shading { Vec2 }
import ./rules/animal { Animal, Species }

fn Lesson.run_for(edit self, seconds: u8) {
  for _ in 0..Int(seconds) * ticks_per_second { @tick() }
}

fn Lesson.animals(self) -> [Animal] { @tablet.herd.animals.items()[..@tablet.herd.count] }

fn place(creature: Animal) -> Vec2 { slab.vector_of(creature.pose.place) }
fn facing(creature: Animal) -> Vec2 { direction(slab.angle_of(creature.pose.heading)) }

fn moving(animals: [Animal], kind: Species) -> List<Animal> {
  animals.filter(creature => creature.species == kind and creature.state == :moving)
}

// Whether there are plenty of animals, and three in four of them pass the test.
fn mostly(animals: [Animal], passes: fn(Animal) -> Bool) -> Bool {
  animals.size > 100 and animals.count(creature => passes(creature)) * 4 > animals.size * 3
}

test "sheep flock, geese file along the lines, and fish shoal in the thumbprints" {
  set_time_limit(120s)
  var lesson = Lesson(1)
  lesson.run_for(20)
  settled = lesson.tablet.written()
  lesson.run_for(20)
  animals = lesson.animals()[..settled]

  flock = moving(animals, :sheep)
  expect mostly(flock, sheep => {
    beside = flock.filter(other => (place(other) - place(sheep)).length() < 3)
    beside.count(other => facing(other).dot(facing(sheep)) > 0.8) > 5
  })

  expect mostly(moving(animals, :geese), goose => {
    at = place(goose)
    (at.y - slab.rule_y(slab.nearest_rule(at.y), at.x)).abs() < 4 and facing(goose).x.abs() > 0.6
  })

  expect mostly(moving(animals, :fish), fish => {
    lesson.slab.nearest_thumbprint(place(fish)).locate(place(fish)).length() < 1.2
  })
}
