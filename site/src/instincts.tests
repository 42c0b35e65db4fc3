// What the herds do in a lesson, by themselves and under a finger.
import shading { vec2 }
import ./finger { Stroke }
import ./lesson { Lesson, tablet_in }
import ./rules/animal { Species }
import ./testing/lessons { animals_in, drain, place, run_for, stranded_flock }

fn facing(creature: Animal) -> Vec2 { direction(slab.angle_of(creature.pose.heading)) }

fn moving(animals: [Animal], kind: Species) -> List<Animal> {
  animals.filter(creature => creature.species == kind and creature.state == :moving)
}

// Whether there are plenty of animals, and three in four of them pass the test.
fn mostly(animals: [Animal], passes: fn(Animal) -> Bool) -> Bool {
  animals.size > 100 and animals.count(creature => passes(creature)) * 4 > animals.size * 3
}

test "sheep flock, geese file along the lines, and fish shoal in the thumbprints" {
  set_time_limit(120s)
  var lesson = Lesson(1)
  run_for(edit lesson, 20)
  settled = lesson.tablet.written()
  run_for(edit lesson, 30)
  animals = animals_in(lesson)[..settled]

  flock = moving(animals, :sheep)
  expect mostly(flock, sheep => {
    beside = flock.filter(other => (place(other) - place(sheep)).length() < 3)
    beside.count(other => facing(other).dot(facing(sheep)) > 0.8) > 5
  })

  expect mostly(moving(animals, :geese), goose => {
    at = place(goose)
    (at.y - slab.rule_y(slab.nearest_rule(at.y), at.x)).abs() < 4 and facing(goose).x.abs() > 0.6
  })

  expect mostly(moving(animals, :fish), fish => {
    lesson.slab.nearest_thumbprint(place(fish)).locate(place(fish)).length() < 1.2
  })
}

test "a stranded flock wakes, and crosses a bridge the way that it was painted" {
  (start, way) = (vec2(128, 72), each(vec2(1, 0), vec2(-1, 0), vec2(0.6, 0.8)))
  var lesson = stranded_flock(start)
  imprints: List<Animal> = animals_in(lesson)
  expect imprints.all(sheep => sheep.state == :set)

  lesson.touch(start - way * 8)
  lesson.touch(start + way * 70)
  lesson.touch(none)
  run_for(edit lesson, 15)

  // The flock is wider than the stroke, and those beside it sleep on.
  var woken = List<Animal>()
  for index, imprint in imprints {
    if (place(imprint) - start).cross(way).abs() < 4.5 { woken.push(animals_in(lesson)[index]) }
    if (place(imprint) - start).cross(way).abs() > 6.5 {
      expect animals_in(lesson)[index] == imprint
    }
  }

  expect mostly(woken, sheep => (place(sheep) - start).dot(way) > 30)
}

test "a flock turns back when its bridge is painted again, the other way" {
  (west, east) = (vec2(70, 72), vec2(190, 72))
  var lesson = stranded_flock(vec2(128, 72))
  for (from, to) in [(west, east), (east, west)] {
    lesson.touch(from)
    lesson.touch(to)
    lesson.touch(none)
    run_for(edit lesson, 2)
  }

  run_for(edit lesson, 3)
  expect mostly(moving(animals_in(lesson)[..600], :sheep), sheep => facing(sheep).x < -0.5)
}

test "a flock winds in along a spiral" {
  set_time_limit(120s)
  center = vec2(128, 72)
  var lesson = stranded_flock(center + vec2(30, 0))

  // It makes two turns, with dry clay between them.
  for k in 0..157 {
    lesson.touch(center + direction(F32(k) * 0.08) * (30 - F32(k) * 0.165))
  }

  lesson.touch(none)
  run_for(edit lesson, 28)
  expect mostly(moving(animals_in(lesson)[..600], :sheep), sheep => {
    outward = place(sheep) - center
    outward.length() < 23 and outward.normalize_or_zero().cross(facing(sheep)) > 0.6
  })
}

test "a flock circles a finger that's held still, even with an empty bowl" {
  center = vec2(128, 72)
  var lesson = stranded_flock(center)
  for y in 50..95 by 3 {
    Stroke { from: vec2(105, F32(y)), to: vec2(150, F32(y)) }.wet(edit tablet_in(edit lesson))
  }

  if each(false, true) { drain(edit tablet_in(edit lesson), 0) }
  held = center + vec2(8, 0)
  lesson.touch(held)
  run_for(edit lesson, 10)
  expect mostly(
    animals_in(lesson)[..600],
    sheep => (place(sheep) - held).normalize_or_zero().cross(facing(sheep)) > 0.6,
  )
}
