import shading { vec2 }
import ./captions
import ./draw/relief
import ./rules/animal { Animal }
import ./rules/clay { Clay }
import ./testing/lessons { animals_in, drain, number_moving, place, run_for, stranded_flock }

// Only this file may reach into a lesson, so other tests set one up through here.
pub fn tablet_in(lesson: Lesson) -> edit Tablet { lesson.tablet }

test "a finger that's lifted and put down elsewhere wets nothing in between" {
  var lesson = stranded_flock(vec2(128, 72))
  lesson.touch(vec2(60, 72))
  lesson.touch(none)
  lesson.touch(vec2(200, 72))
  run_for(edit lesson, 1)
  expect animals_in(lesson)[..600].all(sheep => sheep.state == :set)
}

test "once the bowl is empty, the caption says so, and a stroke wakes nothing" {
  var lesson = stranded_flock(vec2(128, 72))
  expect not captions.caption(lesson).contains("empty")

  drain(edit lesson.tablet, 0)
  expect captions.caption(lesson).starts_with("The bowl is empty")

  lesson.touch(vec2(100, 72))
  lesson.touch(vec2(128, 72))
  run_for(edit lesson, 1)
  expect animals_in(lesson)[..600].all(sheep => sheep.state == :set)
}

test "a dry finger leaves no furrow in dry clay" {
  var lesson = stranded_flock(vec2(128, 72))
  drain(edit lesson.tablet, 0)
  lesson.touch(vec2(100, 72))
  lesson.touch(vec2(150, 72))
  expect relief.furrow(lesson.terrain, vec2(128, 72)) == 0
}

test "a stroke furrows the soft clay under it and no dry clay, however much water there is" (
  start: (u8, u8),
  end: (u8, u8),
  share: u8,
) {
  set_time_limit(10m)

  // The left half is damp. A third of the time, the bowl is empty.
  var lesson = Lesson(1)
  lesson.tablet = Tablet(Clay.new(cell => if cell % clay.columns < 128 { 2000 } else { 0 }))
  drain(edit lesson.tablet, max(33 - Int(share % 50), 0) * 16_000)

  stroke = Stroke {
    from: vec2(F32(start.0), F32(start.1) * 0.25),
    to: vec2(255 - F32(end.0), 143 - F32(end.1) * 0.25),
  }

  lesson.touch(stroke.from)
  lesson.touch(stroke.to)
  for cell, moisture in lesson.tablet.clay.moisture {
    at = slab.middle_of(cell)
    if moisture <= 0 { expect relief.furrow(lesson.terrain, at) == 0 }
    if moisture > 30 * ticks_per_second and (stroke.nearest(at) - at).length() < 2 {
      expect relief.furrow(lesson.terrain, at) > 0.8
    }
  }
}

// Running for that long is slow, so this sets the lesson's clock.
test "in an untouched lesson, each hint comes on its second and no sooner" {
  hints = [
    (0, "Each number"),
    (12, "Drag a finger"),
    (40, "Scroll or pinch"),
    (65, "Whatever the dryness catches"),
    (105, "Draw a spiral"),
    (145, "Only islands are left"),
  ]

  var lesson = Lesson(1)
  for seconds in 0..=190 {
    lesson.ticks = seconds * ticks_per_second
    (_, words) = hints.last_where(((from, _)) => from <= seconds) else panic("one is from 0")
    expect captions.caption(lesson).starts_with(words)
  }
}

test "a tablet is blank until the first numeral, even if the reed was just about to press that" {
  var lesson = Lesson(1), just_before = Lesson(1)
  while lesson.tablet.written() == 0 {
    if lesson.ticks > 0 { just_before.tick() }
    lesson.tick()
  }

  just_before.hand_in()
  run_for(edit just_before, 12)
  expect not just_before.tablet.marks.is_empty()
  expect captions.caption(just_before).contains("not one number")

  lesson.hand_in()
  run_for(edit lesson, 12)
  expect captions.caption(lesson).contains("as if a goose wrote them")
}

test "a whole lesson leaves tens of thousands of imprints, spread over the tablet and none off it" {
  set_time_limit(20m)
  var lesson = Lesson(2), most_moving = 0
  while not lesson.teacher.has_come() {
    run_for(edit lesson, 1)
    most_moving = max(most_moving, number_moving(lesson))
  }

  imprints: List<Animal> = animals_in(lesson)
  expect 190 < lesson.seconds() < 240 and most_moving > 20_000
  expect imprints.all(creature => creature.state == :set and slab.inset(place(creature)) > 0)
  expect Set.of(imprints.map(creature => creature.pose.place.cell())).size * 2 > imprints.size

  // Once the teacher has it, water still wakes the animals, but the boy writes no more.
  lesson.touch(vec2(60, 72))
  lesson.touch(vec2(200, 72))
  run_for(edit lesson, 5)
  expect animals_in(lesson).size == imprints.size and animals_in(lesson) != imprints
}
