// Lessons and tablets to test off the page, where time passes much more quickly.
import gpu
import shading { Vec2 }
import ../lesson { Lesson, tablet_in }
import ../rules/animal { Animal, Urge }
import ../rules/clay { Clay, ticks_per_second }
import ../rules/herd
import ../rules/tablet { Mark, Tablet }
import ../slab

pub fn run_for(edit running: Lesson, seconds: u8) {
  for _ in 0..Int(seconds) * ticks_per_second { running.tick() }
}

pub fn animals_in(shown: Lesson) -> [Animal] {
  shown.tablet.herd.animals.items()[..shown.tablet.herd.count]
}

pub fn number_moving(shown: Lesson) -> Int {
  animals_in(shown).count(creature => creature.state == :moving)
}

pub fn place(creature: Animal) -> Vec2 { slab.vector_of(creature.pose.place) }

// Pours all but `drops_left` of the bowl into the top three rows, which no test looks at.
pub fn drain(edit drained: Tablet, drops_left: Int) {
  for cell in 0..3 * clay.columns {
    wanted = clay.drops(drained.clay.moisture[cell]) + drained.clay.bowl - drops_left
    drained.wet(cell, i32(min(wanted, clay.wettest)))
  }

  expect drained.clay.bowl == drops_left
}

// The boy has nowhere to write, and 600 sheep have set around a place.
pub fn stranded_flock(at: Vec2) -> Lesson {
  var made = Lesson(1)
  tablet_in(edit made) =
    Tablet(Clay.new(cell => if (slab.middle_of(cell) - at).length() < 10 { 80 } else { 0 }))
  mark = Mark {
    meaning: :six_hundred,
    species: :sheep,
    place: slab.place_of(at),
    heading: 0,
    length: 4000,
    width: 2000,
  }

  expect tablet_in(edit made).press(mark)
  run_for(edit made, 3)
  made
}

// The teacher was called after three seconds, and has just begun his star.
pub fn starred() -> Lesson {
  var made = Lesson(1)
  run_for(edit made, 3)
  made.hand_in()
  run_for(edit made, 31)
  made.tick()
  made
}

// It has its star and is cracked all over, with this many drops left in the bowl.
pub fn cracked(drops_left: Int) -> Lesson {
  var made = starred()
  drain(edit tablet_in(edit made), drops_left)
  tablet_in(edit made).tick(gpu.Buffer.filled(herd.capacity, Urge {}), heat: clay.wettest)
  run_for(edit made, 120)
  expect made.tablet.clay.bowl == drops_left
  expect made.tablet.clay.moisture.all(moisture => moisture == clay.driest)
  made
}
