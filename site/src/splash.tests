import shading { Vec2 }
import ./captions
import ./draw/relief
import ./lesson { Lesson }
import ./rules/animal { Animal, Pose, Urge }
import ./rules/clay { Clay, ticks_per_second }
import ./terrain
import ./testing/lessons { animals_in, cracked, number_moving, place, run_for, stranded_flock }

test "all the clay that's inside the rim gets the same portion, and the very rim less or none" {
  for cell, portion in portions() {
    inset = slab.inset(slab.middle_of(cell))
    if inset > 5 { expect portion == whole_portion }
    if 1.6 < inset < 3 { expect 0 < portion < whole_portion }
    if inset < 1 { expect portion == 0 }
  }
}

// Every slab has the same outline, and an animal only steps from a cell that's damp.
test "no step leaves the tablet from any cell that gets water, whatever the animal wants" {
  var wetted = Clay.new(_ => 0)
  wetted.pour(portions())
  for cell in 0..cell_count {
    middle = slab.middle_of(cell)
    if not wetted.is_damp(cell) or slab.inset(middle) > 5 { continue }
    for from in 0..25 {
      start = middle + (vec2(F32(from % 5), F32(from / 5)) - 2) * 0.2499
      for way in 0..9 {
        step = slab.step_of((vec2(F32(way % 3), F32(way / 3)) - 1) * 100)
        var goat = Animal {
          state: :set,
          species: :goats,
          pose: Pose { place: slab.place_of(start) },
        }

        goat.tick(true, Urge { step })
        expect slab.inset(slab.vector_of(goat.pose.place)) > 0
      }
    }
  }
}

// Runs the lesson until this place is dry, and returns how many seconds that took.
fn Lesson.time_to_dry(edit self, at: Vec2) -> F32 {
  start = @seconds()
  while @tablet.clay.is_damp(slab.cell_at(at)) { @tick() }
  @seconds() - start
}

// How many seconds into the lesson the sun will have dried the last island.
fn Lesson.all_dry_at(self) -> F32 {
  @seconds() + F32(@tablet.clay.moisture.max() else 0) / ticks_per_second
}

test "a full bowl that's tipped while he writes is worth ten seconds, on dry clay and on an island" {
  set_time_limit(20m)
  var lesson = Lesson(1)
  run_for(edit lesson, 100)
  (far_end, written, untipped) = (vec2(243, 126), lesson.tablet.written(), lesson.all_dry_at())
  expect not lesson.tablet.clay.is_damp(slab.cell_at(far_end))

  lesson.tip_bowl()
  seconds = lesson.time_to_dry(far_end)
  expect 9 < seconds < 11 and (lesson.all_dry_at() - untipped - seconds).abs() < 0.05
  expect lesson.tablet.written() > written

  lesson.hand_in()
  run_for(edit lesson, 13)
  expect captions.caption(lesson)
    == "The teacher: “And you've used up the whole bowl. That was for the class.”"
}

fn Lesson.patches(self) -> List<terrain.Patch> {
  List.filled_by(clay.cell_count, cell => @terrain.at(cell))
}

test "half a bowl is worth five seconds, and leaves the strokes' furrows and trails as they were" {
  set_time_limit(120s)
  var lesson = stranded_flock(vec2(128, 72))

  // The boy would write in the wet clay, and the terrain has his wedges too.
  lesson.hand_in()
  for k in 0..200 {
    if lesson.tablet.clay.bowl <= clay.full_bowl / 2 { break }
    lesson.touch(vec2(20 + F32(k % 50) * 4, 20 + F32(k / 50) * 12))
    if k % 50 == 49 { lesson.touch(none) }
  }

  lesson.touch(none)
  (untouched, stroked) = (vec2(128, 120), lesson.patches())
  expect clay.percent_left(lesson.tablet.clay.bowl) == 50
  expect relief.furrow(lesson.terrain, vec2(128, 20)) > 0.8
  expect not lesson.tablet.clay.is_damp(slab.cell_at(untouched))

  lesson.tip_bowl()
  expect 4.5 < lesson.time_to_dry(untouched) < 5.5 and lesson.patches() == stroked
}

fn Lesson.has_all_on_tablet(self) -> Bool {
  animals_in(self).all(creature => slab.inset(place(creature)) > 0)
}

// The second of these lessons leaves unusually many imprints at the very rim.
test "a tipped bowl sets a dry carving running, until the sun sets it again" {
  set_time_limit(20m)
  var lesson = Lesson(each(u16(1), u16(52)))
  run_for(edit lesson, 20)
  lesson.hand_in()
  while number_moving(lesson) > 0 { run_for(edit lesson, 1) }
  imprints: List<Animal> = animals_in(lesson)
  untouched = lesson.patches()

  lesson.tip_bowl()
  expect clay.percent_left(lesson.tablet.clay.bowl) == 0
  run_for(edit lesson, 1)
  expect number_moving(lesson) * 10 >= imprints.size * 9
  run_for(edit lesson, 6)
  expect number_moving(lesson) * 2 > imprints.size
  run_for(edit lesson, 5)
  expect animals_in(lesson).count(creature => creature.state == :set) == imprints.size
  expect lesson.has_all_on_tablet() and lesson.patches() == untouched

  // Most have gone many times their own length.
  var runners = 0
  for index, imprint in imprints {
    if (place(animals_in(lesson)[index]) - place(imprint)).length() > 10 { runners += 1 }
  }

  expect runners * 3 > imprints.size * 2
}

// That early, the sun hasn't yet dried the clay that's too near the rim to get any of the bowl.
test "a finger at the rim leads no animal off a tablet that has just been begun and tipped" {
  set_time_limit(10m)
  var lesson = Lesson(7)
  run_for(edit lesson, each(u8(0), u8(4), u8(8)))
  lesson.tip_bowl()
  lesson.touch(vec2(30, 20))
  lesson.touch(vec2(30, -6))
  run_for(edit lesson, 12)
  expect animals_in(lesson).any(creature => slab.inset(place(creature)) < 1.5)
  expect lesson.has_all_on_tablet()
}

// How many ticks lie between the driest clay inside the rim and the least dry. Its color and its
// cracks both go by that.
fn Lesson.unevenness(self) -> Int {
  var inside = List<Int>()
  for cell, moisture in @tablet.clay.moisture {
    if slab.inset(slab.middle_of(cell)) > 5 { inside.push(moisture) }
  }

  (inside.max() else 0) - (inside.min() else 0)
}

test "a fifth of 1% of the bowl goes evenly over a cracked tablet, which fires with no edge" {
  set_time_limit(20m)
  var lesson = cracked(20_000), across = [0; 3], down = [0; 3]
  lesson.tip_bowl()
  expect lesson.tablet.clay.bowl == 0
  for cell, moisture in lesson.tablet.clay.moisture {
    across[cell % clay.columns * 3 / clay.columns] += clay.drops(moisture)
    down[cell / clay.columns * 3 / clay.rows] += clay.drops(moisture)
  }

  expect (across[..] + down).all(drops => 6000 <= drops <= 7600)
  expect lesson.unevenness() <= 1
  lesson.fire()
  run_for(edit lesson, 8)
  expect lesson.is_fired() and lesson.unevenness() <= 1
}
