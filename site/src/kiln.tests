import shading { vec2 }
import ./captions
import ./draw/relief
import ./lesson { Lesson, tablet_in }
import ./rules/animal { Animal, Species }
import ./rules/clay { Moisture }
import ./rules/fired { Fired }
import ./rules/tablet { Mark, Meaning }
import ./slab { Slab }
import ./testing/lessons { animals_in, run_for, starred }

test "the kiln dries any clay within five seconds, driest first, and is done within eight" (
  amounts: [Moisture; 3],
) {
  set_time_limit(10m)
  var kiln = Kiln(), inside = Clay.new(cell => amounts[cell % 3])
  kiln.light()
  var damp_for = [0; 3], ticks = 0
  while not kiln.is_done() {
    inside.bake(heat: kiln.tick(inside))
    ticks += 1
    for cell in 0..3 {
      if inside.is_damp(cell) { damp_for[cell] += 1 }
    }
  }

  expect ticks < 8 * ticks_per_second and inside.is_all_dry()
  for cell in 0..3 {
    expect damp_for[cell] < 5 * ticks_per_second

    // It's never slower than the sun.
    expect damp_for[cell] <= clay.drops(amounts[cell])
    for other in 0..3 {
      if amounts[cell] <= amounts[other] { expect damp_for[cell] <= damp_for[other] }
    }
  }
}

test "the wettest clay is still damp after three seconds, and half as wet has dried" {
  var kiln = Kiln(), inside = Clay.new(cell => if cell == 0 { clay.wettest } else { 9000 })
  kiln.light()
  for _ in 0..3 * ticks_per_second { inside.bake(heat: kiln.tick(inside)) }
  expect inside.is_damp(0) and not inside.is_damp(1)
}

test "a tablet can't be fired before its star, and a blank one never can" {
  set_time_limit(10m)
  var lesson = Lesson(1)
  is_blank = each(false, true)
  if not is_blank { run_for(edit lesson, 3) }
  lesson.hand_in()
  for _ in 0..(if is_blank { 40 } else { 31 }) {
    run_for(edit lesson, 1)
    lesson.fire()
    expect not lesson.can_be_fired() and not lesson.kiln.is_lit
  }

  lesson.tick()
  expect lesson.can_be_fired() == not is_blank
}

test "in the kiln each animal runs until its clay dries, whatever the finger or the bowl does" {
  set_time_limit(10m)
  var lesson = starred()
  lesson.touch(vec2(6, 72))
  lesson.fire()
  (bowl, furrowed) = (lesson.tablet.clay.bowl, relief.furrow(lesson.terrain, vec2(128, 72)))
  expect bowl < clay.full_bowl and animals_in(lesson).any(creature => creature.state == :moving)
  expect captions.caption(lesson) == "The tablet is in the kiln."

  for ticks in 1..=8 * ticks_per_second {
    before: List<Animal> = animals_in(lesson)
    lesson.touch(vec2(F32(ticks), 72))
    lesson.tip_bowl()
    lesson.fire()
    lesson.tick()
    for index, creature in animals_in(lesson) {
      is_damp = lesson.tablet.clay.is_damp(before[index].pose.place.cell())
      expect (creature.pose != before[index].pose) == is_damp
      expect creature.state == if is_damp { :moving } else { :set }
      expect not is_damp or ticks < 5 * ticks_per_second
    }
  }

  expect lesson.is_fired() and not lesson.can_be_fired()
  expect lesson.tablet.clay.bowl == bowl
  expect relief.furrow(lesson.terrain, vec2(128, 72)) == furrowed == 0
  expect captions.caption(lesson) == "The teacher: “Now no wet finger can spoil it.”"

  // Not even its cracks go on opening.
  cooled = lesson.tablet.clay
  run_for(edit lesson, 120)
  expect lesson.tablet.clay == cooled
}

test "a fired tablet is stored with its wedges, imprints, furrows and cracks" {
  set_time_limit(10m)
  var lesson = starred()
  lesson.touch(vec2(6, 72))
  lesson.touch(vec2(128, 72))
  lesson.fire()
  run_for(edit lesson, 8)

  fired = await lesson.take_from_kiln(Clock.now())
  kept = Fired.from_bytes(fired.to_bytes()) else panic("it should be read")
  expect kept == fired and Slab(kept.seed) == lesson.slab and kept.marks == lesson.tablet.marks
  expect kept.imprints.map(imprint => imprint.pose) == animals_in(lesson).map(animal => animal.pose)
  expect kept.moisture == lesson.tablet.clay.moisture and kept.bowl == lesson.tablet.clay.bowl
  expect kept.furrows[slab.cell_at(vec2(100, 72))] < 1
  for cell, furrow in kept.furrows { expect furrow == lesson.terrain.at(cell).from_furrow }
}

test "a tablet with 35,999 written is fired and stored with every animal of each species" {
  set_time_limit(20m)
  var lesson = starred(), expected = [lesson.tablet.written(), 0, 0, 0, 0]
  for k, meaning in [Meaning.six_hundred, :sixty, :ten, :one] {
    mark = Mark { ..lesson.tablet.marks[0], meaning, species: Species.all[k + 1] }
    while tablet_in(edit lesson).press(mark) { expected[k + 1] += meaning.value }
  }

  lesson.fire()
  run_for(edit lesson, 8)
  fired = await lesson.take_from_kiln(Clock.now())
  kept = Fired.from_bytes(fired.to_bytes()) else panic("it should be read")
  expect kept.count() == 35_999 and Species.all.map(species => kept.count_of(species)) == expected
}
