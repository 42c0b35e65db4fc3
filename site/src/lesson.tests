import shading { vec2 }
import ./captions
import ./draw/relief
import ./rules/animal { Animal, Species }
import ./rules/clay { Clay }
import ./rules/tablet { Mark, Meaning }
import ./testing/lessons {
  animals_in, cracked, drain, number_moving, place, run_for, starred, stranded_flock,
}

// Only this file may reach into a lesson, so other tests set one up through here.
pub fn tablet_in(lesson: Lesson) -> edit Tablet { lesson.tablet }

fn facing(creature: Animal) -> Vec2 { direction(slab.angle_of(creature.pose.heading)) }

fn moving(animals: [Animal], kind: Species) -> List<Animal> {
  animals.filter(creature => creature.species == kind and creature.state == :moving)
}

// Whether there are plenty of animals, and three in four of them pass the test.
fn mostly(animals: [Animal], passes: fn(Animal) -> Bool) -> Bool {
  animals.size > 100 and animals.count(creature => passes(creature)) * 4 > animals.size * 3
}

test "sheep flock, geese file along the lines, and fish shoal in the thumbprints" {
  set_time_limit(120s)
  var lesson = Lesson(1)
  run_for(edit lesson, 20)
  settled = lesson.tablet.written()
  run_for(edit lesson, 30)
  animals = animals_in(lesson)[..settled]

  flock = moving(animals, :sheep)
  expect mostly(flock, sheep => {
    beside = flock.filter(other => (place(other) - place(sheep)).length() < 3)
    beside.count(other => facing(other).dot(facing(sheep)) > 0.8) > 5
  })

  expect mostly(moving(animals, :geese), goose => {
    at = place(goose)
    (at.y - slab.rule_y(slab.nearest_rule(at.y), at.x)).abs() < 4 and facing(goose).x.abs() > 0.6
  })

  expect mostly(moving(animals, :fish), fish => {
    lesson.slab.nearest_thumbprint(place(fish)).locate(place(fish)).length() < 1.2
  })
}

test "a stranded flock wakes, and crosses a bridge the way that it was painted" {
  (start, way) = (vec2(128, 72), each(vec2(1, 0), vec2(-1, 0), vec2(0.6, 0.8)))
  var lesson = stranded_flock(start)
  imprints: List<Animal> = animals_in(lesson)
  expect imprints.all(sheep => sheep.state == :set)

  lesson.touch(start - way * 8)
  lesson.touch(start + way * 70)
  lesson.touch(none)
  run_for(edit lesson, 15)

  // The flock is wider than the stroke, and those beside it sleep on.
  var woken = List<Animal>()
  for index, imprint in imprints {
    if (place(imprint) - start).cross(way).abs() < 4.5 { woken.push(animals_in(lesson)[index]) }
    if (place(imprint) - start).cross(way).abs() > 6.5 {
      expect animals_in(lesson)[index] == imprint
    }
  }

  expect mostly(woken, sheep => (place(sheep) - start).dot(way) > 30)
}

test "a flock turns back when its bridge is painted again, the other way" {
  (west, east) = (vec2(70, 72), vec2(190, 72))
  var lesson = stranded_flock(vec2(128, 72))
  for (from, to) in [(west, east), (east, west)] {
    lesson.touch(from)
    lesson.touch(to)
    lesson.touch(none)
    run_for(edit lesson, 2)
  }

  run_for(edit lesson, 3)
  expect mostly(moving(animals_in(lesson)[..600], :sheep), sheep => facing(sheep).x < -0.5)
}

test "a flock winds in along a spiral" {
  set_time_limit(120s)
  center = vec2(128, 72)
  var lesson = stranded_flock(center + vec2(30, 0))

  // It makes two turns, with dry clay between them.
  for k in 0..157 {
    lesson.touch(center + direction(F32(k) * 0.08) * (30 - F32(k) * 0.165))
  }

  lesson.touch(none)
  run_for(edit lesson, 28)
  expect mostly(moving(animals_in(lesson)[..600], :sheep), sheep => {
    outward = place(sheep) - center
    outward.length() < 23 and outward.normalize_or_zero().cross(facing(sheep)) > 0.6
  })
}

test "a finger that's lifted and put down elsewhere wets nothing in between" {
  var lesson = stranded_flock(vec2(128, 72))
  lesson.touch(vec2(60, 72))
  lesson.touch(none)
  lesson.touch(vec2(200, 72))
  run_for(edit lesson, 1)
  expect animals_in(lesson)[..600].all(sheep => sheep.state == :set)
}

test "once the bowl is empty, the caption says so, and a stroke wakes nothing" {
  var lesson = stranded_flock(vec2(128, 72))
  expect not captions.caption(lesson).contains("empty")

  drain(edit lesson.tablet, 0)
  expect captions.caption(lesson).starts_with("The bowl is empty")

  lesson.touch(vec2(100, 72))
  lesson.touch(vec2(128, 72))
  run_for(edit lesson, 1)
  expect animals_in(lesson)[..600].all(sheep => sheep.state == :set)
}

test "a dry finger leaves no furrow in dry clay" {
  var lesson = stranded_flock(vec2(128, 72))
  drain(edit lesson.tablet, 0)
  lesson.touch(vec2(100, 72))
  lesson.touch(vec2(150, 72))
  expect relief.furrow(lesson.terrain, vec2(128, 72)) == 0
}

test "a stroke furrows the soft clay under it and no dry clay, however much water there is" (
  start: (u8, u8),
  end: (u8, u8),
  share: u8,
) {
  set_time_limit(10m)

  // The left half is damp. A third of the time, the bowl is empty.
  var lesson = Lesson(1)
  lesson.tablet = Tablet(Clay.new(cell => if cell % clay.columns < 128 { 2000 } else { 0 }))
  drain(edit lesson.tablet, max(33 - Int(share % 50), 0) * 16_000)

  stroke = Stroke {
    from: vec2(F32(start.0), F32(start.1) * 0.25),
    to: vec2(255 - F32(end.0), 143 - F32(end.1) * 0.25),
  }

  lesson.touch(stroke.from)
  lesson.touch(stroke.to)
  for cell, moisture in lesson.tablet.clay.moisture {
    at = slab.middle_of(cell)
    if moisture <= 0 { expect relief.furrow(lesson.terrain, at) == 0 }
    if moisture > 30 * ticks_per_second and (stroke.nearest(at) - at).length() < 2 {
      expect relief.furrow(lesson.terrain, at) > 0.8
    }
  }
}

test "a flock circles a finger that's held still, even with an empty bowl" {
  center = vec2(128, 72)
  var lesson = stranded_flock(center)
  for y in 50..95 by 3 {
    Stroke { from: vec2(105, F32(y)), to: vec2(150, F32(y)) }.wet(edit lesson.tablet)
  }

  if each(false, true) { drain(edit lesson.tablet, 0) }
  held = center + vec2(8, 0)
  lesson.touch(held)
  run_for(edit lesson, 10)
  expect mostly(
    animals_in(lesson)[..600],
    sheep => (place(sheep) - held).normalize_or_zero().cross(facing(sheep)) > 0.6,
  )
}

// Running for that long is slow, so this sets the lesson's clock.
test "in an untouched lesson, each hint comes on its second and no sooner" {
  hints = [
    (0, "Each number"),
    (12, "Drag a finger"),
    (40, "Scroll or pinch"),
    (65, "Whatever the dryness catches"),
    (105, "Draw a spiral"),
    (145, "Only islands are left"),
  ]

  var lesson = Lesson(1)
  for seconds in 0..=190 {
    lesson.ticks = seconds * ticks_per_second
    (_, words) = hints.last_where(((from, _)) => from <= seconds) else panic("one is from 0")
    expect captions.caption(lesson).starts_with(words)
  }
}

test "a tablet is blank until the first numeral, even if the reed was just about to press that" {
  var lesson = Lesson(1), just_before = Lesson(1)
  while lesson.tablet.written() == 0 {
    if lesson.ticks > 0 { just_before.tick() }
    lesson.tick()
  }

  just_before.hand_in()
  run_for(edit just_before, 12)
  expect not just_before.tablet.marks.is_empty()
  expect captions.caption(just_before).contains("not one number")

  lesson.hand_in()
  run_for(edit lesson, 12)
  expect captions.caption(lesson).contains("as if a goose wrote them")
}

test "a whole lesson leaves tens of thousands of imprints, spread over the tablet and none off it" {
  set_time_limit(20m)
  var lesson = Lesson(2), most_moving = 0
  while not lesson.teacher.has_come() {
    run_for(edit lesson, 1)
    most_moving = max(most_moving, number_moving(lesson))
  }

  imprints: List<Animal> = animals_in(lesson)
  expect 190 < lesson.seconds() < 240 and most_moving > 20_000
  expect imprints.all(creature => creature.state == :set and slab.inset(place(creature)) > 0)
  expect Set.of(imprints.map(creature => creature.pose.place.cell())).size * 2 > imprints.size

  // Once the teacher has it, water still wakes the animals, but the boy writes no more.
  lesson.touch(vec2(60, 72))
  lesson.touch(vec2(200, 72))
  run_for(edit lesson, 5)
  expect animals_in(lesson).size == imprints.size and animals_in(lesson) != imprints
}

test "a tablet can't be fired before its star, and a blank one never can" {
  set_time_limit(10m)
  var lesson = Lesson(1)
  is_blank = each(false, true)
  if not is_blank { run_for(edit lesson, 3) }
  lesson.hand_in()
  for _ in 0..(if is_blank { 40 } else { 31 }) {
    run_for(edit lesson, 1)
    lesson.fire()
    expect not lesson.can_be_fired() and not lesson.kiln.is_lit
  }

  lesson.tick()
  expect lesson.can_be_fired() == not is_blank
}

test "in the kiln each animal runs until its clay dries, whatever the finger or the bowl does" {
  set_time_limit(10m)
  var lesson = starred()
  lesson.touch(vec2(6, 72))
  lesson.fire()
  (bowl, furrowed) = (lesson.tablet.clay.bowl, relief.furrow(lesson.terrain, vec2(128, 72)))
  expect bowl < clay.full_bowl and animals_in(lesson).any(creature => creature.state == :moving)
  expect captions.caption(lesson) == "The tablet is in the kiln."

  for ticks in 1..=8 * ticks_per_second {
    before: List<Animal> = animals_in(lesson)
    lesson.touch(vec2(F32(ticks), 72))
    lesson.tip_bowl()
    lesson.fire()
    lesson.tick()
    for index, creature in animals_in(lesson) {
      is_damp = lesson.tablet.clay.is_damp(before[index].pose.place.cell())
      expect (creature.pose != before[index].pose) == is_damp
      expect creature.state == if is_damp { :moving } else { :set }
      expect not is_damp or ticks < 5 * ticks_per_second
    }
  }

  expect lesson.is_fired() and not lesson.can_be_fired()
  expect lesson.tablet.clay.bowl == bowl
  expect relief.furrow(lesson.terrain, vec2(128, 72)) == furrowed == 0
  expect captions.caption(lesson) == "The teacher: “Now no wet finger can spoil it.”"

  // Not even its cracks go on opening.
  cooled = lesson.tablet.clay
  run_for(edit lesson, 120)
  expect lesson.tablet.clay == cooled
}

test "a fired tablet is stored with its wedges, imprints, furrows and cracks" {
  set_time_limit(10m)
  var lesson = starred()
  lesson.touch(vec2(6, 72))
  lesson.touch(vec2(128, 72))
  lesson.fire()
  run_for(edit lesson, 8)

  fired = await lesson.take_from_kiln(Clock.now())
  kept = Fired.from_bytes(fired.to_bytes()) else panic("it should be read")
  expect kept == fired and Slab(kept.seed) == lesson.slab and kept.marks == lesson.tablet.marks
  expect kept.imprints.map(imprint => imprint.pose) == animals_in(lesson).map(animal => animal.pose)
  expect kept.moisture == lesson.tablet.clay.moisture and kept.bowl == lesson.tablet.clay.bowl
  expect kept.furrows[slab.cell_at(vec2(100, 72))] < 1
  for cell, furrow in kept.furrows { expect furrow == lesson.terrain.at(cell).from_furrow }
}

test "a tablet with 35,999 written is fired and stored with every animal of each species" {
  set_time_limit(20m)
  var lesson = starred(), expected = [lesson.tablet.written(), 0, 0, 0, 0]
  for k, meaning in [Meaning.six_hundred, :sixty, :ten, :one] {
    mark = Mark { ..lesson.tablet.marks[0], meaning, species: Species.all[k + 1] }
    while lesson.tablet.press(mark) { expected[k + 1] += meaning.value }
  }

  lesson.fire()
  run_for(edit lesson, 8)
  fired = await lesson.take_from_kiln(Clock.now())
  kept = Fired.from_bytes(fired.to_bytes()) else panic("it should be read")
  expect kept.count() == 35_999 and Species.all.map(species => kept.count_of(species)) == expected
}

// Runs the lesson until this place is dry, and returns how many seconds that took.
fn Lesson.time_to_dry(edit self, at: Vec2) -> F32 {
  start = @seconds()
  while @tablet.clay.is_damp(slab.cell_at(at)) { @tick() }
  @seconds() - start
}

// How many seconds into the lesson the sun will have dried the last island.
fn Lesson.all_dry_at(self) -> F32 {
  @seconds() + F32(@tablet.clay.moisture.max() else 0) / ticks_per_second
}

test "a full bowl that's tipped while he writes is worth ten seconds, on dry clay and on an island" {
  set_time_limit(20m)
  var lesson = Lesson(1)
  run_for(edit lesson, 100)
  (far_end, written, untipped) = (vec2(243, 126), lesson.tablet.written(), lesson.all_dry_at())
  expect not lesson.tablet.clay.is_damp(slab.cell_at(far_end))

  lesson.tip_bowl()
  seconds = lesson.time_to_dry(far_end)
  expect 9 < seconds < 11 and (lesson.all_dry_at() - untipped - seconds).abs() < 0.05
  expect lesson.tablet.written() > written

  lesson.hand_in()
  run_for(edit lesson, 13)
  expect captions.caption(lesson)
    == "The teacher: “And you've used up the whole bowl. That was for the class.”"
}

fn Lesson.patches(self) -> List<terrain.Patch> {
  List.filled_by(clay.cell_count, cell => @terrain.at(cell))
}

test "half a bowl is worth five seconds, and leaves the strokes' furrows and trails as they were" {
  set_time_limit(120s)
  var lesson = stranded_flock(vec2(128, 72))

  // The boy would write in the wet clay, and the terrain has his wedges too.
  lesson.hand_in()
  for k in 0..200 {
    if lesson.tablet.clay.bowl <= clay.full_bowl / 2 { break }
    lesson.touch(vec2(20 + F32(k % 50) * 4, 20 + F32(k / 50) * 12))
    if k % 50 == 49 { lesson.touch(none) }
  }

  lesson.touch(none)
  (untouched, stroked) = (vec2(128, 120), lesson.patches())
  expect clay.percent_left(lesson.tablet.clay.bowl) == 50
  expect relief.furrow(lesson.terrain, vec2(128, 20)) > 0.8
  expect not lesson.tablet.clay.is_damp(slab.cell_at(untouched))

  lesson.tip_bowl()
  expect 4.5 < lesson.time_to_dry(untouched) < 5.5 and lesson.patches() == stroked
}

fn Lesson.has_all_on_tablet(self) -> Bool {
  animals_in(self).all(creature => slab.inset(place(creature)) > 0)
}

// The second of these lessons leaves unusually many imprints at the very rim.
test "a tipped bowl sets a dry carving running, until the sun sets it again" {
  set_time_limit(20m)
  var lesson = Lesson(each(u16(1), u16(52)))
  run_for(edit lesson, 20)
  lesson.hand_in()
  while number_moving(lesson) > 0 { run_for(edit lesson, 1) }
  imprints: List<Animal> = animals_in(lesson)
  untouched = lesson.patches()

  lesson.tip_bowl()
  expect clay.percent_left(lesson.tablet.clay.bowl) == 0
  run_for(edit lesson, 1)
  expect number_moving(lesson) * 10 >= imprints.size * 9
  run_for(edit lesson, 6)
  expect number_moving(lesson) * 2 > imprints.size
  run_for(edit lesson, 5)
  expect animals_in(lesson).count(creature => creature.state == :set) == imprints.size
  expect lesson.has_all_on_tablet() and lesson.patches() == untouched

  // Most have gone many times their own length.
  var runners = 0
  for index, imprint in imprints {
    if (place(animals_in(lesson)[index]) - place(imprint)).length() > 10 { runners += 1 }
  }

  expect runners * 3 > imprints.size * 2
}

// That early, the sun hasn't yet dried the clay that's too near the rim to get any of the bowl.
test "a finger at the rim leads no animal off a tablet that has just been begun and tipped" {
  set_time_limit(10m)
  var lesson = Lesson(7)
  run_for(edit lesson, each(u8(0), u8(4), u8(8)))
  lesson.tip_bowl()
  lesson.touch(vec2(30, 20))
  lesson.touch(vec2(30, -6))
  run_for(edit lesson, 12)
  expect animals_in(lesson).any(creature => slab.inset(place(creature)) < 1.5)
  expect lesson.has_all_on_tablet()
}

// How many ticks lie between the driest clay inside the rim and the least dry. Its color and its
// cracks both go by that.
fn Lesson.unevenness(self) -> Int {
  var inside = List<Int>()
  for cell, moisture in @tablet.clay.moisture {
    if slab.inset(slab.middle_of(cell)) > 5 { inside.push(moisture) }
  }

  (inside.max() else 0) - (inside.min() else 0)
}

test "a fifth of 1% of the bowl goes evenly over a cracked tablet, which fires with no edge" {
  set_time_limit(20m)
  var lesson = cracked(20_000), across = [0; 3], down = [0; 3]
  lesson.tip_bowl()
  expect lesson.tablet.clay.bowl == 0
  for cell, moisture in lesson.tablet.clay.moisture {
    across[cell % clay.columns * 3 / clay.columns] += clay.drops(moisture)
    down[cell / clay.columns * 3 / clay.rows] += clay.drops(moisture)
  }

  expect (across[..] + down).all(drops => 6000 <= drops <= 7600)
  expect lesson.unevenness() <= 1
  lesson.fire()
  run_for(edit lesson, 8)
  expect lesson.is_fired() and lesson.unevenness() <= 1
}
