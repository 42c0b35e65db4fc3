// The tablet: its clay, the wedges that have been pressed into it, and the animals that they
// released. Other modules can only change it through these methods, so its rules hold whatever the
// boy, the finger and the animals' instincts do.
import gpu
import ./animal { Place, Species, Urge }
import ./clay { Cell, Clay, Heat, Moisture, cell_count }
import ./herd { Herd }

// The boy has been told to copy a count of ten times sixty times sixty head.
pub const assignment = 36_000

// A wedge is either a numeral or one stroke of the sign that names a species.
pub table Meaning | value: Size {
  stroke          | 0
  one             | 1
  ten             | 10
  sixty           | 60
  six_hundred     | 600
}

// A wedge's head is at `place`, and its tail points along `heading`. Its size is in grains.
pub data Mark {
  meaning: Meaning,
  species: Species,
  place: Place,
  heading: u16,
  length: u16,
  width: u16,
}

// `ground` is the GPU's copy of the clay's moisture, as of the last tick.
pub type Tablet {
  pub readonly clay: Clay,
  pub readonly ground: gpu.Buffer<Moisture>,
  pub readonly marks: List<Mark> = [],
  pub readonly herd: Herd,
} where ground.size == cell_count
  claim @herd.count == @marks.sum(mark => mark.meaning.value)
  // He never finishes.
  claim @herd.count < assignment
  claim every method {
    if old @herd.is_accounted_for() { @herd.is_accounted_for() }
  }

pub fn Tablet.new(take fresh: Clay) -> Tablet {
  claim result.marks.is_empty() and result.herd.is_accounted_for()
  claim result.clay == fresh and result.ground.items() == fresh.moisture

  Tablet { ground: gpu.Buffer.of(fresh.moisture), clay: fresh, herd: Herd() }
}

pub fn Tablet.written(self) -> Size {
  claim result == @marks.sum(mark => mark.meaning.value) and result < assignment

  @herd.count
}

// The animals, moving and set together, always equal the count written so far. A new tablet meets
// the requirement, and every method keeps it.
pub proof fn animals_equal_the_count(tablet: Tablet) {
  require tablet.herd.is_accounted_for()
  claim herd.moving_and_set(tablet.herd.animals.items())
    == tablet.marks.sum(mark => mark.meaning.value)

  herd.counts_up(tablet.herd.animals.items(), tablet.herd.count)
}

// Presses a wedge, and returns whether it took. Dry clay takes none, and the wedge that would
// finish the assignment never takes.
pub fn Tablet.press(edit self, mark: Mark) -> Bool {
  spec before = old @herd.count

  claim result == (@clay.is_damp(mark.place.cell()) and before + mark.meaning.value < assignment)
  claim @marks == (if result { old @marks + [mark] } else { old @marks })
  claim @clay == old @clay and @ground.items() == (old @ground).items()
  claim every k in 0..before { @herd.animals.items()[k] == (old @herd).animals.items()[k] }
  claim every k in before..@herd.count {
    herd.is_newborn(@herd.animals.items()[k], mark.species, mark.place)
  }

  number = mark.meaning.value
  if not @clay.is_damp(mark.place.cell()) or @herd.count + number >= assignment { return false }
  @marks.push(mark)
  @herd.release(number, mark.species, mark.place)
  true
}

pub fn Tablet.wet(edit self, cell: Cell, wanted: Moisture) {
  claim @herd.animals.items() == (old @herd).animals.items() and @marks == old @marks
  claim clay.is_topped_up(old @clay, @clay, cell, wanted) and clay.is_only_wetted(old @clay, @clay)
  claim @ground.items() == (old @ground).items()

  @clay.wet(cell, wanted)
}

// Empties the bowl, which must have water in it.
pub fn Tablet.pour(edit self, portions: [u8]) {
  proved require @clay.bowl > 0
  claim is_only_wetted(old self, self) and clay.is_shared_out(old @clay, @clay, portions)
  claim @ground.items() == (old @ground).items()

  @clay.pour(portions)
}

// Water has gone from the bowl onto the clay, if any, and nothing else has happened.
pub spec fn is_only_wetted(before: Tablet, after: Tablet) -> Bool {
  clay.is_only_wetted(before.clay, after.clay)
    and after.marks == before.marks
    and after.herd.count == before.herd.count
    and after.herd.animals.items() == before.herd.animals.items()
}

// The sun or the kiln dries the clay, and then each animal follows its urge, if its clay lets it.
pub fn Tablet.tick(edit self, urges: gpu.Buffer<Urge>, heat: Heat = 1) {
  require urges.size == herd.capacity
  claim herd.all_follow((old @herd).animals.items(), @herd.animals.items(), @clay.moisture)
  claim clay.is_baked(old @clay, @clay, heat) and @marks == old @marks

  // The picture and the instincts read the same clay as the rule did.
  claim @ground.items() == @clay.moisture

  @clay.bake(heat: heat)
  @ground = gpu.Buffer.of(@clay.moisture)
  @herd.tick(@ground, urges)
}
