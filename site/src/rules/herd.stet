// All of the animals, which live on the GPU.
import gpu
import ./animal { Animal, Place, Pose, Species, Urge, follows_the_clay }
import ./clay { Moisture }
import ./fired { Imprint }

pub const capacity = 36_000

pub type Headcount = Int where 0 <= it <= capacity

// Turning by this much each time sends newborns off evenly in every direction.
const golden_turn: u16 = 25_033

// The first `count` slots hold animals, and the rest wait for their numbers to be written.
pub type Herd { pub readonly animals: gpu.Buffer<Animal>, pub readonly count: Headcount }
  where animals.size == capacity
  claim every method {
    if old @is_accounted_for() { @is_accounted_for() }
  }

// A type's claim can't read a Buffer. So `new` claims this instead, and every method keeps it.
pub spec fn Herd.is_accounted_for(self) -> Bool {
  every k in 0..capacity { (@animals.items()[k].state != :unwritten) == (k < @count) }
}

pub fn Herd.new() -> Herd {
  claim result.count == 0 and result.is_accounted_for()

  blank = Animal { state: :unwritten, species: :sheep, pose: Pose { place: Place { x: 0, y: 0 } } }
  Herd { animals: gpu.Buffer.filled(capacity, blank), count: 0 }
}

pub fn Herd.of(imprints: [Imprint]) -> Herd {
  proved require 0 < imprints.size <= capacity
  claim result.count == imprints.size and result.is_accounted_for()
  claim are_set_as(result.animals.items(), imprints)

  (stored, count) = (gpu.Buffer.of(imprints), imprints.size)
  var all = Herd()
  all.animals.each((k, edit slot) => {
    if k < count {
      imprint = stored.items()[k]
      slot = Animal { state: :set, species: imprint.species, pose: imprint.pose }
    }
  })

  all.count = count
  all
}

pub spec fn are_set_as(animals: [Animal], imprints: [Imprint]) -> Bool {
  imprints.size <= animals.size and every k in 0..imprints.size {
    animals[k].state == :set
      and animals[k].species == imprints[k].species
      and animals[k].pose == imprints[k].pose
  }
}

pub fn Herd.release(edit self, number: Size, species: Species, place: Place) {
  proved require @count + number <= capacity
  claim @count == old @count + number
  claim every k in 0..old @count { @animals.items()[k] == (old @animals).items()[k] }
  claim every k in old @count..@count { is_newborn(@animals.items()[k], species, place) }

  (first, end) = (@count, @count + number)
  @animals.each((k, edit slot) => {
    if first <= k < end {
      pose = Pose { place, heading: u16.wrap(k) *% golden_turn }
      slot = Animal { state: :moving, species, pose }
    }
  })

  @count = end
}

pub spec fn is_newborn(creature: Animal, species: Species, place: Place) -> Bool {
  creature.state == :moving and creature.species == species and creature.pose.place == place
}

pub fn Herd.tick(edit self, ground: gpu.Buffer<Moisture>, urges: gpu.Buffer<Urge>) {
  require ground.size == clay.cell_count and urges.size == capacity
  claim @count == old @count
  claim all_follow((old @animals).items(), @animals.items(), ground.items())

  @animals.each((k, edit creature) => {
    creature.tick(ground.items()[creature.pose.place.cell()] > 0, urges.items()[k])
  })
}

pub spec fn all_follow(before: [Animal], after: [Animal], ground: [Moisture]) -> Bool {
  after.size == before.size and ground.size == clay.cell_count and every k in 0..before.size {
    follows_the_clay(before[k], after[k], clay.drops(ground[before[k].pose.place.cell()]) > 0)
  }
}

pub spec fn moving_and_set(animals: [Animal]) -> Int {
  animals.count(creature => creature.state == :moving)
    + animals.count(creature => creature.state == :set)
}

pub proof fn counts_up(animals: [Animal], count: Size) {
  require every k in 0..animals.size { (animals[k].state != :unwritten) == (k < count) }
  claim moving_and_set(animals) == min(count, animals.size)

  if animals.size > 0 { counts_up(animals[..animals.size - 1], count) }
}
