// A fired tablet, as plain values that need no GPU, and as the bytes that are stored. Nothing can
// write its fields.
import bytes { Bytes }
import crc
import ./animal { Animal, Pose, Species }
import ./clay { Clay, Moisture, cell_count, full_bowl }
import ./tablet { Mark, assignment }

pub data Imprint { species: Species, pose: Pose }

// `seed` gives the slab's shape, `moisture` its cracks, and `furrows` how near to each cell a
// finger passed. Stored bytes that break the `where` can't be read.
pub type Fired {
  pub readonly seed: u16,
  pub readonly fired_at: Moment,
  pub readonly marks: List<Mark>,
  pub readonly imprints: List<Imprint>,
  pub readonly moisture: List<Moisture>,
  pub readonly furrows: List<F32>,
  pub readonly bowl: Size,
}
  where moisture.size == cell_count
    and furrows.size == cell_count
    and bowl <= full_bowl
    and 0 < imprints.size < assignment
    and moisture.all(ticks => ticks <= 0)
    and are_as_written(imprints, marks)

Fired is Bytes

fn are_as_written(imprints: [Imprint], marks: [Mark]) -> Bool {
  imprints.size == marks.sum(mark => mark.meaning.value) and Species.all.all(species => {
    imprints.count(imprint => imprint.species == species) == written_of(marks, species)
  })
}

fn written_of(marks: [Mark], species: Species) -> Int {
  marks.sum(mark => if mark.species == species { mark.meaning.value } else { 0 })
}

pub fn Fired.new(
  seed: u16,
  fired_at: Moment,
  marks: [Mark],
  animals: [Animal],
  dried: Clay,
  take furrows: List<F32>,
) -> Fired {
  claim result.marks == marks and result.furrows.size == furrows.size and result.seed == seed
  claim result.moisture == dried.moisture and result.bowl == dried.bowl
  claim result.imprints.size == animals.size and every k in 0..animals.size {
    result.imprints[k].pose == animals[k].pose and result.imprints[k].species == animals[k].species
  }

  Fired {
    seed,
    fired_at,
    marks: copy marks,
    imprints: animals.map(creature => Imprint { species: creature.species, pose: creature.pose }),
    moisture: copy dried.moisture,
    furrows,
    bowl: dried.bowl,
  }
}

pub fn Fired.count(self) -> Size {
  claim result == @marks.sum(mark => mark.meaning.value) and 0 < result < assignment

  @imprints.size
}

pub fn Fired.count_of(self, species: Species) -> Size {
  claim result == @marks.sum(mark => if mark.species == species { mark.meaning.value } else { 0 })

  @imprints.count(imprint => imprint.species == species)
}

// A checksum comes last, since a damaged byte could otherwise pass for another pose.
pub fn Fired.to_bytes(self) -> List<u8> {
  var stored = bytes.encode(self)
  stored.put_le32(crc.crc32(0, stored))
  stored
}

pub fn Fired.from_bytes(stored: [u8]) -> Fired? {
  if stored.size < 4 { return none }
  body = stored[..stored.size - 4]
  if stored.le32(body.size) != crc.crc32(0, body) { return none }
  bytes.try_decode<Fired>(body)
}

pub proof fn reads_back(tablet: Fired) {
  claim Fired.from_bytes(tablet.to_bytes()) is some(kept)
    and kept.marks == tablet.marks
    and kept.imprints == tablet.imprints
    and kept.moisture == tablet.moisture
}
