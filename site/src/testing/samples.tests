// Stored tablets for tests, which are much quicker to make than to fire.
import bytes { Bytes }
import crc
import shading { vec2 }
import ../rules/animal { Pose, Species, grown_up }
import ../rules/clay { Moisture, cell_count }
import ../rules/fired { Imprint }
import ../rules/tablet { Mark, Meaning }
import ../slab

// It's stored as a Fired is, but has no rules, so it can be made wrong.
pub data Sample {
  seed: u16 = 1,
  fired_at: Moment,
  marks: List<Mark> = [],
  imprints: List<Imprint> = [],
  moisture: List<Moisture>,
  furrows: List<F32>,
  bowl: Size = 2_500_000,
}

Sample is Bytes

// One that was fired at noon on a `day` of January 2027, with these numbers of sheep, geese, fish,
// goats and oxen.
pub fn Sample.new(day: Int, numbers: [Int]) -> Sample {
  var sample = Sample {
    seed: u16(day),
    fired_at: Moment.checked_from_ms(1_798_718_400_000 + day * 86_400_000)
      else panic("no such day"),
    moisture: List.filled(cell_count, -1200),
    furrows: List.filled(cell_count, 9),
  }

  for k, number in numbers { sample.write(Species.all[k], number) }
  sample
}

fn Sample.write(edit self, species: Species, number: Int) {
  var left = number
  for meaning in [Meaning.six_hundred, :sixty, :ten, :one] {
    while left >= meaning.value {
      at = vec2(30 + F32(@marks.size % 30) * 6, 13 + F32(@marks.size / 30) * 18)
      place = slab.place_of(at)
      @marks.push(Mark { meaning, species, place, heading: 16_384, length: 10_000, width: 3800 })
      left -= meaning.value
    }
  }

  for _ in 0..number {
    k = @imprints.size
    place = slab.place_of(slab.size / 2 + slab.jitter(k * 2) * vec2(112, 60))
    pose = Pose { place, heading: u16.wrap(k * 97), stride: u16.wrap(k * 9001), growth: grown_up }
    @imprints.push(Imprint { species, pose })
  }
}

pub fn Sample.to_bytes(self) -> List<u8> {
  var stored = bytes.encode(self)
  stored.put_le32(crc.crc32(0, stored))
  stored
}

// It has 35,999 written, the most that there can be.
pub fn largest(day: Int) -> Sample { Sample(day, [20_000, 1999, 6000, 7000, 1000]) }
