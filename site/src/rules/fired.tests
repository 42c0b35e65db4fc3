import ../testing/samples { Sample }

test "the largest tablet reads back just as it was stored" {
  sample = samples.largest(3)
  stored = sample.to_bytes()
  tablet = Fired.from_bytes(stored) else panic("it should be read")
  expect tablet.count() == 35_999 and tablet.to_bytes() == stored
  expect Species.all.map(species => tablet.count_of(species)) == [20_000, 1999, 6000, 7000, 1000]
  expect tablet.imprints == sample.imprints and tablet.marks == sample.marks
  expect stored.size < 2_000_000
}

test "a stored tablet that's cut short, or has any byte changed, can't be read" (
  at: u32,
  change: u8,
) {
  set_time_limit(2m)
  var stored = Sample(1, [12, 3]).to_bytes()
  expect Fired.from_bytes(stored) is not none
  expect Fired.from_bytes(stored[..Int(at) % stored.size]) is none

  stored[Int(at) % stored.size] ^= max(change, 1)
  expect Fired.from_bytes(stored) is none
}

type Flaw = one_fewer | one_more | wrong_species | blank | finished | damp | no_furrows | overfull

test "a stored tablet that no lesson could have made can't be read" {
  var sample = Sample(1, [12, 3])
  match each(Flaw.all) {
    :one_fewer => sample.imprints.truncate(14)
    :one_more => sample.imprints.push(sample.imprints[0])
    :wrong_species => sample.imprints[0].species = :geese
    :blank => sample = Sample(1, [])
    :finished => sample = Sample(1, [36_000])
    :damp => sample.moisture[500] = 1
    :no_furrows => sample.furrows.clear()
    :overfull => sample.bowl = full_bowl + 1
  }

  expect Fired.from_bytes(sample.to_bytes()) is none
}
