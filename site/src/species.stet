// How large and how quick each animal is.
import shading { random }
import ./rules/animal { Species }

// Every sixtieth animal is a leader, which is larger, and which the others make way for.
pub const leader_interval = 60

pub fn is_leader(index: Size) -> Bool { u32.wrap(index) % leader_interval == 0 }

pub fn leader_of(index: Size) -> Size { u32.wrap(index) / leader_interval * leader_interval }

// A number from 0 to 1 that's always the same for one animal. Each `which` gives another.
pub fn quirk(index: Size, which: u8) -> F32 { random(u32.wrap(index) *% 16 +% u32(which)) }

// Half of a grown animal's length, in cells.
pub fn radius(species: Species, index: Size) -> F32 {
  build = quirk(index, 0)
  if is_leader(index) { return usual_radius(species) * 1.7 + build.powi(7) * 4.6 }
  usual_radius(species) * (0.85 + build * 0.3)
}

table usual_radius(species: Species) -> F32 {
  :sheep => 0.62
  :geese => 0.84
  :fish  => 0.6
  :goats => 0.76
  :oxen  => 1.2
}

// In cells per second.
pub table speed(species: Species) -> F32 {
  :sheep => 4.6
  :geese => 3.8
  :fish  => 6.5
  :goats => 7
  :oxen  => 3.2
}

// How readily an animal gives way when it's pushed. Geese hold their line through a passing herd.
pub fn meekness(species: Species) -> F32 {
  if species == :geese { 0.45 } else { 1 }
}
