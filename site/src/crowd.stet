// Who is standing where, so that an animal can sense its neighbors without asking all the others.
import gpu
import shading { Vec2, direction, saturate, vec2 }
import ./rules/animal { Animal }
import ./rules/clay { cell_count }
import ./rules/herd { Herd }
import ./slab
import ./species { is_leader, leader_interval, radius }

// The largest leader fits in a square of cells that's this wide.
const leader_span = 11
const leader_area = leader_span * leader_span

// Each cell knows how many animals are in it, and has the ticket of one that speaks for them.
// Imprints count too. The cells get a new `shift` on each tick, or the animals would line up with
// them.
pub type Crowd { heads: gpu.Buffer<u32>, tickets: gpu.Buffer<u32>, shift: Vec2 = Vec2.zero() }
  where heads.size == cell_count and tickets.size == cell_count

// What an animal feels of its neighbors: their shoves, and which way its own kind is heading.
pub data Company { shove: Vec2 = Vec2.zero(), heading: Vec2 = Vec2.zero() }

pub fn Crowd.new() -> Crowd {
  Crowd { heads: gpu.Buffer.filled(cell_count, 0), tickets: gpu.Buffer.filled(cell_count, 0) }
}

// The highest ticket in a cell wins. Leaders come first, and the rest draw lots on each tick. The
// low bits are the animal's index.
fn ticket(index: Size, tick: u32) -> u32 {
  lot = ((u32.wrap(index) ^ (tick *% 7919)) *% 2_654_435_761) >> 18
  rank: u32 = if is_leader(index) { 0x8000 } else { 0x4000 }
  ((rank | lot) << 16) | u16.wrap(index)
}

pub fn Crowd.survey(edit self, all: Herd, tick: u32) {
  shift = slab.jitter(tick *% 2) / 2
  @shift = shift
  @heads.each((_, edit count) => { count = 0 })
  @tickets.each((_, edit winner) => { winner = 0 })
  @heads.scatter(all.count, (a, b) => a +% b, k => (cell_of(all, k, shift), 1))
  @tickets.scatter(all.count, (a, b) => max(a, b), k => (cell_of(all, k, shift), ticket(k, tick)))

  // A leader speaks for every cell that its body covers.
  @tickets.scatter(
    all.count.ceil_div(leader_interval) * leader_area,
    (a, b) => max(a, b),
    k => {
      (index, square) =
        (Int(u32.wrap(k) / leader_area) * leader_interval, u32.wrap(k) % leader_area)
      offset = vec2(F32(square % leader_span), F32(square / leader_span)) - F32(leader_span - 1) / 2
      if offset.length() > radius(all.animals.items()[index].species, index) * 0.8 { return none }
      (cell_of(all, index, shift + offset), ticket(index, tick))
    },
  )
}

fn cell_of(all: Herd, index: Size, shift: Vec2) -> clay.Cell {
  slab.cell_at(slab.vector_of(all.animals.items()[index].pose.place) + shift)
}

pub fn Crowd.around(self, animals: gpu.Buffer<Animal>, index: Size) -> Company {
  creature = animals.items()[index]
  (at, own_radius) = (slab.vector_of(creature.pose.place), radius(creature.species, index))
  var company = Company {}
  for k in 0..9 {
    // A large animal feels around its own edge.
    cell = slab.cell_at(at + @shift + (vec2(F32(k % 3), F32(k / 3)) - 1) * max(own_radius * 0.8, 1))
    winner = @tickets.items()[cell]
    other_index = Int(u16.wrap(winner))
    if winner == 0 or other_index == index { continue }

    other = animals.items()[other_index]
    away = at - slab.vector_of(other.pose.place)
    weight = min(F32(@heads.items()[cell]), 4) * 0.5 + 0.5
    company.shove += shove(away, own_radius, radius(other.species, other_index)) * weight
    if other.species == creature.species {
      company.heading += direction(slab.angle_of(other.pose.heading))
    }
  }

  company
}

// The smaller of two animals is the one that gives way.
fn shove(away: Vec2, own_radius: F32, other_radius: F32) -> Vec2 {
  overlap = saturate(((own_radius + other_radius) * 0.86 - away.length()) * 0.8)
  away.normalize_or_zero() * (overlap * min(other_radius / own_radius, 1.5).powi(2))
}
