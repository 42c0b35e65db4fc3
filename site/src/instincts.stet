// What each animal wants to do next. Whether it may is up to rules/animal.stet.
import shading { Vec2, direction, mix, saturate, smoothstep }
import ./crowd { Company }
import ./density { Outlook }
import ./ground { Footing }
import ./habits
import ./rules/animal { Animal, Urge, grown_up }
import ./rules/clay { ticks_per_second }
import ./slab { Slab }
import ./species { quirk }
import ./terrain { Patch }

// In radians per tick.
const sharpest_turn = 0.13

// Everything that an animal knows. The clay `is_awash` while a tipped bowl's water lasts.
pub data Senses {
  footing: Footing,
  company: Company,
  outlook: Outlook,
  leader: Animal,
  patch: Patch,
  fingertip: Vec2?,
  time: F32,
  is_awash: Bool,
}

pub fn urge(creature: Animal, index: Size, senses: Senses, shape: Slab) -> Urge {
  facing = direction(slab.angle_of(creature.pose.heading))
  (course, lure) = call_of_the_finger(senses)
  wanted = habit(creature, index, senses, shape).mix(course * 3, lure)
    + flight(senses.footing, index)
    + senses.company.shove * 0.2
    + at_most_one(senses.outlook.to_room) * 0.7

  // Newborns burst straight out of their wedge before they look around.
  maturity = F32(creature.pose.growth) / grown_up
  off_course = facing.cross(wanted).atan2(facing.dot(wanted))
  turn = off_course.clamp(-1, 1) * sharpest_turn
  pace = mix(quirk(index, 1).sqrt() * 2.6, 0.8 + quirk(index, 1) * 0.4, maturity)
  traction = grip(creature, index, senses)
  velocity = facing * (species.speed(creature.species) * pace * traction * (1 + lure * 0.6))
    + jostling(senses, lure) * (mix(0.3, 1, traction) * species.meekness(creature.species))
  move(creature, index, turn * maturity, velocity)
}

fn at_most_one(vector: Vec2) -> Vec2 { vector / max(vector.length(), 1) }

// Where the finger would have an animal go, and how strongly it's felt. Herds wheel about the
// finger itself, and follow the trail that it has left.
fn call_of_the_finger(senses: Senses) -> (Vec2, F32) {
  on_trail = senses.patch.lure(senses.time)
  fingertip = senses.fingertip else return (senses.patch.course, on_trail)
  offset = senses.footing.at - fingertip
  outward = offset.normalize_or_zero()
  wheel = outward.perpendicular() - outward * ((offset.length() - 6) / 14).clamp(-0.6, 0.9)
  nearness = smoothstep(32, 20, offset.length())
  course = wheel * (nearness * (1 - on_trail * 0.7)) + senses.patch.course * on_trail
  (course, max(nearness, on_trail))
}

// Some notice the dryness much later than others.
fn flight(footing: Footing, index: Size) -> Vec2 {
  danger = min(footing.seconds_left, footing.seconds_ahead)
  footing.inland * (smoothstep(mix(6, 18, quirk(index, 2)), 0, danger) * 1.3)
}

// How fast an animal is being pushed about, whichever way it faces. One that's being led braces
// itself at the shore, or a crowd would squeeze itself off a bridge. So do they all when a tipped
// bowl wakes them, since those that set along the rim are packed tight.
fn jostling(senses: Senses, lure: F32) -> Vec2 {
  push = at_most_one(senses.company.shove) * 9
    + at_most_one(senses.outlook.to_room) * (6 - lure * 3)
    + at_most_one(senses.patch.bank) * 2.2
  resolve = if senses.is_awash { 1 } else { lure }
  bracing = resolve * smoothstep(22, 12, senses.footing.seconds_left)
  push - senses.footing.inland * (min(push.dot(senses.footing.inland), 0) * bracing * 0.85)
}

// An imprint has no thoughts. If it's woken, it spends its first tick in the pose that it had.
pub fn stir(creature: Animal) -> Urge {
  Urge {
    heading: creature.pose.heading,
    stride: creature.pose.stride,
    is_mirrored: creature.pose.is_mirrored,
  }
}

fn habit(creature: Animal, index: Size, senses: Senses, shape: Slab) -> Vec2 {
  with_kin = senses.company.heading.normalize_or_zero() * 0.7
  match creature.species {
    :geese => habits.file(senses.footing, index, creature.pose.is_mirrored, shape)
    :fish => habits.shoal(senses.footing, index, senses.time, shape) + with_kin
    :sheep | :goats | :oxen => habits.roam(senses.footing, index, senses.time, shape)
      + follow(creature, index, senses.leader) * 0.5
      + senses.outlook.to_kin * 1.2
      + with_kin
  }
}

// A flock falls in behind its leader, for as long as that one is moving and in sight.
fn follow(creature: Animal, index: Size, leader: Animal) -> Vec2 {
  if species.is_leader(index) or leader.species != creature.species or leader.state != :moving {
    return Vec2.zero()
  }

  behind = slab.vector_of(leader.pose.place) - direction(slab.angle_of(leader.pose.heading)) * 4
  offset = behind - slab.vector_of(creature.pose.place)
  offset.normalize_or_zero() * (saturate(offset.length() / 8) * smoothstep(40, 25, offset.length()))
}

// Clay turns tacky before it dries, which is how the slow dryness catches quick animals. Heavy ones
// bog down sooner, and so do they all as they tire. Otherwise they'd end in a heap on each island.
fn grip(creature: Animal, index: Size, senses: Senses) -> F32 {
  weight = max(species.radius(creature.species, index) - 1.3, 0) * 0.4
  weariness = smoothstep(90, 150, senses.time) * 0.8
  bogs_at =
    mix(7, 16, quirk(index, 4)) * (1 + weight + weariness * (1 - senses.patch.lure(senses.time)))
  mix(0.03, 1, smoothstep(bogs_at * 0.2, bogs_at, senses.footing.seconds_left * slickness(senses)))
}

// Clay with ten seconds left is tacky already, so a tipped bowl would only set them crawling. Its
// water lies on top and counts for more, except where it runs off the rim.
fn slickness(senses: Senses) -> F32 {
  if senses.is_awash {
    mix(1, 3.3, smoothstep(1.5, 4.5, slab.inset(senses.footing.at)))
  } else {
    1
  }
}

// Works out the pose that goes with a turn and a velocity. Legs keep time with the ground that's
// covered, and an animal that turns back flips over, so that it's never upside down.
fn move(creature: Animal, index: Size, turn: F32, velocity: Vec2) -> Urge {
  step = slab.vector_of_step(creature.last_step).mix(velocity / ticks_per_second, 0.25)
  heading = creature.pose.heading +% slab.heading_of(turn)
  paces = min(0.12 + step.length() / species.radius(creature.species, index) * 2.6, 0.8)
  rightward = direction(slab.angle_of(heading)).x
  Urge {
    step: slab.step_of(step),
    heading,
    stride: creature.pose.stride +% slab.heading_of(paces),
    is_mirrored: if rightward.abs() < 0.25 { creature.pose.is_mirrored } else { rightward < 0 },
  }
}
