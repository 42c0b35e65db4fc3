// What each animal wants to do next.
import shading { direction }
import ./rules/animal { Animal, Step, Urge, grains_per_cell, longest_step }
import ./rules/clay { ticks_per_second }
import ./slab
import ./species

pub fn urge(creature: Animal, index: Size) -> Urge {
  facing = direction(slab.angle_of(creature.pose.heading))
  speed = species.speed(creature.species) * species.quirk(index, 1)
  grains = facing * (speed * grains_per_cell / ticks_per_second)
  Urge {
    step: Step {
      x: i32(grains.x.to_int_clamped(-longest_step, longest_step)),
      y: i32(grains.y.to_int_clamped(-longest_step, longest_step)),
    },
    heading: creature.pose.heading,
    stride: creature.pose.stride +% 5000,
    is_mirrored: facing.x < 0,
  }
}
