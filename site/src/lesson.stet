// One lesson, from a fresh tablet to the teacher's verdict.
import gpu
import shading { direction }
import ./crowd { Crowd }
import ./density { Density }
import ./ground
import ./instincts { Senses }
import ./rules/animal { Urge }
import ./rules/clay { ticks_per_second }
import ./rules/herd
import ./rules/tablet { Tablet }
import ./scribe { Scribe }
import ./slab { Slab }
import ./species
import ./terrain { Terrain }
import ./wedge { Wedge }

pub type Lesson {
  pub readonly slab: Slab,
  pub readonly tablet: Tablet,
  pub readonly boy: Scribe,
  pub readonly ticks: Size = 0,
  pub readonly terrain: Terrain,
  crowd: Crowd,
  density: Density,
  urges: gpu.Buffer<Urge>,
}

pub fn Lesson.new(seed: u16) -> Lesson {
  shaped = Slab(seed)
  Lesson {
    slab: shaped,
    tablet: Tablet(shaped.fresh_clay()),
    boy: Scribe(seed, shaped),
    terrain: Terrain(),
    crowd: Crowd(),
    density: Density(),
    urges: gpu.Buffer.filled(herd.capacity, Urge {}),
  }
}

pub fn Lesson.seconds(self) -> F32 { F32(@ticks) / ticks_per_second }

pub fn Lesson.tick(edit self) {
  @ticks += 1
  if @boy.tick(edit @tablet) is some(mark) { @terrain.dig(Wedge.of(mark)) }
  @crowd.survey(@tablet.herd, u32.wrap(@ticks))
  @density.survey(@tablet.herd)
  @choose_urges()
  @tablet.tick(@urges)
}

fn Lesson.choose_urges(edit self) {
  animals = @tablet.herd.animals
  time = @seconds()
  @urges.each((index, edit urge) => {
    creature = animals.items()[index]
    if creature.state != :moving {
      urge = instincts.stir(creature)
      return
    }

    footing = ground.footing(@tablet.ground, creature.pose)
    glance = direction(slab.angle_of(creature.pose.stride))
    senses = Senses {
      footing,
      outlook: @density.outlook(footing.at, creature.species, glance),
      company: @crowd.around(animals, index),
      leader: animals.items()[species.leader_of(index)],
      bank: @terrain.banks.items()[creature.pose.place.cell()],
      time,
    }

    urge = instincts.urge(creature, index, senses, @slab)
  })
}
