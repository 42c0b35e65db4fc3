// One lesson, from a fresh tablet to the teacher's verdict.
import gpu
import ./instincts
import ./rules/animal { Urge }
import ./rules/clay { ticks_per_second }
import ./rules/herd
import ./rules/tablet { Tablet }
import ./scribe { Scribe }
import ./slab { Slab }

pub type Lesson {
  pub readonly slab: Slab,
  pub readonly tablet: Tablet,
  pub readonly boy: Scribe,
  pub readonly ticks: Size = 0,
  urges: gpu.Buffer<Urge>,
}

pub fn Lesson.new(seed: u16) -> Lesson {
  shaped = Slab(seed)
  Lesson {
    slab: shaped,
    tablet: Tablet(shaped.fresh_clay()),
    boy: Scribe(seed),
    urges: gpu.Buffer.filled(herd.capacity, Urge {}),
  }
}

pub fn Lesson.seconds(self) -> F32 { F32(@ticks) / ticks_per_second }

pub fn Lesson.tick(edit self) {
  @ticks += 1
  @boy.tick(edit @tablet)
  @urges.each((index, edit urge) => {
    urge = instincts.urge(@tablet.herd.animals.items()[index], index)
  })

  @tablet.tick(@urges)
}
