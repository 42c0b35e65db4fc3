// One lesson, from a fresh tablet to the teacher's verdict.
import gpu
import shading { Vec2, direction }
import ./crowd { Crowd }
import ./density { Density }
import ./finger { Stroke }
import ./ground
import ./instincts { Senses }
import ./kiln { Kiln }
import ./rules/animal { Urge }
import ./rules/clay { Heat, ticks_per_second }
import ./rules/fired { Fired }
import ./rules/herd
import ./rules/tablet { Tablet }
import ./scribe { Scribe }
import ./slab { Slab }
import ./species
import ./splash
import ./teacher { Teacher }
import ./terrain { Terrain }
import ./wedge { Wedge }

// `awash_until` is the tick at which a tipped bowl's water will have all but dried.
pub type Lesson {
  seed: u16,
  pub readonly slab: Slab,
  pub readonly tablet: Tablet,
  pub readonly boy: Scribe,
  pub readonly teacher: Teacher,
  pub readonly kiln: Kiln,
  ticks: Size = 0,
  awash_until: Size = 0,
  pub readonly terrain: Terrain,
  pub readonly fingertip: Vec2? = none,
  crowd: Crowd,
  density: Density,
  urges: gpu.Buffer<Urge>,
}
  claim every pub method {
    if old @tablet.herd.is_accounted_for() { @tablet.herd.is_accounted_for() }
  }
  // There's only one bowl, and nothing that he has written is rubbed out.
  claim every pub method { @tablet.clay.bowl <= old @tablet.clay.bowl }
  claim every pub method { @tablet.marks.starts_with(old @tablet.marks) }
  // Only time, the finger and the tipped bowl change the tablet.
  claim every pub method except [tick, touch, tip_bowl] { identical(@tablet, old @tablet) }
  // The teacher is never wrong about whether the tablet is blank.
  claim if @teacher.has_come() { @teacher.found_blank == (@tablet.written() == 0) }
  // Only a tablet that has its star goes in the kiln, and only `fire` puts it there.
  claim if @kiln.is_lit { @teacher.has_given_star() and @fingertip is none }
  claim every pub method except [fire] { @kiln.is_lit == old @kiln.is_lit }
  // From then on, no water is spent and no wedge or furrow is made.
  claim every pub method {
    if old @kiln.is_lit {
      @tablet.clay.bowl == old @tablet.clay.bowl
        and @tablet.marks == old @tablet.marks
        and identical(@terrain, old @terrain)
    }
  }
  claim if @kiln.ticks >= kiln.drying_ticks { @tablet.clay.is_all_dry() }
  // A fired tablet never changes.
  claim every pub method {
    if old @is_fired() { identical(self, old self) }
  }

pub fn Lesson.new(seed: u16) -> Lesson {
  claim result.tablet.herd.is_accounted_for() and result.tablet.marks.is_empty()
  claim result.tablet.clay.bowl == clay.full_bowl and not result.kiln.is_lit

  shaped = Slab(seed)
  Lesson {
    seed,
    slab: shaped,
    tablet: Tablet(shaped.fresh_clay()),
    boy: Scribe(seed, shaped),
    teacher: Teacher(),
    kiln: Kiln(),
    terrain: Terrain(),
    crowd: Crowd(),
    density: Density(),
    urges: gpu.Buffer.filled(herd.capacity, Urge {}),
  }
}

pub fn Lesson.seconds(self) -> F32 { F32(@ticks) / ticks_per_second }

// Moves the finger to a place on the clay, or lifts it if that's none.
pub fn Lesson.touch(edit self, place: Vec2?) {
  claim tablet.is_only_wetted(old @tablet, @tablet)
  claim if place is none { @fingertip is none and @tablet.clay == old @tablet.clay }

  if @kiln.is_lit { return }
  to = place else {
    @fingertip = none
    return
  }

  stroke = Stroke { from: @fingertip else to, to }
  is_dragged = @fingertip is not none
  if is_dragged and (to - stroke.from).length() < finger.tremor { return }
  stroke.wet(edit @tablet)
  if is_dragged { @terrain.lay_trail(stroke, @seconds(), @tablet.clay) }
  @fingertip = to
}

pub fn Lesson.tip_bowl(edit self) {
  claim tablet.is_only_wetted(old @tablet, @tablet)
  claim @kiln.is_lit or @tablet.clay.bowl == 0
  claim if not @kiln.is_lit and old @tablet.clay.bowl > 0 {
    clay.is_shared_out(old @tablet.clay, @tablet.clay, splash.portions())
  }

  // It makes no furrow, lays no trail, and disturbs neither the boy nor the teacher.
  claim identical(@terrain, old @terrain)
  claim identical(@boy, old @boy) and identical(@teacher, old @teacher)

  if @kiln.is_lit or @tablet.clay.bowl == 0 { return }
  @awash_until = @ticks + @tablet.clay.bowl / clay.cell_count
  @tablet.pour(splash.portions())
}

pub fn Lesson.hand_in(edit self) {
  if not @kiln.is_lit { @teacher.call() }
}

pub fn Lesson.can_be_fired(self) -> Bool { @teacher.has_given_star() and not @kiln.is_lit }

pub fn Lesson.is_fired(self) -> Bool { @kiln.is_done() }

pub fn Lesson.fire(edit self) {
  claim @kiln.is_lit == old @teacher.has_given_star() and @kiln.ticks == old @kiln.ticks

  if not @can_be_fired() { return }
  @fingertip = none
  @kiln.light()
}

// Waits for the GPU to give back the imprints and the furrows.
pub fn Lesson.take_from_kiln(self, now: Moment) -> Fired {
  require @is_fired()
  claim result.seed == @seed and result.marks == @tablet.marks
  claim result.moisture == @tablet.clay.moisture and result.bowl == @tablet.clay.bowl
  claim result.imprints.size == @tablet.herd.count and every k, imprint in result.imprints {
    imprint.pose == @tablet.herd.animals.items()[k].pose
      and imprint.species == @tablet.herd.animals.items()[k].species
  }

  animals = await @tablet.herd.animals.read()
  furrows = await @terrain.read_furrows()
  Fired(@seed, now, @tablet.marks, animals[..@tablet.herd.count], @tablet.clay, furrows)
}

// Time stops for a tablet once it's fired.
pub fn Lesson.tick(edit self) {
  spec count = old @tablet.herd.count

  // Each animal takes one step or sets, by the clay that the picture will show.
  claim old @is_fired() or (@ticks == old @ticks + 1 and Tablet.tick.calls.size == 1)
  claim old @is_fired()
    or herd.all_follow(
      (old @tablet).herd.animals.items()[..count],
      @tablet.herd.animals.items()[..count],
      @tablet.clay.moisture,
    )

  claim old @is_fired() or @tablet.ground.items() == @tablet.clay.moisture

  // A finger that rests on the clay may pour more water as the sun takes it.
  claim @kiln.is_lit or clay.loses_only_to_the_sun(old @tablet.clay, @tablet.clay)
  claim if old @fingertip is none and not @kiln.is_lit {
    clay.is_baked(old @tablet.clay, @tablet.clay, 1)
  }

  // The kiln is the one exception to the sun's pace.
  claim if @kiln.is_lit and not old @is_fired() {
    @kiln.ticks == old @kiln.ticks + 1
      and any heat: Heat { clay.is_baked(old @tablet.clay, @tablet.clay, heat) }
  }

  // He writes no more once the teacher has the tablet.
  claim if old @teacher.has_come() { @tablet.marks == old @tablet.marks }

  if @is_fired() { return }
  @ticks += 1
  if @fingertip is some(at) { Stroke { from: at, to: at }.wet(edit @tablet) }
  @teacher.tick(@tablet.clay.is_all_dry(), @tablet.written())
  if not @teacher.has_come() and @boy.tick(edit @tablet) is some(mark) {
    @terrain.dig(Wedge.of(mark))
  }

  @crowd.survey(@tablet.herd, u32.wrap(@ticks))
  @density.survey(@tablet.herd)
  @choose_urges()
  heat = @kiln.tick(@tablet.clay)
  @tablet.tick(@urges, heat: heat)
}

fn Lesson.choose_urges(edit self) {
  animals = @tablet.herd.animals
  (time, is_awash) = (@seconds(), @ticks < @awash_until)
  @urges.each((index, edit urge) => {
    creature = animals.items()[index]
    if creature.state != :moving {
      urge = instincts.stir(creature)
      return
    }

    footing = ground.footing(@tablet.ground, creature.pose)
    glance = direction(slab.angle_of(creature.pose.stride))
    senses = Senses {
      footing,
      outlook: @density.outlook(footing.at, creature.species, glance),
      company: @crowd.around(animals, index),
      leader: animals.items()[species.leader_of(index)],
      patch: @terrain.at(creature.pose.place.cell()),
      fingertip: @fingertip,
      time,
      is_awash,
    }

    urge = instincts.urge(creature, index, senses, @slab)
  })
}
