// The animals. One that's moving stands out of the clay in bright slip, and one that has set is
// sunk into it, with a trace of its color left in the hollows.
import graphics { RenderPass }
import shading { Quad, Rgb, Rgba, Vec2, direction, gray, mix, smoothstep, srgb, vec2, white }
import ../rules/animal { Animal, Species, State, grown_up }
import ../rules/herd { Herd }
import ../slab
import ../species { is_leader, leader_interval, radius }
import ./atlas { Atlas }
import ./light { Sun }

data Colors { body: Rgb, trim: Rgb, stain: Rgb }

const wool = Colors { body: srgb(0xf0dfbc), trim: srgb(0xb88c62), stain: srgb(0xd0c4bc) }
const down = Colors { body: srgb(0xffffff), trim: srgb(0xff8a2a), stain: srgb(0xb0b4c8) }
const scales = Colors { body: srgb(0x3f98a8), trim: srgb(0x8fe0da), stain: srgb(0x70b0d8) }
const ochre = Colors { body: srgb(0xdda04a), trim: srgb(0xffe9b0), stain: srgb(0xe8b060) }
const hide = Colors { body: srgb(0xc65c3a), trim: srgb(0xfff0d8), stain: srgb(0xd89c8c) }

table colors(kind: Species) -> Colors {
  :sheep => wool
  :geese => down
  :fish  => scales
  :goats => ochre
  :oxen  => hide
}

// What a corner of an animal's quad hands to its pixels. It's all in the figure's own axes.
data Corner { at: Vec2, sun: Sun, pixel: F32, kind: Species, stride: u16 }

// How a frame sees the animals. It falls `ahead` of the last tick, by less than a tick.
pub data View { figures: Atlas, sun: Sun, pixel: F32, ahead: F32 }

// Draws the animals that are in one state. The leaders come last, so that they are on top.
pub fn draw(edit pass: RenderPass, all: Herd, state: State, seen: View) {
  (camera, remoteness) = (pass.camera, smoothstep(0.02, 0.16, seen.pixel))
  pass.draw(
    :triangle_strip,
    4,
    all.count + all.count.ceil_div(leader_interval),
    :premultiplied,
    (number, instance) => {
      is_on_top = instance >= all.count
      index = if is_on_top { (instance - all.count) * leader_interval } else { instance }
      creature = all.animals.items()[index]
      if creature.state != state or is_leader(index) != is_on_top { return none }
      at = (vec2(F32(number % 2), F32(number / 2)) * 2 - 1) * atlas.reach
      body = quad_of(creature, index, seen.ahead)
      place = body.center + body.across * at.x + body.down * at.y
      (camera.project(place), corner_of(creature, body, at, seen))
    },
    (_, corner, _) => {
      if state == :set {
        corner.imprint(seen.figures, remoteness)
      } else {
        corner.living(seen.figures)
      }
    },
  )
}

// An imprint is placed by its pose alone. A moving animal is drawn partway through its last step.
fn quad_of(creature: Animal, index: Size, ahead: F32) -> Quad {
  pose = creature.pose
  step = slab.vector_of_step(creature.last_step)
  behind = if creature.state == :moving { step * (1 - ahead) } else { Vec2.zero() }
  size = radius(creature.species, index) * mix(0.35, 1, F32(pose.growth) / grown_up)
  across = direction(slab.angle_of(pose.heading)) * size
  Quad {
    center: slab.vector_of(pose.place) - behind,
    across,
    down: across.perpendicular() * (if pose.is_mirrored { -1 } else { 1 }),
  }
}

fn corner_of(creature: Animal, body: Quad, at: Vec2, seen: View) -> Corner {
  size = body.across.length()
  toward = vec2(seen.sun.toward.dot(body.across), seen.sun.toward.dot(body.down)) / size
  Corner {
    at,
    sun: Sun { ..seen.sun, toward },
    pixel: seen.pixel / size,
    kind: creature.species,
    stride: creature.pose.stride,
  }
}

// The figure at a distance from this pixel, in the direction of the sun.
fn Corner.sunward(self, figures: Atlas, distance: F32, blur: F32 = 0) -> atlas.Texel {
  figures.read(@kind, @stride, @at + @sun.toward * distance, @pixel + blur)
}

fn Corner.living(self, figures: Atlas) -> Rgba {
  (here, shadow) = (@sunward(figures, 0), @sunward(figures, 0.2, blur: 0.06).coverage * 0.8)
  (paint, slope) = (colors(@kind), here.slope * 0.36)
  lit = paint.body.mix(paint.trim, here.trim) * (@sun.light(slope, 0.85) + gray(0.08))
    + @sun.glint(slope)
  (lit * here.coverage).with_alpha(mix(shadow, 1, here.coverage))
}

// An imprint's color is what to multiply the clay's by. The sun only gets into a hollow if the clay
// on that side has been pressed away too.
fn Corner.imprint(self, figures: Atlas, remoteness: F32) -> Rgba {
  (here, beside) = (@sunward(figures, 0), @sunward(figures, 0.08).coverage)
  exposure = beside * mix(0.2, 1, @sunward(figures, 0.2).coverage)

  // From afar, a hollow's lit and shaded walls would cancel out, so it's dimmed and more stained.
  light = @sun.light(here.slope * -1.1, exposure * mix(0.46, 0.3, remoteness))
  stain = white.mix(colors(@kind).stain, mix(0.7, 1, remoteness))
  hollow = stain * light / @sun.light(Vec2.zero(), 1)

  // Its far lip catches the sun.
  lip = max(@sunward(figures, min(0.012 + @pixel * 0.6, 0.1)).coverage - here.coverage, 0)
  hollow.opaque() * here.coverage + gray(1.5).opaque() * (lip * 0.6)
}
