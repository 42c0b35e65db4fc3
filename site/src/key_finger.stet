// A fingertip for someone who only has a keyboard.
import shading { Vec2, saturate, vec2 }
import ./finger
import ./viewpoint { Viewpoint }

// In cells. A lesson would ignore a step that was only a tremor.
const step = finger.tremor + 0.5

// `share` is how far it is across and down the room above the panel, so it's always in sight.
pub type KeyFinger { share: Vec2 = vec2(0.5, 0.5) }

pub fn KeyFinger.new() -> KeyFinger { KeyFinger {} }

pub fn KeyFinger.pixel(self, seen: Viewpoint) -> Vec2 { @share * seen.room() }

pub fn KeyFinger.nudge(edit self, way: Vec2, seen: Viewpoint) {
  @share = (@share + way * (step * seen.pixels_per_cell()) / seen.room()).map(saturate)
}

pub table way_of(key: Str) -> Vec2? {
  "ArrowLeft"  => vec2(-1, 0)
  "ArrowRight" => vec2(1, 0)
  "ArrowUp"    => vec2(0, -1)
  "ArrowDown"  => vec2(0, 1)
  else         => none
}
