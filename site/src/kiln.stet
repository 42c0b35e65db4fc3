// The kiln, which dries a tablet in a few seconds, and then fires it.
import ./rules/clay { Clay, Heat, ticks_per_second }

// These count from when it's lit. Each leaves a second in which the page can catch up.
pub const drying_ticks = 4 * ticks_per_second
pub const firing_ticks = 7 * ticks_per_second

pub type Kiln { pub readonly is_lit: Bool = false, pub readonly ticks: Size = 0 }
  claim @ticks <= firing_ticks and (@is_lit or @ticks == 0)

pub fn Kiln.new() -> Kiln { Kiln {} }

pub fn Kiln.light(edit self) { @is_lit = true }

pub fn Kiln.is_done(self) -> Bool { @ticks == firing_ticks }

// Returns the heat for this tick, which is only the sun's until the kiln is lit. It's then just
// enough to dry the wettest cell in the time that's left, so the dryness is seen to close in.
pub fn Kiln.tick(edit self, inside: Clay) -> Heat {
  proved require not @is_done()
  claim @is_lit == old @is_lit and @ticks == old @ticks + (if @is_lit { 1 } else { 0 })
  claim @is_lit or result == 1
  claim if @ticks >= drying_ticks { inside.moisture.all(moisture => moisture <= result) }

  if not @is_lit { return 1 }
  ticks_left = max(drying_ticks - @ticks, 1)
  @ticks += 1
  wettest = inside.moisture.max() else panic("clay has cells")
  i32(max(Int(wettest).ceil_div(ticks_left), 1))
}
