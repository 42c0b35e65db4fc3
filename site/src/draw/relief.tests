import shading { direction }
import ../finger { Stroke }
import ../rules/clay { Clay }

test "furrows that cross have no cliffs, however long apart they were made" (
  slant: u8,
  seconds: u8,
) {
  (crossing, way) = (vec2(120.3, 70.6), direction(F32(slant) * 0.025))
  soft = Clay.new(_ => clay.wettest)
  var underfoot = Terrain()
  underfoot.lay_trail(Stroke { from: crossing - vec2(20, 3), to: crossing + vec2(20, 3) }, 10, soft)
  underfoot.lay_trail(
    Stroke { from: crossing - way * 20, to: crossing + way * 3 },
    10 + F32(seconds),
    soft,
  )

  // A lone furrow's wall climbs by 0.07 at most in a tenth of a cell.
  for k in 0..2000 {
    at = crossing + slab.jitter(k * 2) * 12
    expect (furrow(underfoot, at) - furrow(underfoot, at + direction(F32(k)) * 0.1)).abs() < 0.08
  }
}
