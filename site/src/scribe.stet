// The schoolboy. He begins in neat lines, and ends by cramming entries into any clay that's damp.
import random { Rng }
import shading { Vec2, Vec3, direction, mix, saturate, smoothstep, vec2 }
import ./rules/animal { Species, grains_per_cell }
import ./rules/clay { ticks_per_second }
import ./rules/tablet { Mark, Tablet }
import ./signs { Entry }
import ./slab { Slab }

const seconds_to_panic = 165.0
const great_flocks_total = 27_000

// The list that he's copying goes through the species in this order, again and again.
const roll: [Species; _] = [:sheep, :geese, :fish, :goats, :sheep, :oxen, :geese, :sheep, :goats]

// Where an entry begins, which way it runs, and how large it's written.
data Spot { start: Vec2, slant: F32, scale: F32 }

// `haste` climbs from 0 to 1 as he panics.
// The reed left `from` `elapsed` ticks ago, and lands on the first of `pending` after `duration`.
pub type Scribe {
  rng: Rng,
  shape: Slab,
  haste: F32 = 0,
  entries: Size = 0,
  line: Size = 0,
  margin: F32 = 26,
  pending: List<Mark> = [],
  from: Vec2 = vec2(34, 24),
  elapsed: F32 = 0,
  duration: F32 = 8,
}

pub fn Scribe.new(seed: u16, shape: Slab) -> Scribe { Scribe { rng: random.new(seed), shape } }

// Returns the wedge that he pressed in this tick, if any.
pub fn Scribe.tick(edit self, edit tablet: Tablet) -> Mark? {
  @haste = saturate(@haste + 1 / (seconds_to_panic * ticks_per_second))
  @elapsed += 1
  if @pending.is_empty() { @begin_entry(tablet) }
  if @pending.is_empty() or @elapsed < @duration { return none }

  mark = @pending.remove(0)
  (@from, @elapsed, @duration) = (slab.vector_of(mark.place), 0, mix(15, 3, @haste.pow(0.4)))
  if tablet.press(mark) { return mark }

  // The reed only skidded, so he gives up on the entry.
  @pending.clear()
  none
}

// Where the reed's tip is, and how far above the clay, `ahead` ticks from now.
pub fn Scribe.reed(self, ahead: F32) -> Vec3 {
  progress = saturate((@elapsed + ahead) / @duration.ceil())
  mark = @pending.first() else return Vec3.of(@from, smoothstep(0, 30, @elapsed + ahead) * 4)
  to = slab.vector_of(mark.place)
  hop = progress * (1 - progress) * min(mix(8, 1, @haste) + (to - @from).length() * 0.4, 24)
  Vec3.of(@from.mix(to, smoothstep(0.1, 0.85, progress)), hop)
}

fn Scribe.begin_entry(edit self, tablet: Tablet) {
  species = roll[@entries % roll.size]
  entry = Entry(species, @next_number(species, tablet.written()))
  spot = if @line < slab.line_count { @next_in_line(entry) } else { @find_room(entry, tablet) }
  if seconds_left(entry, spot, tablet) < 3 or @is_in_thumbprint(entry, spot) { return }

  @entries += 1
  @pending = entry.wedges.map(wedge => @mark_for(wedge, species, spot))
  (@elapsed, @duration) = (0, 12 + (spot.start - @from).length() * 0.14)
}

fn Scribe.is_in_thumbprint(self, entry: Entry, spot: Spot) -> Bool {
  middle = spot.locate(vec2(entry.width / 2, 0))
  @shape.nearest_thumbprint(middle).locate(middle).length() < 1.4
}

// After one entry to warm up, the list has the great flocks first, and the odds and ends last.
fn Scribe.next_number(edit self, species: Species, written: Int) -> Size {
  odd_ones = @rng.below(4) * 10 + @rng.below(4)
  if written > great_flocks_total { return 60 + odd_ones }
  (if @entries == 0 { 240 } else { great_flock(species) }) + @rng.below(2) * 60 + odd_ones
}

table great_flock(species: Species) -> Size {
  :sheep          => 1860
  :goats          => 1260
  :fish           => 1200
  :geese or :oxen => 240
}

// A random number from `-most` to `most`.
fn Scribe.slip(edit self, most: F32) -> F32 { (F32(@rng.float()) * 2 - 1) * most }

fn Scribe.next_in_line(edit self, entry: Entry) -> Spot {
  y = slab.first_rule + (F32(@line) + 0.5) * slab.line_height
  spot = Spot { start: vec2(@margin, y), slant: @slip(@haste * 0.16), scale: mix(1, 0.75, @haste) }
  @margin += entry.width * spot.scale + 19 + @slip(6)
  if @margin > slab.size.x - 52 { (@line, @margin) = (@line + 1, 30 + @slip(12)) }
  spot
}

// He glances at a few places, and takes the emptiest one that's damp.
fn Scribe.find_room(edit self, entry: Entry, tablet: Tablet) -> Spot {
  glances = List.filled_by(12, _ => Spot {
    start: slab.size / 2 + vec2(@slip(110), @slip(60)),
    slant: @slip(@haste * 0.7),
    scale: mix(0.8, 0.4, @haste) + @slip(0.08),
  })

  glances.max_by(spot => {
    middle = spot.locate(vec2(entry.width / 2, 0))
    room = tablet.marks.map(mark => (slab.vector_of(mark.place) - middle).length()).min() else 99
    min(room, seconds_left(entry, spot, tablet))
  }) else panic("he always glances somewhere")
}

fn Spot.locate(self, in_entry: Vec2) -> Vec2 {
  @start + in_entry.rotate(direction(@slant)) * @scale
}

// How long both ends of an entry would stay damp, if it were written here.
fn seconds_left(entry: Entry, spot: Spot, tablet: Tablet) -> F32 {
  (first, last) = (slab.cell_at(spot.start), slab.cell_at(spot.locate(vec2(entry.width, 0))))
  F32(min(tablet.clay.moisture[first], tablet.clay.moisture[last])) / ticks_per_second
}

// The more he hurries, the further each wedge strays from where it belongs.
fn Scribe.mark_for(edit self, wedge: signs.EntryWedge, species: Species, spot: Spot) -> Mark {
  // However badly it's written, it means the same.
  claim result.meaning == wedge.meaning and result.species == species

  sloppiness = 0.06 + @haste * @haste
  head = spot.locate(wedge.shape.head + vec2(@slip(0.8), @slip(2)) * sloppiness)
  span = spot.locate(wedge.shape.tail) - spot.locate(wedge.shape.head)
  Mark {
    meaning: wedge.meaning,
    species,
    place: slab.place_of(head),
    heading: slab.heading_of(span.y.atan2(span.x) + @slip(sloppiness * 0.4)),
    length: in_grains(span.length() * (1 + @slip(sloppiness * 0.35))),
    width: in_grains(wedge.shape.width * spot.scale * (1 + @slip(sloppiness * 0.25))),
  }
}

fn in_grains(cells: F32) -> u16 { u16((cells * grains_per_cell).to_int_clamped(1, 65_535)) }
