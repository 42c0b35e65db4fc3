// One animal, and the rule for when it moves. Its instincts only propose a step, so nothing that
// they do can break the rule. It's all whole numbers, so that the proofs hold on a GPU too.
import ./clay { Cell }

// An animal's place is counted in grains from the tablet's top left corner.
pub const grains_per_cell = 1024
pub const last_x = clay.columns * grains_per_cell - 1
pub const last_y = clay.rows * grains_per_cell - 1

pub const longest_step = grains_per_cell / 2
pub const grown_up = 40

pub type X = i32 where 0 <= it <= last_x
pub type Y = i32 where 0 <= it <= last_y
pub data Place { x: X, y: Y }

pub type Offset = i32 where -longest_step <= it <= longest_step
pub data Step { x: Offset = 0, y: Offset = 0 }

pub type Species = sheep | geese | fish | goats | oxen
pub type Growth = i32 where 0 <= it <= grown_up

// All that can change about how an animal looks. `heading` and `stride` each wrap around, once for
// a full turn and once for a full cycle of the legs.
pub data Pose {
  place: Place,
  heading: u16 = 0,
  stride: u16 = 0,
  is_mirrored: Bool = false,
  growth: Growth = 0,
}

// What an animal would like to do in the next tick.
pub data Urge { step: Step = Step {}, heading: u16 = 0, stride: u16 = 0, is_mirrored: Bool = false }

pub type State = unwritten | moving | set

pub data Animal { state: State, species: Species, pose: Pose, last_step: Step = Step {} }

pub fn Place.cell(self) -> Cell {
  // The cell is the one whose square has this place in it.
  claim 0 <= @x - result % clay.columns * grains_per_cell < grains_per_cell
  claim 0 <= @y - result / clay.columns * grains_per_cell < grains_per_cell

  @y / grains_per_cell * clay.columns + @x / grains_per_cell
}

// A step that would go nowhere, or straight into the rim, becomes a shuffle of one grain.
fn Place.after(self, step: Step) -> Place {
  reached = Place { x: (@x + step.x).clamp(0, last_x), y: (@y + step.y).clamp(0, last_y) }
  if reached != self { return reached }
  Place { x: if @x == 0 { 1 } else { @x - 1 }, y: @y }
}

pub fn Animal.tick(edit self, is_on_damp: Bool, urge: Urge) {
  claim follows_the_clay(old self, self, is_on_damp)

  if @state == :unwritten { return }
  if not is_on_damp {
    @state = :set
    return
  }

  @state = :moving
  @last_step = urge.step
  @pose = Pose {
    place: @pose.place.after(urge.step),
    heading: urge.heading,
    stride: urge.stride,
    is_mirrored: urge.is_mirrored,
    growth: min(@pose.growth + 1, grown_up),
  }
}

// A creature moves exactly when the clay beneath it is damp, and its imprint keeps the pose that it
// stopped in. It never changes its species, and never goes more than half a cell along an axis.
pub spec fn follows_the_clay(before: Animal, after: Animal, is_on_damp: Bool) -> Bool {
  if before.state == :unwritten { return after == before }
  (from, to) = (before.pose.place, after.pose.place)
  after.species == before.species
    and (to != from) == is_on_damp
    and (if is_on_damp { after.state == :moving } else { after.state == :set })
    and (is_on_damp or after.pose == before.pose)
    and -grains_per_cell <= 2 * (to.x - from.x) <= grains_per_cell
    and -grains_per_cell <= 2 * (to.y - from.y) <= grains_per_cell
}
