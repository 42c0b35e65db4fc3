// What becomes of the tablet on the mat once "Fire it" has been clicked.
import ./lesson { Lesson }
import ./requests
import ./rules/fired { Fired }
import ./wall

// It's `asked_for` from the click until the wall is found to have room. In the kiln, `others` has
// the keys that were on the wall when it went in.
pub type Stage =
  | unasked
  | asked_for
  | in_kiln(others: List<Text>)
  | fired(key: Text, tablet: Frozen<Fired>)

pub fn Stage.is_unfired(self) -> Bool { self is :unasked | :asked_for }

pub var stage = Stage.unasked
pub var found_wall_full = false
pub var has_hanging_failed = false

// The lesson waits while the wall is counted, so that the kiln gets the moment of the click.
pub live is_starting = begin.running
pub live is_under_way = begin.running or @stage is :in_kiln(_)

pub fn reset() {
  begin.stop()
  hang.stop()
  try_again.stop()
  @stage = :unasked
  (@found_wall_full, @has_hanging_failed) = (false, false)
}

// Room may have been made there.
pub fn note_visit_to_wall() { @found_wall_full = false }

pub action begin() {
  skip if running

  if not @stage.is_unfired() { return }
  @stage = :asked_for
  others = await find_room(none) else return
  @stage = :in_kiln(others)
  requests.make(:fire)
}

// Returns the keys of the other tablets on the wall, or none if they fill it.
fn find_room(own_key: Text?) -> List<Text>? {
  // If the browser has no storage, the tablet can still be fired, and its picture saved.
  others = (await wall.keys() else []).filter(key => key != own_key)
  @found_wall_full = others.size >= wall.capacity
  if @found_wall_full { none } else { others }
}

pub fn is_ready(current: Lesson) -> Bool { current.is_fired() and @stage is :in_kiln(_) }

// Takes a tablet that's ready from the kiln, and hangs it.
pub fn finish(current: Lesson) {
  tablet = await current.take_from_kiln(Clock.now())
  :in_kiln(others) = @stage else return
  @stage = :fired(wall.new_key(others), Frozen.of(tablet))
  hang()
}

// Every try has the same key, so the tablet can't be there twice.
action hang() {
  skip if running

  :fired(key, tablet) = @stage else return
  @has_hanging_failed = not await wall.hang(key, tablet.value)
}

// Another tab may have filled the wall since the firing.
pub action try_again() {
  skip if running

  :fired(key, _) = @stage else return
  if await find_room(key) is not none { hang() }
}
