// The teacher, who comes for the tablet and takes his time over it.
import ./rules/clay { full_bowl, ticks_per_second }
import ./rules/tablet { Tablet, assignment }

// He comes once the tablet has been dry for a moment, when the lesson is over, or when he's called.
const moment = 3 * ticks_per_second
const whole_lesson = 300 * ticks_per_second

// These are seconds into his review.
pub const paints_star = 31
const sends_for_fresh_clay = 70
const dismisses_a_blank = 20

// Once he has come, `found_blank` is whether the count was 0 then.
pub type Teacher {
  waited: Size = 0,
  dry_for: Size = 0,
  reviewed_for: Size = 0,
  pub readonly found_blank: Bool = false,
}

pub fn Teacher.new() -> Teacher { Teacher {} }

pub fn Teacher.has_come(self) -> Bool { @reviewed_for > 0 }

// How long he has been looking at the tablet.
pub fn Teacher.seconds(self) -> F32 { F32(@reviewed_for) / ticks_per_second }

pub fn Teacher.has_given_star(self) -> Bool {
  not @found_blank and @reviewed_for > paints_star * ticks_per_second
}

// How long ago he began to paint his star, if he has.
pub fn Teacher.star_seconds(self) -> F32? {
  if @has_given_star() { @seconds() - paints_star } else { none }
}

// He waits for a tablet to dry, unless there's nothing on it to see.
pub fn Teacher.is_done(self) -> Bool {
  if @found_blank { return @seconds() >= dismisses_a_blank }
  @seconds() >= sends_for_fresh_clay and @dry_for >= 20 * ticks_per_second
}

pub fn Teacher.call(edit self) { @waited = max(@waited, whole_lesson) }

pub fn Teacher.tick(edit self, is_all_dry: Bool, written: Size) {
  if not @has_come() { @found_blank = written == 0 }
  @waited += 1
  @dry_for = if is_all_dry { @dry_for + 1 } else { 0 }
  if @has_come() or @dry_for >= moment or @waited >= whole_lesson { @reviewed_for += 1 }
}

pub fn Teacher.remark(self, tablet: Tablet) -> Text {
  seconds = @reviewed_for / ticks_per_second
  if seconds < 5 { return "Reed down. Hand it here." }
  if seconds < 12 {
    return "I asked for {assignment.with_commas()} head. You are {(assignment - tablet.written()).with_commas()} short."
  }

  if @found_blank {
    return "There's not one number on it. Fetch fresh clay, and begin again."
  }

  if seconds < 18 { return on_water(tablet.clay.bowl) }
  if @dry_for == 0 { return "It's still wet. And… did that one just move?" }
  if seconds < 24 {
    return "And what are all these scratches? They look almost like…"
  }

  if seconds < paints_star { return "Every hoof. You did every single hoof." }
  "As arithmetic, it's a disgrace. Take it to the kiln. It's going on my wall."
}

table on_water(drops_left: Int) -> Str {
  clay.full_bowl => "Your last lines look as if a goose wrote them."
  0              => "And you've used up the whole bowl. That was for the class."
  else           => "And somebody has been dragging a wet finger through it."
}
