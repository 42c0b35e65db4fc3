// Turns the browser's frames into a lesson's ticks, which come at a steady rate.
import ./rules/clay { ticks_per_second }

// A hidden tab gets no frames, so the lesson waits for it and doesn't rush to catch up.
const most_ticks_per_frame = 4.0

// `last_frame` is in milliseconds. `elapsed` is how many ticks that frame was worth, and `due` is
// how far the lesson is behind it.
pub type Pace { last_frame: F64, pub readonly elapsed: F64 = 0, pub readonly due: F64 = 0 }

pub fn Pace.new(now: F64) -> Pace { Pace { last_frame: now } }

pub fn Pace.count_frame(edit self, now: F64) {
  @elapsed = min((now - @last_frame) / 1000 * ticks_per_second, most_ticks_per_frame)
  @due += @elapsed
  @last_frame = now
}

// The time since the last frame is never made up.
pub fn Pace.skip_frame(edit self, now: F64) { @last_frame = now }

// Returns false if less than a whole tick is due.
pub fn Pace.take_tick(edit self) -> Bool {
  if @due < 1 { return false }
  @due -= 1
  true
}
