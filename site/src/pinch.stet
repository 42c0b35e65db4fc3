// What a pinch is: two fingers that are down together, and landed within a quarter of a second of
// each other. It makes no difference where on the page they are.

const within_ms = 250.0

pub data Landing { finger: Int, time: F64 }

// It's `too_soon` to tell while a second finger could still come in time.
pub type Verdict = too_soon | alone | pinching

// When each finger landed that's down anywhere on the page.
pub type Fingers { landed_at: Map<Int, F64> = Map() }

pub fn Fingers.new() -> Fingers { Fingers {} }

pub fn Fingers.land(edit self, landing: Landing) { @landed_at[landing.finger] = landing.time }

pub fn Fingers.lift(edit self, finger: Int) { _ = @landed_at.swap_remove(finger) }

pub fn Fingers.judge(self, landing: Landing, now: F64) -> Verdict {
  has_partner = @landed_at.any((other, time) => {
    other != landing.finger and (time - landing.time).abs() <= within_ms
  })

  if has_partner { :pinching } else if now - landing.time > within_ms { :alone } else { :too_soon }
}
