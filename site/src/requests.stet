// What the panel's buttons have asked of this lesson, which only hears of it on the next frame.
import ./lesson { Lesson }

pub type Request = tip_bowl | fire | hand_in

pub type Requests { list: List<Request> = [] }
  claim every method except [add] {
    every request: Request { old @has(request) or not @has(request) }
  }

pub var made = Requests {}

pub fn make(request: Request) { @made.add(request) }

pub fn reset() { @made.clear() }

pub fn Requests.has(self, request: Request) -> Bool { @list.has(request) }

fn Requests.add(edit self, request: Request) {
  claim every other: Request { @has(other) == (other == request or old @has(other)) }

  if not @has(request) { @list.push(request) }
}

fn Requests.clear(edit self) {
  claim every request: Request { not @has(request) }

  @list.clear()
}

// A request stands for the rest of the lesson, since granting it again changes nothing.
pub fn Requests.pass_on(self, edit current: Lesson) {
  // This comes first, since "Fire it" may have been clicked just after "Tip it".
  if @has(:tip_bowl) { current.tip_bowl() }
  if @has(:fire) { current.fire() }
  if @has(:hand_in) { current.hand_in() }
}
