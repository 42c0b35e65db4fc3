// Which question is on the screen. Each is asked by a task that only runs while it's the open one,
// so closing it here takes it away, as a no.

pub type Question = fresh_tablet | tip_bowl | take_down(key: Text)

pub var open: Question? = none

pub fn ask(take question: Question) { @open = question }

pub fn close() { @open = none }
