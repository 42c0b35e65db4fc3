// What becomes of the tablet on the mat once "Fire it" has been clicked.
import ./lesson { Lesson }

pub type Stage = unfired | in_kiln | fired

pub var stage = Stage.unfired

pub fn reset() { @stage = :unfired }

pub fn begin() {
  if @stage == :unfired { @stage = :in_kiln }
}

pub fn watch(lesson: Lesson) {
  if lesson.is_fired() { @stage = :fired }
}
