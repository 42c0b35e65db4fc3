// Whether a tablet stays on the mat once the teacher is done with it.
import ./controls { Controls }
import ./firing { Stage }
import ./teacher { Teacher }

// One that's kept stays until "Fresh tablet" is chosen.
pub fn is_kept(viewer: Controls, stage: Stage) -> Bool {
  viewer.has_painted() or viewer.is_steering or stage is not :unasked
}

// Any other only waits while the person is in the middle of something.
pub fn is_fresh_tablet_due(
  master: Teacher,
  viewer: Controls,
  stage: Stage,
  is_on_button: Bool,
  is_asking: Bool,
) -> Bool {
  claim result
    == (master.is_done()
      and stage is :unasked
      and not viewer.has_painted()
      and not viewer.is_steering
      and not viewer.is_down()
      and not is_on_button
      and not is_asking)

  is_busy = viewer.is_down() or is_on_button or is_asking
  master.is_done() and not is_kept(viewer, stage) and not is_busy
}
