// Counts the animals where they really are, on the GPU.
import gpu
import ./rules/herd
import ./rules/tablet { Tablet, animals_equal_the_count }

pub data Census { moving: Int = 0, set: Int = 0, written: Int = 0 }

// A census that the GPU has been asked for. All three numbers are of the same moment.
pub type Request { moving: gpu.Value<u32>, set: gpu.Value<u32>, written: Int }

pub fn Request.new(tablet: Tablet) -> Request {
  proved require tablet.herd.is_accounted_for()
  claim result.written == herd.moving_and_set(tablet.herd.animals.items())

  proof animals_equal_the_count(tablet)
  Request {
    moving: tablet.herd.animals.count(creature => creature.state == :moving),
    set: tablet.herd.animals.count(creature => creature.state == :set),
    written: tablet.written(),
  }
}

pub fn Request.answer(self) -> Census {
  Census { moving: await @moving.read(), set: await @set.read(), written: @written }
}
