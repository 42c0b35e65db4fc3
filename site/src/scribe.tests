import ./rules/clay { Clay }

fn Scribe.write_for(edit self, edit tablet: Tablet, seconds: u8) -> List<Mark> {
  before = tablet.marks.size
  for _ in 0..Int(seconds) * ticks_per_second { _ = @tick(edit tablet) }
  tablet.marks[before..]
}

// How far the sixties lean from upright, on average.
fn lean(marks: [Mark]) -> Int {
  sixties = marks.filter(mark => mark.meaning == :sixty)
  sixties.sum(mark => (Int(mark.heading) - 16_384).abs()) / sixties.size
}

test "he writes faster and worse" {
  var boy = Scribe(u16(each(0..5)), Slab(1)), tablet = Tablet(Clay.new(_ => clay.wettest))
  early = boy.write_for(edit tablet, 30)
  _ = boy.write_for(edit tablet, 120)
  late = boy.write_for(edit tablet, 30)
  expect late.size * 2 > early.size * 3
  expect lean(late) > lean(early) * 5
  for species in Species.all { expect tablet.marks.any(mark => mark.species == species) }
}

test "when the lines are dry, he finds the last damp clay" {
  island = vec2(180, 70)
  var boy = Scribe(1, Slab(1))
  var tablet =
    Tablet(Clay.new(cell => if (slab.middle_of(cell) - island).length() < 14 { 900 } else { 0 }))
  expect boy.write_for(edit tablet, 20).size > 20
}
