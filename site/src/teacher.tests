import ./rules/animal { Place }
import ./rules/clay { Clay }
import ./rules/tablet { Mark }

fn Teacher.wait(edit self, seconds: u16, is_all_dry: Bool) {
  for _ in 0..Int(seconds) * ticks_per_second { @tick(is_all_dry) }
}

test "a last dab of water puts him off, but only until the lesson is over" {
  var master = Teacher()
  master.wait(2, true)
  master.wait(297, false)
  expect not master.has_come()

  master.wait(1, false)
  expect master.has_come()

  master.wait(100, false)
  expect master.remark(Tablet(Clay.new(_ => 1))).contains("did that one just move?")
  expect not master.is_done()
}

test "he counts what's missing, notices the water, and comes round" {
  var master = Teacher(), tablet = Tablet(Clay.new(_ => 1))
  expect tablet.press(Mark {
    meaning: :sixty,
    species: :oxen,
    place: Place { x: 0, y: 0 },
    heading: 0,
    length: 1,
    width: 1,
  })

  master.wait(10, true)
  expect master.remark(tablet) == "I asked for 36,000 head. You are 35,940 short."

  master.wait(7, true)
  expect master.remark(tablet).contains("as if a goose wrote them")
  tablet.wet(0, 2)
  expect master.remark(tablet).contains("a wet finger")

  master.wait(20, true)
  expect master.remark(tablet).contains("on my wall") and not master.is_done()
  master.wait(40, true)
  expect master.is_done()
}
