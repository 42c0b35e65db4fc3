import ./rules/animal { Place }
import ./rules/clay { Clay }
import ./rules/tablet { Mark }
import ./testing/lessons { drain }

fn Teacher.wait(edit self, seconds: u16, is_all_dry: Bool, written: Size = 60) {
  for _ in 0..Int(seconds) * ticks_per_second { @tick(is_all_dry, written) }
}

test "a last dab of water puts him off, but only until the lesson is over" {
  var teacher = Teacher()
  teacher.wait(2, true)
  teacher.wait(297, false)
  expect not teacher.has_come()

  teacher.wait(1, false)
  expect teacher.has_come()

  teacher.wait(100, false)
  expect teacher.remark(Tablet(Clay.new(_ => 1))).contains("did that one just move?")
  expect not teacher.is_done()
}

test "he counts what's missing, notices the water, and comes round" {
  var teacher = Teacher(), tablet = Tablet(Clay.new(_ => 1))
  expect tablet.press(Mark {
    meaning: :sixty,
    species: :oxen,
    place: Place { x: 0, y: 0 },
    heading: 0,
    length: 1,
    width: 1,
  })

  teacher.wait(10, true)
  expect teacher.remark(tablet) == "I asked for 36,000 head. You are 35,940 short."

  teacher.wait(7, true)
  expect teacher.remark(tablet).contains("as if a goose wrote them")
  tablet.wet(0, 2)
  expect teacher.remark(tablet).contains("a wet finger")

  teacher.wait(20, true)
  expect teacher.remark(tablet).contains("on my wall") and not teacher.is_done()
  teacher.wait(40, true)
  expect teacher.is_done()
}

test "on a dry tablet, he finds the scratches at 18 seconds, the hooves at 24 and his wall at 31" {
  var teacher = Teacher()
  tablet = Tablet(Clay.new(_ => 0))
  teacher.call()
  teacher.wait(11, true)
  for seconds in 12..=40 {
    teacher.wait(1, true)
    expect teacher.remark(tablet) == match seconds {
      12..=17 => "Your last lines look as if a goose wrote them."
      18..=23 => "And what are all these scratches? They look almost like…"
      24..=30 => "Every hoof. You did every single hoof."
      else => "As arithmetic, it's a disgrace. Take it to the kiln. It's going on my wall."
    }
  }
}

test "he only says that the bowl is used up once its last drop has gone" {
  var teacher = Teacher(), tablet = Tablet(Clay.new(_ => 0))
  teacher.wait(17, true)
  drain(edit tablet, 1)
  expect teacher.remark(tablet).contains("a wet finger")

  drain(edit tablet, 0)
  expect teacher.remark(tablet).contains("used up the whole bowl")
}

test "he sends a blank tablet back after 20 seconds, wet or dry, and never gives it a star" {
  is_all_dry = each(false, true)
  var teacher = Teacher(), tablet = Tablet(Clay.new(_ => 0))
  if each(false, true) { tablet.wet(0, 2) }
  teacher.call()
  for ticks in 1..=100 * ticks_per_second {
    teacher.tick(is_all_dry, 0)
    seconds = ticks / ticks_per_second
    expect teacher.remark(tablet) == match seconds {
      0..=4 => "Reed down. Hand it here."
      5..=11 => "I asked for 36,000 head. You are 36,000 short."
      else => "There's not one number on it. Fetch fresh clay, and begin again."
    }

    expect teacher.is_done() == (seconds >= 20) and teacher.star_seconds() is none
  }
}

test "one animal earns a star at 31 seconds, and he stays for 70, and until it's been dry for 20" {
  (wet_for, done_at) = each((u8(1), 70), (u8(60), 80))
  var teacher = Teacher()
  teacher.wait(2, false, written: 0)
  teacher.call()
  for seconds in 1..=100 {
    teacher.wait(1, seconds > wet_for, written: 1)
    expect teacher.star_seconds() == if seconds > 31 { F32(seconds - 31) } else { none }
    expect teacher.is_done() == (seconds >= done_at)
  }
}
