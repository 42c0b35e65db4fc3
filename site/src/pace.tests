fn Pace.ticks_at(edit self, now: F64) -> Int {
  @count_frame(now)
  var ticks = 0
  while @take_tick() { ticks += 1 }
  ticks
}

test "ten seconds are 300 ticks at any rate from eight frames a second, to within one" {
  rate = each(8, 60, 144)
  var pace = Pace(0), ticks = 0
  for frame in 1..=10 * rate { ticks += pace.ticks_at(F64(frame) * 1000 / F64(rate)) }
  expect 299 <= ticks <= 300
}

test "the lesson doesn't catch up after a hidden tab, or after frames that it waited for" {
  var pace = Pace(0)
  expect pace.ticks_at(60_000) == 4

  pace.skip_frame(120_000)
  expect pace.ticks_at(120_050) == 1
}
