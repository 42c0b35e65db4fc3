import ./testing/lessons { starred }

test "a request is remembered, alone, until they're cleared" (request: Request) {
  var asked = Requests {}
  asked.add(request)
  expect Request.all.filter(other => asked.has(other)) == [request]

  asked.clear()
  expect not Request.all.any(other => asked.has(other))
}

test "“Tip it” still counts if “Fire it” comes before the next frame" {
  set_time_limit(10m)
  var asked = Requests {}, current = starred()
  for request in [Request.tip_bowl, :fire] { asked.add(request) }
  asked.pass_on(edit current)
  expect current.tablet.clay.bowl == 0 and current.kiln.is_lit
}
