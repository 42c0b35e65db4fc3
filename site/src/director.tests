import ./testing/lessons { run_for }
import ./viewpoint { Viewpoint }

const wide = vec2(1440, 800)
const tall = vec2(390, 800)

// What a window shows once it has caught up with the director.
fn framing(lesson: Lesson, window: Vec2) -> Viewpoint {
  var seen = Viewpoint { window, panel_height: 84 }
  wanted = shot(lesson, seen.zoom_to_fill())
  seen.approach(wanted.center, wanted.zoom, 1)
  seen
}

fn shows(seen: Viewpoint, place: Vec2) -> Bool {
  (first, last) = (seen.under(Vec2.zero()), seen.under(seen.window - vec2(0, seen.panel_height)))
  first.x < place.x < last.x and first.y < place.y < last.y
}

fn shows_all(seen: Viewpoint) -> Bool { shows(seen, Vec2.zero()) and shows(seen, slab.size) }

test "a wide window opens on his first entry, and draws back to the whole tablet" {
  set_time_limit(10m)
  var lesson = Lesson(1)
  run_for(edit lesson, 3)
  var seen = framing(lesson, wide)
  expect seen.zoom > 4 and not lesson.tablet.marks.is_empty()
  expect lesson.tablet.marks.all(mark => shows(seen, slab.vector_of(mark.place)))

  for _ in 3..17 {
    run_for(edit lesson, 1)
    later = framing(lesson, wide)
    expect later.zoom <= seen.zoom
    seen = later
  }

  expect shows_all(seen)
}

test "a tall window follows the reed, and then settles on the island that dries last" {
  set_time_limit(10m)
  var lesson = Lesson(1)
  run_for(edit lesson, 9)
  for _ in 9..50 {
    run_for(edit lesson, 1)
    seen = framing(lesson, tall)
    expect shows(seen, lesson.boy.reed(0).xy()) and not shows_all(seen)
  }

  run_for(edit lesson, 50)
  settled = framing(lesson, tall)
  in_view = lesson.slab.islands.filter(island => (island.center.x - settled.center.x).abs() < 1)
  expect in_view.size == 1 and shows(settled, in_view[0].center)
  expect lesson.slab.islands.all(island => island.seconds <= in_view[0].seconds)
}

test "the teacher leans in, reads from left to right, and sits back before he paints his star" {
  set_time_limit(10m)
  window = each(wide, tall)
  var lesson = Lesson(1)
  lesson.hand_in()
  run_for(edit lesson, 10)
  expect shows_all(framing(lesson, window))

  run_for(edit lesson, 6)
  var seen = framing(lesson, window)
  expect seen.center.x < 64
  for _ in 16..27 {
    run_for(edit lesson, 1)
    later = framing(lesson, window)
    expect later.zoom > 3 and later.center.x > seen.center.x
    seen = later
  }

  expect seen.center.x > 160
  run_for(edit lesson, teacher.paints_star - 27)
  expect shows_all(framing(lesson, window))

  // The finished tablet stays in full view.
  for seconds in 32..600 { expect review(F32(seconds), 4).zoom == 1 }
}
