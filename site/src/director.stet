// Where the view goes when nobody is steering it.
import shading { Vec2, mix, smoothstep, vec2 }
import ./lesson { Lesson }
import ./slab
import ./teacher

pub data Shot { center: Vec2, zoom: F32 }

pub fn shot(lesson: Lesson, zoom_to_fill: F32) -> Shot {
  // In a tall window the whole tablet would be tiny, so the view stays closer and pans.
  widest = max(zoom_to_fill * 0.8, 1)
  if lesson.teacher.has_come() {
    review(lesson.teacher.seconds(), widest)
  } else {
    writing(lesson, widest)
  }
}

// It starts close enough to see that the specks are animals, and draws back as they multiply. It
// follows the reed until that gets too frantic, and then settles on the last island.
fn writing(lesson: Lesson, widest: F32) -> Shot {
  retreat = smoothstep(4, 17, lesson.seconds())
  last_island =
    lesson.slab.islands.max_by(island => island.seconds) else panic("a slab has islands")
  Shot {
    center: vec2(44, 22)
      .mix(lesson.boy.reed(0).xy(), smoothstep(4, 9, lesson.seconds()))
      .mix(last_island.center, smoothstep(50, 100, lesson.seconds())),
    zoom: 1 / mix(1 / max(widest * 1.2, 4.4), 1 / widest, retreat),
  }
}

// The teacher leans in, pores over the tablet from left to right, and sits back to mark it.
fn review(seconds: F32, widest: F32) -> Shot {
  closeness = smoothstep(11, 16, seconds)
    * smoothstep(teacher.paints_star - 1, teacher.paints_star - 4, seconds)
  Shot {
    center: (slab.size * vec2(0.15, 0.68)).mix(
      slab.size * vec2(0.75, 0.4),
      smoothstep(13, 31, seconds),
    ),
    zoom: mix(1, widest + 2.8, closeness),
  }
}
