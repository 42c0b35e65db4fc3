// Where the view goes when nobody is steering it.
import shading { Vec2, mix, smoothstep, vec2 }
import ./lesson { Lesson }

pub data Shot { center: Vec2, zoom: F32 }

// It starts close enough to see that the specks are animals, and draws back as they multiply. A
// tall window never draws all the way back, and follows the reed instead.
pub fn shot(lesson: Lesson, zoom_to_fill: F32) -> Shot {
  widest = max(zoom_to_fill * 0.8, 1)
  retreat = smoothstep(4, 17, lesson.seconds())
  Shot {
    center: vec2(44, 22).mix(lesson.boy.reed(0).xy(), retreat * 0.7),
    zoom: 1 / mix(1 / (widest + 2.6), 1 / widest, retreat),
  }
}
