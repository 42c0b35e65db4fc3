// The line of text under the tablet.
import ./lesson { Lesson }

pub fn caption(lesson: Lesson) -> Text {
  if lesson.is_fired() { return "The teacher: “Now no wet finger can spoil it.”" }
  if lesson.kiln.is_lit { return "The tablet is in the kiln." }
  if lesson.teacher.has_come() {
    return "The teacher: “{lesson.teacher.remark(lesson.tablet)}”"
  }

  if lesson.tablet.clay.bowl == 0 {
    return "The bowl is empty, but herds on damp clay still follow your finger."
  }

  hint(lesson.seconds().to_int_clamped())
}

table hint(seconds: Int) -> Str {
  0..=11    => "Each number that he presses releases that many animals."
  12..=39   => "Drag a finger to lead the herds. Hold it still, and they wheel around it."
  40..=64   => "Scroll or pinch to look closer."
  65..=104  => "Whatever the dryness catches sets as an imprint. A wet finger wakes it."
  105..=144 => "Draw a spiral, and they'll run it until it dries."
  else      => "Only islands are left. Paint a bridge, and they'll cross it the way you drew."
}
