import ./testing/stand_in { Pointer, Screen }

const first_finger = Pointer { id: 0 }
const mouse = Pointer { id: 1, is_finger: false }

// A pen's barrel and eraser are buttons too.
table Button | number: Int {
  main       | 0
  middle     | 1
  right      | 2
  back       | 3
  eraser     | 5
}

// Presses a button that's up, or lets go of one that's down. A browser only reports the first press
// and the last release as such, and the others as moves that name the button.
fn toggle(edit screen: Screen, button: Button, edit down: Set<Button>) {
  if down.has(button) { _ = down.swap_remove(button) } else { _ = down.add(button) }
  if down.is_empty() {
    screen.lift(mouse, button: button.number)
  } else if down.size == 1 and down.has(button) {
    screen.press(mouse, button: button.number)
  } else {
    _ = screen.slide(mouse, button: button.number)
  }
}

// Each step is a button's press or release, or else a move.
test "a drag paints while the main button has been the only one down, and otherwise only looks" (
  steps: List<Button?>,
) {
  var screen = Screen(), down = Set<Button>(), painted = List<List<Vec2>>(), is_painting = false
  for step in steps {
    if step is some(button) {
      is_painting = button == :main and down.is_empty()
      toggle(edit screen, button, edit down)
      if is_painting { painted.push([screen.place()]) }
    } else {
      has_looked = screen.slide(mouse)
      expect has_looked == (not down.is_empty() and not is_painting)
      if is_painting { painted[painted.size - 1].push(screen.place()) }
    }

    screen.frame()
    expect screen.strokes == painted and screen.is_touched == is_painting
    expect screen.controls.is_down() == not down.is_empty()
  }
}

test "a fresh tablet gets none of what a finger drew on the last one" {
  var screen = Screen()
  screen.press(first_finger)
  screen.controls.reset()
  expect not screen.slide(first_finger)
  slid_to = screen.place()
  screen.lift(first_finger)
  screen.frame()
  expect screen.strokes == [[slid_to]]
}

test "a mouse that hovers, or is let go over the clay, doesn't affect a finger's stroke" {
  var screen = Screen()
  screen.press(first_finger)
  landed_on = screen.place()
  expect not screen.slide(mouse)
  screen.lift(mouse)
  expect not screen.slide(first_finger)
  slid_to = screen.place()
  screen.lift(first_finger)
  screen.frame()
  expect screen.strokes == [[landed_on, slid_to]]
}
