// The count, the caption and the buttons along the bottom of the window.
import icons { Icon }
import page
import widgets/tooltips { Tooltips }
import ./captions
import ./census { Census }
import ./draw/atlas { Atlas }
import ./firing
import ./lesson { Lesson }
import ./picture { SaveButton }
import ./rules/clay
import ./rules/tablet { assignment }

var counted = Census {}
pub var water_percent = 100
var caption = ""
var is_teacher_done = false
var can_be_fired = false

// A census of the last tablet may still be under way, and mustn't be shown for this one.
pub fn reset() {
  take_census.stop()
  @counted = Census {}
  @can_be_fired = false
}

pub fn show(lesson: Lesson) {
  proved require lesson.tablet.herd.is_accounted_for()

  @water_percent = clay.percent_left(lesson.tablet.clay.bowl)
  @caption = captions.caption(lesson)
  @is_teacher_done = lesson.teacher.is_done()
  @can_be_fired = lesson.can_be_fired()
  if not take_census.running { take_census(census.Request(lesson.tablet)) }
}

// It depends on how the text wraps, so it's measured. A panel that isn't drawn yet takes no room.
pub fn height() -> F32 { F32(page.rect(".panel")?.height else 0) }

// The controls only count a pointer as down if it's on the canvas.
pub fn is_pressed() -> Bool { page.rect(".panel :active") is not none }

// Frames go on while the GPU answers, and the pause keeps the digits readable.
action take_census(request: census.Request) {
  skip if running

  @counted = await request.answer()
  await sleep(200ms)
}

pub view Panel(
  is_kept: Bool,
  can_tip_bowl: Bool,
  figures: Atlas?,
  on.zoom: F32,
  on.hand_in,
  on.restart,
  on.tip_bowl,
  on.open_wall,
) {
  <footer class="panel">
    <p class="water"><b>"{@water_percent}%"</b>" water"</p>
    if firing.has_hanging_failed {
      <p class="trouble" role="alert">
        <span>"It couldn't be hung on the wall."</span>
        <button class="worded" on.click={firing.try_again()}>"Try again"</button>
      </p>
    }
    <p class="caption" role="status">
      if firing.found_wall_full { "The wall is full. Take one down first." } else { {@caption} }
    </p>
    <p class="count">
      <span><b>{@counted.moving.with_commas()}</b>" moving"</span>
      " + "
      <span><b>{@counted.set.with_commas()}</b>" set"</span>
      " = "
      <span><b>{@counted.written.with_commas()}</b>" written of {assignment.with_commas()}"</span>
    </p>
    <div class="tools">
      <Tool label="Zoom out" icon={icons.zoom_out} on.use={on.zoom(0.5)}/>
      <Tool label="Zoom in" icon={icons.zoom_in} on.use={on.zoom(2)}/>
      <Tool label="Call the teacher" icon={icons.hand} on.use={on.hand_in()}/>
      <Tool
        label="Fresh tablet"
        icon={icons.rotate_ccw}
        is_idle={firing.is_under_way}
        on.use={on.restart()}
      />
    </div>
    <div class="offers">
      if @can_be_fired {
        <button class="worded fire" on.click={firing.begin()}>"Fire it"</button>
      }
      if firing.stage is :fired(_, tablet) and figures is some(pressed) {
        <SaveButton tablet={tablet} figures={pressed}/>
      }
      // This comes after "Fire it", which would otherwise appear just where it had been.
      <button class="worded tip" aria-disabled={not can_tip_bowl} on.click={on.tip_bowl()}>
        "Tip the bowl"
      </button>
      <button class="worded" aria-disabled={firing.is_under_way} on.click={on.open_wall()}>
        "The wall"
      </button>
    </div>
    <p class="another" aria-live="polite">
      if firing.stage is :fired(_, _)
          or (@is_teacher_done and is_kept and not firing.is_under_way) {
        "“Fresh tablet” " <Icon name={icons.rotate_ccw}/> "begins another."
      }
    </p>
    <Tooltips/>
  </footer>
}

// One that's idle keeps the focus, which a disabled one would lose.
pub view Tool(label: Str, icon: icons.Drawing, is_idle: Bool = false, on.use) {
  <button
    class="ghost icon"
    aria-label={label}
    aria-disabled={is_idle}
    data-tip={label}
    on.click={on.use()}
  >
    <Icon name={icon}/>
  </button>
}
