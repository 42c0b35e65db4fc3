// The page: it runs a lesson at a steady rate, and draws it on each frame.
import browser
import gpu
import graphics
import shading { Vec2, vec2 }
import widgets/dialog
import ./clay_canvas { ClayCanvas }
import ./controls { Controls }
import ./director
import ./draw/atlas { Atlas }
import ./draw/scene
import ./finger
import ./firing { Stage }
import ./gallery { Wall }
import ./lesson { Lesson }
import ./pace { Pace }
import ./panel { Panel }
import ./picture
import ./questions
import ./requests { Requests }
import ./rules/clay { Clay }
import ./rules/fired { Fired }
import ./rules/tablet { Tablet }
import ./staying
import ./teacher { Teacher }
import ./wall

// The page only makes or changes a tablet by way of its lesson.
claim never uses Tablet.new except [Lesson.new]
claim never uses Tablet.tick except [Lesson.tick]
claim never uses Fired.new except [Lesson.take_from_kiln]

// It only makes a lesson, or forgets a stroke or a moved view, when a new lesson begins.
claim never uses Lesson.new except [begin_lesson]
claim never uses Controls.reset except [begin_lesson]

// A tablet is only given up if it has been found unfired and unpainted, as one that's due to go is,
// or on the wall, or on "Start afresh".
claim before take_fresh_tablet() {
  (Stage.is_unfired returned true and Controls.has_painted returned false)
    or staying.is_fresh_tablet_due returned true
    or wall.holds returned true
    or dialog.confirm returned true
}

// The bowl is only tipped on "Tip it", and the tablet counts as painted from that click.
claim before Requests.add(_, request) {
  if request == :tip_bowl {
    dialog.confirm("Tip the whole bowl?", accept: "Tip it") returned true
      and Controls.count_as_painted called
  }
}

claim before Lesson.tip_bowl(_) { Requests.has(_, :tip_bowl) returned true }
claim never uses Clay.pour except [Lesson.tip_bowl]

// A tablet only leaves the wall on a yes. Nothing else writes to it but a firing, which stores one.
claim before wall.take_down(_) {
  dialog.confirm("Take this tablet down?", accept: "Take it down") returned true
}

claim never uses Storage.set except [wall.hang, wall.take_down]

var screen: HTMLCanvasElement? = none
var has_gpu: Bool? = none
var figures: Atlas? = none
var is_wall_open = false
var controls = Controls()
var seed = u16.wrap(Random.below(65_536))

live can_tip_bowl = panel.water_percent > 0
  and not requests.made.has(:tip_bowl)
  and firing.stage.is_unfired()
  and not firing.is_starting

fn take_fresh_tablet() { @seed = @seed +% 1 }

task ask_for_fresh_tablet {
  run while questions.open == :fresh_tablet

  can_go = await can_give_up_tablet()
  questions.close()
  if can_go { take_fresh_tablet() }
}

fn can_give_up_tablet() -> Bool {
  if firing.stage.is_unfired() {
    return not @controls.has_painted() or await gives_up("What you've painted on it will be lost.")
  }

  :fired(key, _) = firing.stage else return false
  await wall.holds(key) or await gives_up("It isn't on the wall, so it will be lost.")
}

fn gives_up(warning: Str) -> Bool {
  await dialog.confirm(
    "Give up this tablet?",
    detail: warning,
    accept: "Start afresh",
    decline: "Keep it",
    is_destructive: true,
  )
}

task ask_to_tip_bowl {
  run while questions.open == :tip_bowl

  @controls.let_go()
  is_sure = await dialog.confirm(
    "Tip the whole bowl?",
    accept: "Tip it",
    decline: "Keep the water",
    is_destructive: true,
  )
  questions.close()
  if not is_sure { return }
  @controls.count_as_painted()
  requests.make(:tip_bowl)
}

fn open_wall() {
  if firing.is_under_way { return }
  @controls.let_go()
  firing.note_visit_to_wall()
  @is_wall_open = true
}

// A browser may take its GPU away, as after a long sleep, and then have none for a while.
task find_gpu {
  loop {
    @has_gpu = await gpu.start()
    if @has_gpu == true {
      await gpu.lost()
      (@has_gpu, @figures) = (none, none)
      questions.close()
      picture.save.stop()
    }

    await sleep(2s)
  }
}

task play {
  run while @has_gpu == true and @screen is some(canvas)
  restart on @seed

  claim never uses take_fresh_tablet except [move_on_if_due]

  pressed = Atlas()
  @figures = pressed
  var current = begin_lesson()
  aim(canvas, current, 1)
  var pace = Pace(await Window.next_frame())
  loop {
    now = await Window.next_frame()
    if @is_wall_open or firing.is_starting {
      pace.skip_frame(now)
      continue
    }

    pace.count_frame(now)
    pass_on_input(edit current, now)
    while pace.take_tick() { current.tick() }
    @controls.note_bowl(current.tablet.clay.bowl)
    show(canvas, current, pressed, pace)
    if firing.is_ready(current) { await firing.finish(current) }
    move_on_if_due(current.teacher)
  }
}

fn begin_lesson() -> Lesson {
  // No question or answer is carried over to another tablet.
  claim Controls.reset called and Requests.clear called

  questions.close()
  @controls.reset()
  requests.reset()
  panel.reset()
  firing.reset()
  Lesson(@seed)
}

fn pass_on_input(edit current: Lesson, now: F64) {
  requests.made.pass_on(edit current)
  if current.kiln.is_lit { @controls.only_look() }
  for place in @controls.take_touches(now) { current.touch(place) }
}

fn show(canvas: HTMLCanvasElement, current: Lesson, pressed: Atlas, pace: Pace) {
  proved require current.tablet.herd.is_accounted_for()

  aim(canvas, current, F32(pace.elapsed) * 0.03)
  scene.draw(canvas, current, @controls.seen, pressed, F32(pace.due))
  panel.show(current)
}

fn move_on_if_due(master: Teacher) {
  claim (take_fresh_tablet called) == (staying.is_fresh_tablet_due returned true)

  is_asking = questions.open is not none
  if staying.is_fresh_tablet_due(master, @controls, firing.stage, panel.is_pressed(), is_asking) {
    take_fresh_tablet()
  }
}

// Fits the view to the canvas, and moves it a `share` of the way to where the director wants it.
fn aim(canvas: HTMLCanvasElement, current: Lesson, share: F32) {
  graphics.resize_to_display(canvas)
  @controls.resize(vec2(F32(canvas.client_width), F32(canvas.client_height)), panel.height())
  if window.match_media("(prefers-reduced-motion: reduce)").matches { return }
  @controls.drift(director.shot(current, @controls.seen.zoom_to_fill()), share)
}

view Page() {
  <main
    class="dark"
    on.keydown={@controls.press_key(event)}
    on.pointerdown={@controls.note_landing(event)}
    on.pointerup={@controls.note_lifting(event)}
    on.pointercancel={@controls.note_lifting(event)}
    on.wheel={
      // This is a trackpad's pinch, which mustn't magnify the page any more than a finger's.
      if event.ctrl { event.prevent_default() }
    }
  >
    <h1 class="sr-only">"Homework in Wet Clay"</h1>
    <ClayCanvas
      controls={edit @controls}
      aria-label="A clay tablet drying in the sun, with herds of tiny wedge animals running over it."
      on.mount={@screen = element}
      on.keydown={if @controls.use_key_finger(event) { event.stop_propagation() }}
      on.keyup={if event.key == " " { @controls.lift_key_finger() }}
      on.focus={explain_keys()}
      on.blur={@controls.lift_key_finger()}
    />
    if @has_gpu == true {
      if @controls.can_paint() {
        <Fingertip
          at={@controls.key_finger_pixel()}
          radius={finger.radius * @controls.seen.pixels_per_cell()}
        />
      }
      <Panel
        is_kept={staying.is_kept(@controls, firing.stage)}
        can_tip_bowl={@can_tip_bowl}
        figures={@figures}
        on.zoom={@controls.zoom_by(value)}
        on.hand_in={requests.make(:hand_in)}
        on.tip_bowl={if @can_tip_bowl { questions.ask(:tip_bowl) }}
        on.open_wall={open_wall()}
        on.restart={if not firing.is_under_way { questions.ask(:fresh_tablet) }}
      />
    }
    if @has_gpu == false { <p class="notice">"This page needs WebGPU."</p> }
    <div on.pointerup={@controls.note_answer(event)}>
      if @is_wall_open and @figures is some(figures) {
        <Wall figures={figures} on.close={@is_wall_open = false}/>
      }
      <dialog.ConfirmDialog/>
    </div>
  </main>
}

// The words lie over the tablet, so they don't stay.
action explain_keys() {
  restart if running

  await sleep(8s)
}

// The style sheet only shows this while the keyboard's focus is on the canvas.
view Fingertip(at: Vec2, radius: F32) {
  <div class="for-keys">
    <div
      class="fingertip"
      style.left="{at.x}px"
      style.top="{at.y}px"
      style.width="{radius * 2}px"
    ></div>
    if explain_keys.running {
      <p>"Shift and the arrow keys aim your finger. Hold Space to press it down."</p>
    }
  </div>
}
