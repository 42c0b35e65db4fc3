// The teacher's wall, as it's seen.
import browser
import icons { Icon }
import locale
import shading { Camera2d, Vec2 }
import storage
import widgets/dialog
import ./close_up { CloseUp }
import ./draw/atlas { Atlas }
import ./draw/exhibit { Exhibit }
import ./draw/scene
import ./questions
import ./rules/fired { Fired }
import ./slab
import ./wall

// What has come of reading one stored tablet.
type Reading = unread | broken | whole(Frozen<Fired>)

// The key of the tablet that's open. It's kept while the wall is away for a lost GPU.
var opened: Text? = none

pub view Wall(figures: Atlas, on.close) {
  var keys: List<Text>? = none
  var readings = Map<Text, Reading>()
  var trouble = ""
  live other_tabs = storage.watch(wall.prefix, on.outside_change: look())

  // It reads one tablet on each frame, so that a full wall doesn't freeze the page.
  action look() {
    restart if running

    stored = await wall.keys() else {
      @trouble = "This browser won't let the page see the wall."
      return
    }

    @keys = copy stored
    @readings.retain((key, _) => stored.has(key))
    for key in stored {
      if @readings.has(key) { continue }
      _ = await Window.next_frame()
      loaded = await wall.load(key)
      @readings[key] = if take loaded is some(tablet) { :whole(Frozen.of(tablet)) } else { :broken }
    }
  }

  fn close() {
    @opened = none
    questions.close()
    on.close()
  }

  task ask_to_take_down {
    run while questions.open is some(:take_down(key))

    is_sure = await dialog.confirm(
      "Take this tablet down?",
      detail: "It will be gone for good.",
      accept: "Take it down",
      decline: "Leave it",
      is_destructive: true,
    )
    questions.close()
    if is_sure { take_down(key) }
  }

  action take_down(key: Text) {
    queue if running

    @opened = none
    @trouble = if await wall.take_down(key) { "" } else { "It couldn't be taken down." }
    look()
  }

  <dialog.Dialog class="wall" aria-label="The wall" on.mount={look()} on.close={close()}>
    <header>
      <h2>"The teacher's wall"</h2>
      <button class="worded" on.click={close()}><Icon name={icons.x}/>"Close"</button>
    </header>
    if not @trouble.is_empty() { <p class="slip" role="alert">{@trouble}</p> }
    if @keys is some(keys) {
      if keys.is_empty() {
        <p class="slip">
          "Nothing hangs here yet. Let the boy write, and once the teacher has painted his star, "
          "choose “Fire it”."
        </p>
      }
      <ol tabindex="-1">
        for key in keys {
          <Shelf
            reading={@readings.get(key) else :unread}
            figures={figures}
            on.open={@opened = key}
            on.take_down={
              // One that's still being read would otherwise open over the question.
              @opened = none
              questions.ask(:take_down(key))
            }
          />
        }
      </ol>
    }
  </dialog.Dialog>
  if @opened is some(key) and @readings.get(key) is some(:whole(tablet)) {
    <CloseUp
      key={key}
      tablet={tablet}
      figures={figures}
      on.take_down={questions.ask(:take_down(key))}
      on.close={@opened = none}
    />
  }
}

view Shelf(reading: Reading, figures: Atlas, on.open, on.take_down) {
  <li aria-busy={reading is :unread}>
    match reading {
      :unread => <div class="niche"></div>
      :broken => {
        <div class="niche"><Icon name={icons.image_off}/></div>
        <p class="slip"><b>"Broken"</b></p>
      }
      :whole(tablet) => {
        head = "{tablet.value.count().with_commas()} head"
        date = locale.date_time(tablet.fired_at)
        <div class="niche">
          <button class="plain" aria-label="Open the tablet of {date}, {head}" on.click={on.open()}>
            <canvas
              width="512"
              height="288"
              on.mount={draw_small(element, tablet.value, figures)}
            ></canvas>
          </button>
        </div>
        <p class="slip">
          <b>{head}</b> " "
          <time>{date}</time>
        </p>
      }
    }
    if reading is not :unread {
      <button class="worded" on.click={on.take_down()}>"Take down"</button>
    }
  </li>
}

fn draw_small(canvas: HTMLCanvasElement, tablet: Fired, figures: Atlas) {
  camera = Camera2d { top_left: Vec2.zero(), size: slab.size }
  scene.draw_fired(canvas, Exhibit(tablet), camera, figures)
}
