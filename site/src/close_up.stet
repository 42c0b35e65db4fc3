// One tablet from the wall, to zoom and move as a live one, above its label.
import browser
import graphics
import icons { Icon }
import locale
import page
import shading { vec2 }
import widgets/dialog
import ./clay_canvas { ClayCanvas }
import ./controls { Controls }
import ./draw/atlas { Atlas }
import ./draw/exhibit { Exhibit }
import ./draw/scene
import ./panel { Tool }
import ./picture { SaveButton }
import ./rules/animal { Species }
import ./rules/clay
import ./rules/fired { Fired }
import ./rules/tablet { assignment }
import ./viewpoint { Viewpoint }

const label_order: [Species; _] = [:sheep, :goats, :oxen, :geese, :fish]

pub view CloseUp(tablet: Frozen<Fired>, figures: Atlas, on.take_down, on.close) {
  var controls = Controls()

  // Nothing in it moves, so it's only drawn again when the view or the canvas has changed.
  fn show(canvas: HTMLCanvasElement) {
    @controls.only_look()
    shown = Exhibit(tablet.value)
    var drawn: (Viewpoint, Int, Int)? = none
    loop {
      _ = await Window.next_frame()
      graphics.resize_to_display(canvas)
      room = vec2(F32(canvas.client_width), F32(canvas.client_height))
      @controls.resize(room, F32(page.rect(".label")?.height else 0))
      wanted = (@controls.seen, canvas.width, canvas.height)
      if drawn != wanted {
        scene.draw_fired(canvas, shown, @controls.seen.camera(), figures)
      }

      drawn = wanted
    }
  }

  <dialog.Dialog
    class="close-up"
    aria-label="A fired tablet"
    on.keydown={@controls.press_key(event)}
    on.close={on.close()}
  >
    <ClayCanvas
      controls={edit @controls}
      aria-label="A terracotta tablet with a gold star, covered in the imprints of tiny animals."
      on.mount={await show(element)}
    />
    <footer class="label">
      <Facts tablet={tablet.value}/>
      <div class="buttons">
        <Tool label="Zoom out" icon={icons.zoom_out} on.use={@controls.zoom_by(0.5)}/>
        <Tool label="Zoom in" icon={icons.zoom_in} on.use={@controls.zoom_by(2)}/>
        <SaveButton tablet={tablet} figures={figures}/>
        <button class="worded" on.click={on.take_down()}>"Take down"</button>
        <button class="worded" on.click={on.close()}><Icon name={icons.arrow_left}/>"Back"</button>
      </div>
    </footer>
  </dialog.Dialog>
}

view Facts(tablet: Fired) {
  short = assignment - tablet.count()

  <div>
    <p>
      <b>{tablet.count().with_commas()}</b> " head, "
      <b>{short.with_commas()}</b> " short of {assignment.with_commas()}"
    </p>
    <ul>
      for species in label_order {
        <li><b>{tablet.count_of(species).with_commas()}</b> " {species.name}"</li>
      }
    </ul>
    <p>
      <b>"{clay.percent_left(tablet.bowl)}%"</b> " water left. "
      "Fired {locale.date_time(tablet.fired_at)}."
    </p>
  </div>
}
