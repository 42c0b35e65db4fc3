// A canvas whose pointers and wheel go to the controls. The lesson and the wall each have one.
import browser
import ./controls { Controls }

pub view ClayCanvas(edit controls: Controls, ...canvas) {
  <canvas
    role="img"
    tabindex="0"
    class.for-looking={not @controls.can_paint()}
    on.pointerdown={@controls.press(event)}
    on.pointermove={@controls.move(event)}
    on.pointerup={@controls.lift(event)}
    on.pointercancel={@controls.cancel(event)}
    on.wheel={
      event.prevent_default()
      @controls.turn_wheel(event)
    }
    on.contextmenu={event.prevent_default()}
    ...
  ></canvas>
}
