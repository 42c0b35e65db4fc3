// Saves a picture of a fired tablet. It's drawn on a canvas of its own, so the window and the view
// make no difference.
import browser
import shading { vec2 }
import ./draw/atlas { Atlas }
import ./draw/exhibit { Exhibit }
import ./draw/scene
import ./rules/fired { Fired }
import ./viewpoint { Viewpoint }

const width = 2560
const height = 1456

data BrowserMadeNoPicture {}

pub action save(tablet: Frozen<Fired>, figures: Atlas) {
  skip if running

  canvas = document.create_element("canvas")
  canvas.width = width
  canvas.height = height
  whole = Viewpoint { window: vec2(width, height), panel_height: 0 }
  scene.draw_fired(canvas, Exhibit(tablet.value), whole.camera(), figures)
  png = await canvas.blob("image/png") else fail BrowserMadeNoPicture {}
  Files.download(File([png], "tablet-of-{tablet.value.count()}-head.png", type: "image/png"))
}

pub view SaveButton(tablet: Frozen<Fired>, figures: Atlas) {
  <button class="worded" aria-busy={save.running} on.click={save(tablet, figures)}>
    "Save picture"
  </button>
}
