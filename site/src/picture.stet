// Saves a picture of a fired tablet. It's drawn on a canvas of its own, so the window and the view
// make no difference.
import browser
import shading { vec2 }
import ./draw/atlas { Atlas }
import ./draw/exhibit { Exhibit }
import ./draw/scene
import ./rules/fired { Fired }
import ./viewpoint { Viewpoint }

const width = 2560
const height = 1456

pub action save(tablet: Frozen<Fired>, figures: Atlas) {
  skip if running

  canvas = document.create_element("canvas")
  canvas.width = width
  canvas.height = height
  whole = Viewpoint { window: vec2(width, height), panel_height: 0 }
  photo = scene.photograph(canvas, Exhibit(tablet.value), whole.camera(), figures)
  png = await as_png(await photo.read())
  Files.download(File([png], "tablet-of-{tablet.value.count()}-head.png", type: "image/png"))
}

fn as_png(pixels: [u32]) -> Blob {
  var channels = List<u8>()
  for pixel in pixels { channels.put_le32(pixel) }
  sheet = OffscreenCanvas(width, height)
  pen = sheet.get_context("2d") else panic("a new canvas has a pen")
  pen.put_image_data(ImageData(Uint8ClampedArray(channels), width, sh: height), 0, 0)
  await sheet.convert_to_blob(type: "image/png")
}

pub view SaveButton(tablet: Frozen<Fired>, figures: Atlas) {
  <button class="worded" aria-busy={save.running} on.click={save(tablet, figures)}>
    "Save picture"
  </button>
}
