// The page: it runs a lesson at a steady rate, and draws it on each frame.
import browser
import gpu
import graphics
import shading { Camera2d, vec2 }
import ./draw/atlas { Atlas }
import ./draw/scene
import ./lesson { Lesson }
import ./rules/clay { ticks_per_second }
import ./slab

// A hidden tab gets no frames, so the lesson waits for it and doesn't rush to catch up.
const most_ticks_per_frame = 4.0

var screen: HTMLCanvasElement? = none
var has_gpu: Bool? = none

// A browser may take its GPU away, as after a long sleep, and then have none for a while.
task find_gpu {
  loop {
    @has_gpu = await gpu.start()
    if @has_gpu == true {
      await gpu.lost()
      @has_gpu = none
    }

    await sleep(2s)
  }
}

task play {
  run while @has_gpu == true and @screen is some(canvas)

  figures = Atlas()
  var current = Lesson(1)
  var last_frame = await Window.next_frame(), ticks_due = 0.0
  loop {
    now = await Window.next_frame()
    ticks_due += min((now - last_frame) / 1000 * ticks_per_second, most_ticks_per_frame)
    last_frame = now
    while ticks_due >= 1 {
      current.tick()
      ticks_due -= 1
    }

    graphics.resize_to_display(canvas)
    size = vec2(F32(canvas.width) / F32(max(canvas.height, 1)), 1) * 168
    scene.draw(
      canvas,
      current,
      Camera2d { top_left: (slab.size - size) / 2, size },
      figures,
      F32(ticks_due),
    )
  }
}

view Page() {
  <main>
    <canvas
      role="img"
      aria-label="A clay tablet, drying in the sun."
      on.mount={@screen = element}
    ></canvas>
    if @has_gpu == false { <p>"This page needs WebGPU."</p> }
  </main>
}
