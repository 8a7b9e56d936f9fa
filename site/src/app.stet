// The page: it finds the GPU, and draws the forest on each frame.
import browser
import gpu
import graphics
import shading { Camera2d, vec2 }
import ./life/forest { Forest }
import ./life/hillside
import ./picture/cast { Cast }
import ./picture/scene { Scene }

// A hidden tab gets no frames, so the gap between two is limited.
const longest_frame = 0.25

var forest = Forest.new(1)
var screen: HTMLCanvasElement? = none
var has_gpu: Bool? = none

// A browser may take its GPU away, as after a long sleep, and then have none for a while.
task find_gpu {
  loop {
    @has_gpu = await gpu.start()
    if @has_gpu == true {
      await gpu.lost()
      @has_gpu = none
    }

    await sleep(2s)
  }
}

task play {
  run while @has_gpu == true and @screen is some(canvas)

  scene = Scene.new(@forest.hillside)
  camera = Camera2d { top_left: vec2(0, 0), size: vec2(hillside.width, hillside.height) }
  var last_frame = await Window.next_frame()
  loop {
    now = await Window.next_frame()
    @forest.advance(min((now - last_frame) / 1000.0, longest_frame))
    last_frame = now
    graphics.resize_to_display(canvas)
    scene.draw(canvas, camera, Cast.new(@forest), F32(@forest.time))
  }
}

view Page() {
  <main>
    <canvas
      id="forest"
      role="img"
      aria-label="A forest at dusk, where hornbills carry figs to families that are sealed in trees."
      on.mount={@screen = element}
    ></canvas>
    if @has_gpu == false {
      <p role="alert">"This page needs a browser that has WebGPU."</p>
    }
  </main>
}
