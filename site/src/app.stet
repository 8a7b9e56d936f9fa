// The page: it finds the GPU, and draws the forest on each frame.
import browser
import gpu
import graphics
import shading { Camera2d, vec2 }
import ./life/dice { Dice }
import ./life/hillside { Hillside }
import ./picture/scene { Scene }

var screen: HTMLCanvasElement? = none
var has_gpu: Bool? = none

// A browser may take its GPU away, as after a long sleep, and then have none for a while.
task find_gpu {
  loop {
    @has_gpu = await gpu.start()
    if @has_gpu == true {
      await gpu.lost()
      @has_gpu = none
    }

    await sleep(2s)
  }
}

task play {
  run while @has_gpu == true and @screen is some(canvas)

  var dice = Dice.new(1)
  scene = Scene.new(Hillside.new(edit dice))
  camera = Camera2d { top_left: vec2(0, 0), size: vec2(hillside.width, hillside.height) }
  loop {
    now = await Window.next_frame()
    graphics.resize_to_display(canvas)
    scene.draw(canvas, camera, F32(now / 1000.0))
  }
}

view Page() {
  <main>
    <canvas
      id="forest"
      role="img"
      aria-label="A forest at dusk, where hornbills carry figs to families that are sealed in trees."
      on.mount={@screen = element}
    ></canvas>
    if @has_gpu == false {
      <p role="alert">"This page needs a browser that has WebGPU."</p>
    }
  </main>
}
