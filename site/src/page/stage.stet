// The canvas that fills the window, and the tasks that draw on it.
import browser
import gpu
import graphics
import shading { vec2 }
import extra/gestures
import ../picture/cast { Cast }
import ../picture/scene { Scene }
import ./session

// A hidden tab gets no frames, so the gap between two is limited.
const longest_frame = 0.25

var screen: HTMLCanvasElement? = none
var has_gpu: Bool? = none

// A browser may take its GPU away, as after a long sleep, and then have none for a while.
task find_gpu {
  loop {
    @has_gpu = await gpu.start()
    if @has_gpu == true {
      await gpu.lost()
      @has_gpu = none
    }

    await sleep(2s)
  }
}

task play {
  run while @has_gpu == true and @screen is some(canvas)

  scene = Scene.new(session.forest.hillside)
  var last_frame = await Window.next_frame()
  loop {
    now = await Window.next_frame()
    (width, height) = Window.size()
    session.advance(min((now - last_frame) / 1000.0, longest_frame), vec2(F32(width), F32(height)))
    last_frame = now

    graphics.resize_to_display(canvas)
    scene.draw(
      canvas,
      session.lookout.camera(),
      Cast.new(session.forest, session.marks()),
      F32(session.forest.time),
    )
  }
}

pub view Stage() {
  <canvas
    id="forest"
    class="tool-{session.tool.name}"
    role="img"
    aria-label="A forest at dusk, where hornbills carry figs to families that are sealed in trees."
    on.mount={@screen = element}
    on.pointerdown={session.press(event)}
    on.pointermove={session.move(event)}
    on.pointerup={session.lift(event)}
    on.pointercancel={session.cancel(event)}
    on.pointerleave={session.leave()}
    on.contextmenu.prevent={}
    on.wheel.prevent={session.follow(gestures.wheel(event, always_zooms: true))}
  ></canvas>
  if @has_gpu == false {
    <p role="alert" class="panel">"This page needs a browser that has WebGPU."</p>
  }
}
