// The canvas that fills the window, and the tasks that draw on it.
import browser
import gpu
import graphics
import ../picture/cast { Cast }
import ../picture/marks
import ../picture/scene { Scene }
import ./clock
import ./following
import ./lookout { close_up_of }
import ./pointer
import ./simulation
import ./tools
import ./viewport

// A hidden tab gets no frames, so the gap between two is limited.
const longest_frame = 0.25

var screen: HTMLCanvasElement? = none
var close_up: HTMLCanvasElement? = none
var has_gpu: Bool? = none

// A browser may take its GPU away, as after a long sleep, and then have none for a while.
task find_gpu {
  loop {
    @has_gpu = await gpu.start()
    if @has_gpu == true {
      await gpu.lost()
      @has_gpu = none
    }

    await sleep(2s)
  }
}

task play {
  run while @has_gpu == true and @screen is some(canvas)

  scene = Scene.new(simulation.forest.hillside)
  var last_frame = await Window.next_frame()
  loop {
    now = await Window.next_frame()
    clock.advance(min((now - last_frame) / 1000.0, longest_frame))
    last_frame = now
    draw(scene, canvas)
  }
}

fn draw(scene: Scene, canvas: HTMLCanvasElement) {
  cast = Cast.new(simulation.forest)
  var rings = if following.nest is some(nest) {
    marks.around_family(simulation.forest, nest)
  } else {
    []
  }

  if tools.chosen == :sow { rings.append(marks.places_to_sow(simulation.forest)) }
  rings.append(pointer.rings())

  viewport.fit_window()
  graphics.resize_to_display(canvas)
  scene.draw(canvas, viewport.lookout.camera(), cast, rings)
  if following.nest is some(nest) and @close_up is some(small) and small.is_connected {
    graphics.resize_to_display(small)
    aspect = F32(small.width) / F32(max(small.height, 1))
    scene.draw(small, close_up_of(simulation.forest.hillside.nest_trees[nest], aspect), cast, [])
  }
}

pub view Stage() {
  <canvas
    id="forest"
    class="tool-{tools.chosen.name}"
    role="img"
    aria-label="A forest at dusk, where hornbills carry figs to families that are sealed in trees."
    on.mount={@screen = element}
    on.pointerdown={pointer.press(event)}
    on.pointermove={pointer.move(event)}
    on.pointerup={pointer.lift(event)}
    on.pointercancel={pointer.cancel(event)}
    on.pointerleave={pointer.leave()}
    // A browser gives a tap to any button that it only just missed, unless it hit something that
    // listens to the mouse.
    on.mousedown={}
    on.contextmenu.prevent={}
    on.wheel.prevent={pointer.turn_wheel(event)}
  ></canvas>
  if @has_gpu == false {
    <p role="alert" class="panel">"This page needs a browser that has WebGPU."</p>
  }
}

pub view CloseUp() {
  <canvas
    id="close-up"
    role="img"
    aria-label="The nest, close up"
    on.mount={@close_up = element}
  ></canvas>
}
