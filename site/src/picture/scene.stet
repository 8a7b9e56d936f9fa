// Draws the forest, from far to near.
import browser
import gpu
import graphics { Frame, RenderPass }
import shading { Camera2d, Rgb, black, exp, transparent, vec2 }
import ../life/hillside { Hillside, Terrace }
import ./ground
import ./light { Light }

data Layer { ground: gpu.Buffer<Terrace> }

// The parts of the picture that never change, which stay on the GPU.
pub type Scene { layers: List<Layer> }

pub fn Scene.new(hillside: Hillside) -> Scene {
  Scene { layers: hillside.terraces.map(terrace => Layer { ground: gpu.Buffer.of([terrace]) }) }
}

pub fn Scene.draw(self, canvas: HTMLCanvasElement, camera: Camera2d, time: F32) {
  var frame = Frame.new(canvas)
  light = Light { time, pixel: camera.size.y / F32(frame.height) }
  picture = frame.render_to_texture(frame.width, frame.height, transparent, (edit pass) => {
    pass.camera = camera
    pass.fill(pixel => light.sky(pixel.position_2d()))
    for layer in @layers { layer.draw(edit pass, light) }
  })

  frame.render_to_screen(black, (edit pass) => pass.fill(pixel => {
    vignette = 1.1 - (pixel.uv - vec2(0.5, 0.42)).length_squared() * 0.7
    develop(pixel.sample(picture, pixel.uv).rgb() * vignette)
  }))
}

// Lets bright colors fade gently to white, as film does, so that lights can pile up.
fn develop(color: Rgb) -> Rgb { color.map(amount => 1 - exp(amount * -1.35)) }

fn Layer.draw(self, edit pass: RenderPass, light: Light) {
  pass.draw_quads(
    @ground,
    :alpha,
    terrace => ground.quad(terrace),
    (pixel, terrace) => ground.color(terrace, pixel.position_2d(), light),
  )
}
