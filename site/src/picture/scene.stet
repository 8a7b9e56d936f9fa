// Draws the forest, from far to near.
import browser
import gpu
import graphics { Frame, RenderPass }
import shading { Camera2d, Rgb, Vec2, black, exp, transparent, vec2 }
import ../life/hillside { Hillside, Terrace }
import ./cast { Cast }
import ./effects { Ring }
import ./ground
import ./grove { Grove }
import ./light { Light }
import ./plants { Leaf, Limb }
import ./sky
import ./vines { Vines }

data Layer {
  terrace: Terrace,
  thicket: gpu.Buffer<Leaf>,
  limbs: gpu.Buffer<Limb>,
  leaves: gpu.Buffer<Leaf>,
}

// The parts of the picture that never change, which stay on the GPU.
pub type Scene { layers: List<Layer> }

pub fn Scene.new(hillside: Hillside) -> Scene {
  layers = List.filled_by(hillside.terraces.size, number => {
    grove = Grove.new(hillside, number)
    Layer {
      terrace: hillside.terraces[number],
      thicket: gpu.Buffer.of(grove.thicket),
      limbs: gpu.Buffer.of(grove.limbs),
      leaves: gpu.Buffer.of(grove.leaves),
    }
  })

  Scene { layers }
}

pub fn Scene.draw(self, canvas: HTMLCanvasElement, camera: Camera2d, cast: Cast, marks: [Ring]) {
  var frame = Frame.new(canvas)
  light = Light.new(cast.time, camera.size.y / F32(frame.height))
  picture = frame.render_to_texture(frame.width, frame.height, transparent, (edit pass) => {
    pass.camera = camera
    pass.fill(pixel => sky.color(pixel.position_2d(), light))
    for number, layer in @layers { layer.draw(edit pass, cast.vines[number], light) }
    cast.draw(edit pass, light)
    effects.draw_rings(edit pass, gpu.Buffer.of(marks), light)
  })

  frame.render_to_screen(black, (edit pass) => pass.fill(pixel => {
    vignette = 1.1 - (pixel.uv - vec2(0.5, 0.42)).length_squared() * 0.7
    develop(pixel.sample(picture, pixel.uv).rgb() * vignette)
  }))
}

// Deepens the shadows, and lets bright colors fade gently to white, as film does, so that lights
// can pile up.
fn develop(color: Rgb) -> Rgb {
  color.map(amount => (1 - exp(max(amount, 0) * -1.6)).pow(1.2))
}

fn Layer.draw(self, edit pass: RenderPass, stranglers: Vines, light: Light) {
  depth = @terrace.depth
  pass.draw_quads(
    gpu.Buffer.of([@terrace]),
    :alpha,
    terrace => ground.quad(terrace),
    (pixel, terrace) => ground.color(terrace, pixel.position_2d(), light),
  )
  draw_leaves(edit pass, @thicket, depth * 0.85 + 0.25, light)
  draw_limbs(edit pass, @limbs, depth, light)
  if not stranglers.roots.is_empty() {
    draw_limbs(edit pass, gpu.Buffer.of(stranglers.roots), depth, light)
  }

  draw_leaves(edit pass, @leaves, depth, light)
  if not stranglers.leaves.is_empty() {
    // These get less of the haze, so that a far one can still be told from a wild fig tree.
    draw_leaves(edit pass, gpu.Buffer.of(stranglers.leaves), depth * 0.5, light)
  }
}

fn draw_limbs(edit pass: RenderPass, limbs: gpu.Buffer<Limb>, depth: F32, light: Light) {
  pass.draw_quads(
    limbs,
    :alpha,
    limb => limb.quad(light),
    (pixel, limb) => limb.color_at(pixel.position_2d(), depth, light),
  )
}

// The corners of a quad's two triangles.
const corners: [Vec2; 6] = [vec2(0, 0), vec2(1, 0), vec2(0, 1), vec2(0, 1), vec2(1, 0), vec2(1, 1)]

// There are tens of thousands of leaves, and a GPU that's drawn in software is much quicker with
// one long list of triangles than with a quad for each.
fn draw_leaves(edit pass: RenderPass, leaves: gpu.Buffer<Leaf>, depth: F32, light: Light) {
  camera = pass.camera
  pass.draw(
    :triangles,
    leaves.size * 6,
    1,
    :alpha,
    (number, _) => {
      leaf = try leaves.items().get(number / 6)
      (quad, uv) = (leaf.quad(light), corners[number % 6])
      at = quad.center + quad.across * (uv.x * 2 - 1) + quad.down * (uv.y * 2 - 1)
      (camera.project(at), (uv, leaf))
    },
    (_, (uv, leaf), _) => leaf.color_at(uv, depth, light),
  )
}
