// Everything in the picture that changes, gathered from the forest once for each frame.
import gpu { Buffer }
import graphics { RenderPass }
import ../life/forest { Forest }
import ./figs { Fig, Glow }
import ./light { Light }

pub type Cast { glows: Buffer<Glow>, figs: Buffer<Fig> }

pub fn Cast.new(forest: Forest) -> Cast {
  Cast { glows: Buffer.of(figs.glows(forest)), figs: Buffer.of(figs.on_trees(forest)) }
}

pub fn Cast.draw(self, edit pass: RenderPass, light: Light) {
  pass.draw_quads(
    @glows,
    :add,
    glow => glow.quad(),
    (pixel, glow) => glow.color_at(pixel.position_2d()),
  )
  pass.draw_quads(
    @figs,
    :alpha,
    fig => fig.quad(light),
    (pixel, fig) => fig.color_at(pixel.position_2d(), light),
  )
}
