// Everything in the picture that changes, gathered from the forest once for each frame.
import gpu { Buffer }
import graphics { RenderPass }
import ../life/forest { Forest }
import ./figs { Fig, Glow }
import ./hollows { Hollow }
import ./light { Light }

pub type Cast { glows: Buffer<Glow>, hollows: Buffer<Hollow>, figs: Buffer<Fig> }

pub fn Cast.new(forest: Forest) -> Cast {
  Cast {
    glows: Buffer.of(figs.glows(forest)),
    hollows: Buffer.of(hollows.all(forest)),
    figs: Buffer.of(figs.on_trees(forest)),
  }
}

pub fn Cast.draw(self, edit pass: RenderPass, light: Light) {
  pass.draw_quads(
    @glows,
    :add,
    glow => glow.quad(),
    (pixel, glow) => glow.color_at(pixel.position_2d()),
  )
  pass.draw_quads(
    @hollows,
    :add,
    hollow => hollow.halo_quad(),
    (pixel, hollow) => hollow.halo_at(pixel.position_2d(), light),
  )
  pass.draw_quads(
    @hollows,
    :premultiplied,
    hollow => hollow.quad(),
    (pixel, hollow) => hollow.color_at(pixel.position_2d(), light),
  )
  pass.draw_quads(
    @figs,
    :alpha,
    fig => fig.quad(light),
    (pixel, fig) => fig.color_at(pixel.position_2d(), light),
  )
}
