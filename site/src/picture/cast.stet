// Everything in the picture that changes, gathered from the forest once for each frame.
import gpu { Buffer }
import graphics { RenderPass }
import ../life/forest { Forest }
import ./balls { Ball }
import ./effects { Effects, Ring }
import ./figs { Glow }
import ./hollows { Hollow }
import ./hornbills { Hornbill }
import ./inmates { Hatchling, Sitter }
import ./light { Light }
import ./martens { Prowler }
import ./trails { Ribbon }
import ./vines { Vines }

pub type Cast {
  pub readonly time: F64,
  pub readonly vines: List<Vines>,
  glows: Buffer<Glow>,
  ribbons: Buffer<Ribbon>,
  hollows: Buffer<Hollow>,
  sitters: Buffer<Sitter>,
  hatchlings: Buffer<Hatchling>,
  balls: Buffer<Ball>,
  martens: Buffer<Prowler>,
  birds: Buffer<Hornbill>,
  rings: Buffer<Ring>,
}

pub fn Cast.new(forest: Forest) -> Cast {
  passing = Effects.of(forest)
  Cast {
    time: forest.time,
    vines: vines.by_terrace(forest),
    glows: Buffer.of(figs.glows(forest) + passing.glows),
    ribbons: Buffer.of(trails.ribbons(forest)),
    hollows: Buffer.of(hollows.all(forest)),
    sitters: Buffer.of(inmates.sitters(forest)),
    hatchlings: Buffer.of(inmates.hatchlings(forest)),
    balls: Buffer.of(figs.on_trees(forest) + inmates.figs_being_eaten(forest) + passing.balls),
    martens: Buffer.of(martens.all(forest)),
    birds: Buffer.of(hornbills.parents(forest) + passing.fledglings),
    rings: Buffer.of(passing.rings),
  }
}

pub fn Cast.draw(self, edit pass: RenderPass, light: Light) {
  pass.draw_quads(
    @glows,
    :add,
    glow => glow.quad(),
    (pixel, glow) => glow.color_at(pixel.position_2d()),
  )
  trails.draw(edit pass, @ribbons, light)
  @draw_nests(edit pass, light)
  @draw_open_air(edit pass, light)
  effects.draw_rings(edit pass, @rings, light)
}

fn Cast.draw_nests(self, edit pass: RenderPass, light: Light) {
  pass.draw_quads(
    @hollows,
    :add,
    hollow => hollow.halo_quad(),
    (pixel, hollow) => hollow.halo_at(pixel.position_2d(), light),
  )
  pass.draw_quads(
    @hollows,
    :premultiplied,
    hollow => hollow.quad(),
    (pixel, hollow) => hollow.color_at(pixel.position_2d(), light),
  )
  pass.draw_quads(
    @sitters,
    :premultiplied,
    sitter => sitter.quad(),
    (pixel, sitter) => sitter.color_at(pixel.position_2d(), light),
  )
  pass.draw_quads(
    @hatchlings,
    :premultiplied,
    chick => chick.quad(),
    (pixel, chick) => chick.color_at(pixel.position_2d(), light),
  )
}

fn Cast.draw_open_air(self, edit pass: RenderPass, light: Light) {
  pass.draw_quads(
    @balls,
    :alpha,
    ball => ball.quad(light),
    (pixel, ball) => ball.color_at(pixel.position_2d(), light),
  )
  pass.draw_quads(
    @martens,
    :premultiplied,
    marten => marten.quad(),
    (pixel, marten) => marten.color_at(pixel.position_2d(), light),
  )
  pass.draw_quads(
    @birds,
    :premultiplied,
    bird => bird.quad(),
    (pixel, bird) => bird.color_at(pixel.position_2d(), light),
  )
}
