// What marks an event for a few seconds. Effects have no state, since an event's age says where
// each part of its effect is.
import shading { Quad, Rgb, Rgba, Vec2, abs, random, rgb, saturate, sqrt, vec2 }
import ../life/forest { Forest }
import ../life/hillside { FigTree }
import ./figs { Fig, Glow }
import ./light { Light }

pub const ripen_color = rgb(1.4, 0.7, 0.12)
pub const strip_color = rgb(0.75, 0.45, 1.3)

// A thin circle of light, which stays a few pixels wide at any zoom.
pub data Ring { at: Vec2, radius: F32, color: Rgb }

pub fn Ring.quad(self, light: Light) -> Quad { Quad.square(@at, @radius + light.pixel * 3) }

pub fn Ring.color_at(self, at: Vec2, light: Light) -> Rgba {
  @color.with_alpha(saturate(1.2 - abs((at - @at).length() - @radius) / light.pixel / 1.6))
}

pub data Effects { rings: List<Ring> = [], glows: List<Glow> = [], figs: List<Fig> = [] }

pub fn Effects.of(forest: Forest) -> Effects {
  var effects = Effects {}
  trees = forest.hillside.fig_trees
  for happening in forest.happenings {
    age = max(F32(forest.time - happening.time), 0)
    match happening.event {
      :ripened(tree) =>
        effects.add_ripple(trees[tree].crown, 260 * trees[tree].scale, ripen_color, age)
      :stripped(tree, crop) => {
        effects.add_ripple(trees[tree].crown, 130 * trees[tree].scale, strip_color, age)
        effects.add_windfall(trees[tree], tree, crop, age)
      }
    }
  }

  effects
}

// A flash, and a ring that spreads from it.
fn Effects.add_ripple(edit self, at: Vec2, reach: F32, color: Rgb, age: F32) {
  progress = age / 1.6
  if progress >= 1 { return }
  @rings.push(Ring {
    at,
    radius: reach * (0.2 + sqrt(progress) * 0.8),
    color: color * (1 - progress).powi(2),
  })

  @glows.push(Glow { at, radius: reach * 0.6, color: color * ((1 - progress).powi(3) * 0.6) })
}

// The figs of a stripped tree drop one after another, and shrivel on the ground.
fn Effects.add_windfall(edit self, tree: FigTree, number: Size, crop: Int, age: F32) {
  radius = saturate(3.5 - age) * 2 * tree.scale
  if radius == 0 { return }
  for dot in 0..crop.ceil_div(figs.figs_to_a_dot) {
    start = figs.place_on(tree, number, dot)
    drop = max(age - random(dot) * 0.7, 0).powi(2) * 110 * tree.scale
    ground = tree.foot.y + random(dot + 99) * 7 * tree.scale
    @figs.push(Fig {
      at: vec2(start.x, min(start.y + drop, ground)),
      radius,
      color: figs.color_of(number, dot),
    })
  }
}
