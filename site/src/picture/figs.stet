// Figs, and the glow of a tree that's heavy with them.
import math { tau }
import shading { Quad, Rgb, Rgba, Vec2, direction, random, rgb, saturate, sqrt, vec2 }
import ../life/forest { Forest }
import ../life/hillside { FigTree }
import ../rules/ledger { full_crop }
import ./balls { Ball }
import ./openings { Openings }

// Each fig that's drawn on a tree stands for this many.
pub const figs_to_a_dot = 5

pub const fig_color = rgb(1.7, 0.3, 0.035)
pub const dark_fig_color = rgb(1.2, 0.07, 0.09)

// Where one of a tree's figs hangs. They grow in bunches of three.
pub fn place_on(tree: FigTree, tree_number: Int, dot: Int) -> Vec2 {
  bunch = dot / 3
  around = direction(F32(bunch) * 2.4 + F32(tree_number)) * sqrt(random(tree_number * 100 + bunch))
  in_crown = vec2(around.x * 0.86, around.y * 0.62 - 0.08) * tree.crown_size()
  tree.crown + (in_crown + direction(F32(dot) * tau / 3 + F32(bunch)) * 2.1) * tree.scale
}

pub fn color_of(tree_number: Int, dot: Int) -> Rgb {
  fig_color.mix(dark_fig_color, random(tree_number * 100 + dot).powi(2))
}

pub fn on_trees(forest: Forest) -> List<Ball> {
  var figs = List<Ball>()
  for number, tree in forest.hillside.fig_trees {
    openings = Openings.around(tree, forest.hillside)
    for dot in 0..forest.ledger.crops[number].ceil_div(figs_to_a_dot) {
      (at, radius) = (place_on(tree, number, dot), 2 * tree.scale)
      if openings.room_at(at) > radius {
        figs.push(Ball { at, radius, color: color_of(number, dot) })
      }
    }
  }

  figs
}

pub data Glow { at: Vec2, radius: F32, color: Rgb }

pub fn Glow.quad(self) -> Quad { Quad.square(@at, @radius) }

pub fn Glow.color_at(self, at: Vec2) -> Rgba {
  @color.with_alpha(saturate(1 - (at - @at).length() / @radius).powi(3))
}

pub fn glows(forest: Forest) -> List<Glow> {
  List.filled_by(forest.hillside.fig_trees.size, number => {
    tree = forest.hillside.fig_trees[number]
    fullness = F32(forest.ledger.crops[number]) / F32(full_crop)
    Glow { at: tree.crown, radius: 95 * tree.scale, color: rgb(0.34, 0.1, 0.012) * sqrt(fullness) }
  })
}
