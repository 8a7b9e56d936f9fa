// What a touch at some place in the forest is meant for.
import shading { Vec2 }
import ../life/hillside { Hillside }

pub type Target = nest(Size) | fig_tree(Size)

// A click on a hollow follows that family. Anywhere else, the tool goes to the nearest fig tree.
// `pixel` is how much of the forest one of the window's pixels covers.
pub fn at(place: Vec2, trees: Hillside, pixel: F32) -> Target {
  nest = trees.nests_around(place)[0]
  tree = trees.nest_trees[nest]
  reach = max(17 * tree.scale, 10 * pixel)
  if (tree.hollow - place).length() < reach { return :nest(nest) }
  :fig_tree(trees.fig_trees_around(place)[0])
}
