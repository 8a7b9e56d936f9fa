// What a touch at some place in the forest is meant for.
import shading { Vec2 }
import ../life/hillside { Hillside, fig_crown_size, hollow_size }

// A sweep looks for the nearest fig tree this often, which is many times across even the smallest.
const stride: F32 = 4

pub type Target = nest(Size) | fig_tree(Size)

// A touch goes to the hollow or the fig tree's crown that it's on. Between them, it goes to a
// hollow that it only just missed, or else to the nearest fig tree. `pixel` is how much of the
// forest one of the window's pixels covers.
pub fn at(place: Vec2, trees: Hillside, pixel: F32) -> Target {
  (nest, number) = (trees.nests_around(place)[0], trees.fig_trees_around(place)[0])
  (nest_tree, fig_tree) = (trees.nest_trees[nest], trees.fig_trees[number])
  from_hollow = place - nest_tree.hollow
  if (from_hollow / hollow_size).length() < nest_tree.scale { return :nest(nest) }

  is_on_crown = ((place - fig_tree.crown) / fig_crown_size).length() < fig_tree.scale
  is_near_miss = from_hollow.length() < max(17 * nest_tree.scale, 10 * pixel)
  if is_near_miss and not is_on_crown { :nest(nest) } else { :fig_tree(number) }
}

// The nearest fig tree at each stride of a straight sweep, from its start to its end.
pub fn fig_trees_along(from: Vec2, to: Vec2, trees: Hillside) -> List<Size> {
  strides = ((to - from).length() / stride).to_int_clamped(0, 9999) + 1
  List.filled_by(strides + 1, k => trees.fig_trees_around(from.mix(to, F32(k) / F32(strides)))[0])
}
