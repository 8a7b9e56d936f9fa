// What a touch at some place in the forest is meant for.
import shading { Vec2 }
import ../life/hillside { FigTree, Hillside, hollow_size, nest_crown_size }

// A sweep looks for the nearest fig tree this often, which is many times across even the smallest.
const stride: F32 = 4

// A `crown` is that of a nest tree, to sow in.
pub type Target = nest(Size) | fig_tree(Size) | crown(nest: Size)

// A touch goes to the hollow or the fig tree's crown that it's on. Between them, it goes to a
// hollow that it only just missed, or else to the nearest fig tree. `pixel` is how much of the
// forest one of the window's pixels covers.
pub fn at(place: Vec2, trees: Hillside, pixel: F32) -> Target {
  number = fig_tree_at(place, trees)
  is_on_crown = is_on_fig_tree(place, trees.fig_trees[number])
  :nest(hollow_at(place, trees, pixel, is_on_crown) else return :fig_tree(number))
}

// The same, with the nest trees' crowns in place of the fig trees.
pub fn for_sowing(place: Vec2, trees: Hillside, pixel: F32) -> Target {
  nest = trees.nest_crowns_around(place)[0]
  host = trees.nest_trees[nest]
  is_on_crown = ((place - host.crown) / nest_crown_size).length() < host.scale
  :nest(hollow_at(place, trees, pixel, is_on_crown) else return :crown(nest))
}

fn hollow_at(place: Vec2, trees: Hillside, pixel: F32, is_on_crown: Bool) -> Size? {
  nest = trees.nests_around(place)[0]
  tree = trees.nest_trees[nest]
  from_hollow = place - tree.hollow
  if (from_hollow / hollow_size).length() < tree.scale { return nest }

  is_near_miss = from_hollow.length() < max(17 * tree.scale, 10 * pixel)
  if is_near_miss and not is_on_crown { nest } else { none }
}

fn is_on_fig_tree(place: Vec2, tree: FigTree) -> Bool {
  ((place - tree.crown) / tree.crown_size()).length() < tree.scale
}

// A strangler may stand so close to another fig tree that the edge of one crown is nearer to the
// middle of the other.
fn fig_tree_at(place: Vec2, trees: Hillside) -> Size {
  nearest = trees.fig_trees_around(place)
  nearest.first_where(number => is_on_fig_tree(place, trees.fig_trees[number])) else nearest[0]
}

// The fig tree at each stride of a straight sweep, from its start to its end.
pub fn fig_trees_along(from: Vec2, to: Vec2, trees: Hillside) -> List<Size> {
  strides = ((to - from).length() / stride).to_int_clamped(0, 9999) + 1
  List.filled_by(strides + 1, k => fig_tree_at(from.mix(to, F32(k) / F32(strides)), trees))
}
