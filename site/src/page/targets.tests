import shading { direction, vec2 }
import ../life/dice { Dice }
import ../picture/figs

fn first_hillside() -> Hillside {
  var dice = Dice.new(1)
  Hillside.new(edit dice)
}

// From the closest zoom to the whole forest on a small phone.
const pixels: List<F32> = [0.1, 1, 2, 3, 6]

test "at any size, a touch on a fig goes to its tree, unless a hollow is drawn there" {
  (trees, pixel) = (first_hillside(), pixels[each(0..5)])
  for number, tree in trees.fig_trees {
    for dot in 0..60 {
      place = figs.place_on(tree, number, dot)
      is_in_hollow =
        trees.nest_trees.any(nest => ((place - nest.hollow) / hollow_size).length() < nest.scale)
      expect is_in_hollow or at(place, trees, pixel) == :fig_tree(number)
    }
  }
}

test "at any size, a touch anywhere in a hollow goes to that nest" {
  (trees, pixel) = (first_hillside(), pixels[each(0..5)])
  for number, tree in trees.nest_trees {
    for turn in 0..8 {
      edge = tree.hollow + direction(F32(turn) * 0.8) * hollow_size * (0.99 * tree.scale)
      expect at(edge, trees, pixel) == :nest(number)
    }
  }
}

test "a finger can miss a tiny hollow by a few pixels" {
  trees = first_hillside()
  above = trees.nest_trees[0].hollow - vec2(0, 25)
  expect at(above, trees, 3) == :nest(0)
  expect at(above, trees, 1) is :fig_tree(_)
}
