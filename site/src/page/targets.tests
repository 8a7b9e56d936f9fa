import shading { direction, vec2 }
import ../life/hillside { hillside_of }
import ../picture/figs

// From the closest zoom to the whole forest on a small phone.
const pixels: List<F32> = [0.1, 1, 2, 3, 6]

test "at any size, a touch on a fig goes to its tree, unless a hollow is drawn there" {
  (trees, pixel) = (hillside_of(1), pixels[each(0..5)])
  for number, tree in trees.fig_trees {
    for dot in 0..60 {
      place = figs.place_on(tree, number, dot)
      is_in_hollow =
        trees.nest_trees.any(nest => ((place - nest.hollow) / hollow_size).length() < nest.scale)
      expect is_in_hollow or at(place, trees, pixel) == :fig_tree(number)
    }
  }
}

test "at any size, a touch anywhere in a hollow goes to that nest" {
  (trees, pixel) = (hillside_of(1), pixels[each(0..5)])
  for number, tree in trees.nest_trees {
    for turn in 0..8 {
      edge = tree.hollow + direction(F32(turn) * 0.8) * hollow_size * (0.99 * tree.scale)
      expect at(edge, trees, pixel) == :nest(number)
    }
  }
}

test "a finger can miss a tiny hollow by a few pixels" {
  trees = hillside_of(1)
  above = trees.nest_trees[0].hollow - vec2(0, 25)
  expect at(above, trees, 3) == :nest(0)
  expect at(above, trees, 1) is :fig_tree(_)
}

// Places all over the forest, a few units apart.
fn everywhere() -> List<Vec2> {
  List.filled_by(200 * 125, k => vec2(F32(k % 200), F32(k / 200)) * 10)
}

test "with no stranglers, a touch that's for a fig tree goes to the nearest" {
  trees = hillside_of(1)
  for place in everywhere() {
    expect fig_tree_at(place, trees) == trees.fig_trees_around(place)[0]
  }
}

test "a touch on a strangler goes to it, and one on the hollow below still goes to the nest" {
  set_time_limit(120s)
  (wild, pixel) = (hillside_of(1), pixels[each(0, 4)])
  for nest, host in wild.nest_trees {
    var trees = copy wild
    trees.add_stranglers([nest])
    number = wild.fig_trees.size
    expect at(host.crown, trees, pixel) == :fig_tree(number)
    expect fig_trees_along(host.crown - vec2(90, 0), host.crown + vec2(90, 0), trees).has(number)
    expect at(host.hollow, trees, pixel) == :nest(nest)
    expect trees.fig_trees_around(host.hollow)[..5].has(number)

    // Where two crowns overlap, either tree will do.
    for dot in 0..60 {
      place = figs.place_on(trees.fig_trees[number], number, dot)
      is_shared = wild.fig_trees.any(tree => is_on_fig_tree(place, tree))
        or wild.nest_trees.any(tree => ((place - tree.hollow) / hollow_size).length() < tree.scale)
      expect is_shared or at(place, trees, pixel) == :fig_tree(number)
    }
  }
}

test "at any size, Sow opens the hollow that's touched, and sows in the crown that's touched" {
  (trees, pixel) = (hillside_of(1), pixels[each(0..5)])
  for number, tree in trees.nest_trees {
    expect for_sowing(tree.crown, trees, pixel) == :crown(number)
    for turn in 0..8 {
      edge = tree.hollow + direction(F32(turn) * 0.8) * hollow_size * (0.99 * tree.scale)
      expect for_sowing(edge, trees, pixel) == :nest(number)
    }
  }
}

test "away from the hollows, Sow goes to the nearest crown, even from the sky or a fig tree" {
  set_time_limit(120s)
  trees = hillside_of(1)
  for place in everywhere() {
    if trees.nest_trees.any(tree => (place - tree.hollow).length() < 17 * tree.scale) { continue }
    :crown(nest) = for_sowing(place, trees, 0.5) else panic("no crown was chosen")
    distance = (place - trees.nest_trees[nest].crown).length()
    expect trees.nest_trees.all(tree => (place - tree.crown).length() >= distance)
  }
}
