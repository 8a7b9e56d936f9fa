// It's the hillside of `Forest.new(seed)`, without the wait for its families to settle.
pub fn hillside_of(seed: Int) -> Hillside {
  var dice = Dice.new(seed)
  Hillside.new(edit dice)
}

fn is_within(point: Vec2, center: Vec2, size: Vec2) -> Bool {
  ((point - center) / size).length() < 1
}

test "there are hundreds of nests and dozens of fig trees, all inside the forest" (seed: u8) {
  hillside = hillside_of(seed)
  expect hillside.nest_trees.size >= 200 and hillside.fig_trees.size >= 36
  for tree in hillside.nest_trees {
    expect 0 < tree.hollow.x < width and 0 < tree.foot.y < height
  }

  for tree in hillside.fig_trees { expect 0 < tree.crown.x < width and 0 < tree.foot.y < height }
}

test "no hollow is in the middle of a crown" {
  hillside = hillside_of(each(1..=5))
  for nest in hillside.nest_trees {
    for tree in hillside.nest_trees {
      expect not is_within(nest.hollow, tree.crown, nest_crown_size * tree.scale)
    }

    for tree in hillside.fig_trees {
      expect not is_within(nest.hollow, tree.crown, fig_crown_size * tree.scale)
    }
  }
}
