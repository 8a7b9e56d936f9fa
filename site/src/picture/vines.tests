import ../life/forest { strangler_at, with_saplings_grown }
import ../life/hillside { hillside_of, hollow_size }
import ./balls { Ball }
import ./effects { Effects }
import ./figs
import ./grove { Grove }
import ./hollows { slit }
import ./paint { stroke }

fn vines_over(trees: Hillside, nest: Size, growth: F32) -> Vines {
  var vines = Vines {}
  vines.add(trees, nest, growth)
  vines
}

test "in any tree a sapling shows at once, and its leaves spread as its roots creep to the ground" {
  trees = hillside_of(1)
  for nest, host in trees.nest_trees {
    stages = [0, 1, 2, 3].map(third => vines_over(trees, nest, F32(third) / 3))
    spreads = stages.map(stage => stage.leaves.map(leaf => abs(leaf.stalk.x - host.crown.x)).max())
    depths = stages.map(stage => stage.roots.map(root => root.tip.y).max() else host.crown.y)
    expect stages[0].leaves.size >= 5 and stages[3].leaves.size >= 40
    for k in 1..4 {
      expect (spreads[k - 1] else 0) < (spreads[k] else 0) and depths[k - 1] < depths[k]
    }

    expect depths[3] >= host.foot.y
  }
}

// Places around the edge of a nest's hollow, in its slit, and along both sides of its perch.
fn places_to_see(tree: NestTree) -> List<Vec2> {
  List.filled_by(40, k => tree.hollow + direction(F32(k) * 0.157) * hollow_size * tree.scale)
    + List.filled_by(7, k => tree.place(slit.x, slit.y + F32(k) - 3))
    + List.filled_by(40, k => tree.place(16 + F32(k / 2), 9.6 - F32(k / 2) * 0.18 + F32(k % 2) * 2))
}

fn places_near(trees: Hillside, nest: Size) -> List<Vec2> {
  near = trees.nests_around(trees.nest_trees[nest].crown)[..14]
  near.flat_map(other => places_to_see(trees.nest_trees[other]))
}

test "in no tree does a leaf or a root hide a hollow, a slit or a perch" {
  set_time_limit(120s)
  (trees, growth) = (hillside_of(1), F32(each(0.3, 1.0)))
  for nest in 0..trees.nest_trees.size {
    (vines, places) = (vines_over(trees, nest, growth), places_near(trees, nest))
    for leaf in vines.leaves {
      expect places.all(at => (at - leaf.stalk - leaf.span / 2).length() > leaf.span.length() / 2)
    }

    for root in vines.roots {
      expect places.all(
        at => stroke(at, root.base, root.tip, root.base_radius * 1.55, root.tip_radius) > 0
      )
    }
  }
}

test "in no tree does a strangler's fig hide one, whether it hangs or falls" {
  set_time_limit(120s)
  first = Forest.new(1)
  for nest in 0..first.nests.size {
    var forest = copy first
    expect forest.sow(nest) == :sown
    forest = with_saplings_grown(forest)
    tree = strangler_at(forest, nest)
    forest.ripen(tree)
    var shown: List<Ball> = copy figs.on_trees(forest)[figs.on_trees(first).size..]
    expect shown.size >= 40

    others = Effects.of(forest).balls.size
    forest.strip(tree)
    for _ in 0..8 {
      forest.stand_still(0.25)
      shown += Effects.of(forest).balls[others..]
    }

    places = places_near(forest.hillside, nest)
    for fig in shown { expect places.all(at => (at - fig.at).length() > fig.radius) }
  }
}

// The groves are grown again when a lost GPU comes back.
test "a strangler is never drawn as a wild fig tree" {
  wild = hillside_of(1)
  var trees = copy wild
  trees.add_stranglers([150])
  terrace = trees.nest_trees[150].terrace
  (before, after) = (Grove.new(wild, terrace), Grove.new(trees, terrace))
  expect after.limbs == before.limbs and after.leaves == before.leaves
}
