// Ripen and Strip. Sow has sowing.tests, and Feed has feeding.tests.
import shading { direction, vec2 }
import test_tabs
import ../helpers {
  color_of, drag, figs_seen_on, forsaken_tree, look, look_at_rest, notices, open_forest, pixel_of,
  readings, run_for, settle, strip_every_tree, touch_at,
}
import ../life/forest { Forest }

with test_tabs

test "a click ripens a bare tree, and a drag strips it again" {
  set_time_limit(8m)
  (tab, world) = (open_forest(), Forest.new(1))
  bare = world.ledger.crops[..35].find_last_where(crop => crop == 0) else panic("no tree is bare")
  crown = world.hillside.fig_trees[bare].crown
  expect figs_seen_on(look(tab), world.hillside, bare) == 0
  touch_at(tab, pixel_of(crown))
  run_for(tab, 1700ms)
  expect figs_seen_on(look(tab), world.hillside, bare) >= 6

  tab.click("Strip")
  drag(tab, [vec2(500, 300), pixel_of(crown)])
  run_for(tab, 2s)
  expect figs_seen_on(look(tab), world.hillside, bare) <= 1
}

test "a tree that's stripped while the forest is paused loses its figs" {
  set_time_limit(8m)
  (tab, world) = (open_forest(), Forest.new(1))
  tree = forsaken_tree(world)
  touch_at(tab, pixel_of(world.hillside.fig_trees[tree].crown))
  settle(tab)
  expect figs_seen_on(look(tab), world.hillside, tree) >= 6
  tab.click("Strip")
  touch_at(tab, pixel_of(world.hillside.fig_trees[tree].crown))
  settle(tab)
  expect figs_seen_on(look(tab), world.hillside, tree) == 0
}

test "while it's paused, touches that leave a tree as it was leave the picture as it was" {
  set_time_limit(8m)
  (tab, world) = (open_forest(), Forest.new(1))
  tree = world.hillside.fig_trees[forsaken_tree(world)]
  places =
    List.filled_by(30, k => tree.crown + direction(F32(k) * 2.4) * (F32(k) * 2.2 * tree.scale))
  look(tab)
  before = places.map(at => color_of(tab, at))

  rounds: List<List<Text>> = [["Strip"], ["Ripen", "Strip"], ["Ripen", "Ripen", "Strip", "Strip"]]
  for round in rounds {
    for tool in round {
      tab.click(tool)
      touch_at(tab, pixel_of(tree.crown))
    }

    look_at_rest(tab)
    expect places.map(at => color_of(tab, at)) == before
  }
}

test "a quick sweep ripens the tree that it starts on" {
  set_time_limit(8m)
  (tab, world) = (open_forest(), Forest.new(1))
  tree = forsaken_tree(world)
  crown = world.hillside.fig_trees[tree].crown
  drag(tab, [crown, crown - vec2(500, 200)].map(pixel_of))
  settle(tab)
  expect figs_seen_on(look(tab), world.hillside, tree) >= 6
}

// The color of each crown, once a new forest has been swept from corner to corner.
fn crowns_after_sweep(tool: Str, moves: Int) -> List<(Int, Int, Int)> {
  tab = open_forest()
  tab.click(tool)
  (from, to) = (vec2(75, 500), vec2(925, 200))
  drag(tab, List.filled_by(moves + 1, k => from.mix(to, F32(k) / F32(moves))))
  settle(tab)
  look(tab)
  colors = Forest.new(1).hillside.fig_trees.map(tree => color_of(tab, tree.crown))
  tab.close()
  colors.map(color => (color.r, color.g, color.b))
}

test "a sweep touches the same trees however seldom the pointer is reported" {
  set_time_limit(8m)
  tool = each("Ripen", "Strip")
  slow = crowns_after_sweep(tool, 150)
  for moves in [1, 4] { expect crowns_after_sweep(tool, moves) == slow }
}

// A full tree has 300 figs, and each press of `h` takes 5.
test "Ripen nearby fills five trees, and no more" {
  set_time_limit(8m)
  tab = open_forest()
  strip_every_tree(tab, Forest.new(1))
  touch_at(tab, vec2(535, 351))
  expect readings(tab, :in_full)[1] == "6 of 5 needed"
  tab.click("Ripen nearby")
  for _ in 0..300 { tab.press("h") }
  expect readings(tab, :in_full)[1] == "1506 of 5 needed" and notices(tab) == []
  tab.press("h")
  expect readings(tab, :in_full)[1] == "1506 of 5 needed"
  expect notices(tab) == ["No tree has a fig to give"]
}
