import shading { Vec2, vec2 }
import test_tabs { BrowserTab, TestColor, css, open_blank_tab, open_tab, role, wait }
import ./life/forest { Forest }
import ./picture/figs
import ./rules/family { Family }

with test_tabs

const forest_canvas = css("#forest")

// At this size the whole forest shows, at half a pixel to each of its units.
fn open_forest() -> BrowserTab {
  tab = open_blank_tab()
  tab.add_gpu()
  tab.resize(1000, 625)
  tab.visit("/")
  wait(50ms)
  tab
}

fn brightness(color: TestColor) -> Int { color.r + color.g + color.b }

test "the sun is low over a hillside that's darker toward the viewer" {
  set_time_limit(120s)
  tab = open_forest()
  expect brightness(tab.color_at(forest_canvas, 685.0, 65.0)) > 680
  expect brightness(tab.color_at(forest_canvas, 100.0, 620.0)) < 150
}

fn color_of(tab: BrowserTab, at: Vec2) -> TestColor {
  tab.color_at(forest_canvas, F64(at.x) / 2.0, F64(at.y) / 2.0)
}

test "a fig tree has a green crown, and a nest tree has a brown trunk" {
  set_time_limit(120s)
  tab = open_forest()
  world = Forest.new(1)
  trees = world.hillside
  bare = world.ledger.crops.find_last_where(crop => crop == 0) else panic("no tree is bare")
  crown = color_of(tab, trees.fig_trees[bare].crown)
  expect crown.g > crown.r and crown.g > crown.b + 10
  trunk = color_of(
    tab,
    trees.nest_trees[nest_where(world, family => family.stage == :courting)].place(0, 21),
  )
  expect trunk.r > trunk.g
}

test "a ripe tree has orange figs on it" {
  set_time_limit(120s)
  tab = open_forest()
  world = Forest.new(1)
  ripe = world.ledger.crops.find_last_where(crop => crop > 100) else panic("no tree is ripe")
  fig = color_of(tab, figs.place_on(world.hillside.fig_trees[ripe], ripe, 0))
  expect fig.r > 200 and fig.r > fig.g + 50
}

// The nearest nest that's wanted, and isn't under the controls along the bottom.
fn nest_where(world: Forest, is_wanted: fn(Family) -> Bool) -> Size {
  nests = List.filled_by(world.nests.size, nest => nest)
  nests.last_where(nest => {
    world.hillside.nest_trees[nest].hollow.y < 1000 and is_wanted(world.ledger.families[nest])
  }) else panic("there's no such nest")
}

fn glow_in(tab: BrowserTab, world: Forest, is_wanted: fn(Family) -> Bool) -> TestColor {
  color_of(tab, world.hillside.nest_trees[nest_where(world, is_wanted)].place(2, -11))
}

test "a hollow is amber with its mother in, blue with her out, and dark when it's empty" {
  set_time_limit(120s)
  (tab, world) = (open_forest(), Forest.new(1))
  amber = glow_in(tab, world, family => family.wall == 12 and family.worst_hunger() < 50)
  expect amber.r > 170 and amber.r > amber.g > amber.b and amber.g > 120
  blue = glow_in(tab, world, family => family.stage == :helping and family.worst_hunger() < 50)
  expect blue.b > 170 and blue.b > blue.r + 60
  expect brightness(glow_in(tab, world, family => family.stage == :courting)) < 270
}

test "zooming in enlarges the middle, and a drag slides the forest" {
  set_time_limit(120s)
  tab = open_forest()
  tab.click("Zoom in")
  tab.point_at(forest_canvas, 700.0, 200.0)
  tab.pointer_down()
  tab.point_at(forest_canvas, 500.0, 600.0)
  tab.pointer_up()
  wait(20ms)

  // The drag stops at the top edge, so the window's corner is at (700, 0) in the forest.
  expect brightness(tab.color_at(forest_canvas, 670.0, 130.0)) > 680
  expect brightness(tab.color_at(forest_canvas, 685.0, 65.0)) < 680
}

test "a browser that has no GPU is told so" {
  tab = open_tab("/")
  expect tab.texts(role(:alert)) == ["This page needs a browser that has WebGPU."]
}
