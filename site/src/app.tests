import shading { Vec2, vec2 }
import test_tabs { BrowserTab, TestColor, css, open_blank_tab, open_tab, role, wait }

with test_tabs

const forest_canvas = css("#forest")

// At this size the whole forest shows, at half a pixel to each of its units.
fn open_forest() -> BrowserTab {
  tab = open_blank_tab()
  tab.add_gpu()
  tab.resize(1000, 625)
  tab.visit("/")
  wait(50ms)
  tab
}

fn brightness(color: TestColor) -> Int { color.r + color.g + color.b }

test "the sun is low over a hillside that's darker toward the viewer" {
  tab = open_forest()
  expect brightness(tab.color_at(forest_canvas, 685.0, 65.0)) > 680
  expect brightness(tab.color_at(forest_canvas, 100.0, 620.0)) < 150
}

fn color_of(tab: BrowserTab, at: Vec2) -> TestColor {
  tab.color_at(forest_canvas, F64(at.x) / 2.0, F64(at.y) / 2.0)
}

test "a fig tree has a green crown, and a nest tree has a brown trunk" {
  tab = open_forest()
  var dice = Dice.new(1)
  trees = Hillside.new(edit dice)
  crown = color_of(tab, trees.fig_trees[trees.fig_trees.size - 1].crown)
  expect crown.g > crown.r and crown.g > crown.b + 10
  trunk = color_of(tab, trees.nest_trees[trees.nest_trees.size - 3].place(0, 19))
  expect trunk.r > trunk.g
}

test "a browser that has no GPU is told so" {
  tab = open_tab("/")
  expect tab.texts(role(:alert)) == ["This page needs a browser that has WebGPU."]
}
