import test_tabs { BrowserTab, css, open_blank_tab }
import ../helpers { forest_canvas }
import ../life/forest { Forest }
import ./lookout { Lookout }

with test_tabs

test "on a phone that's held sideways, a tap in the middle of a fig tree opens no card" {
  set_time_limit(8m)
  tab = open_blank_tab()
  tab.resize(667, 375)
  tab.visit("/")
  tab.click("Close the card")

  trees = Forest.new(1).hillside
  crowded = trees.fig_trees.min_by(
    tree => (trees.nest_trees[trees.nests_around(tree.crown)[0]].hollow - tree.crown).length()
  ) else panic("there's no fig tree")
  var lookout = Lookout.new()
  lookout.resize(vec2(667, 375))
  at = (crowded.crown - lookout.camera().top_left) / lookout.pixel()
  tab.point_at(forest_canvas, F64(at.x), F64(at.y))
  tab.pointer_down()
  tab.pointer_up()
  expect tab.count(css(".family")) == 0
}
