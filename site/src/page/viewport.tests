import test_tabs
import ../helpers {
  brightness, color_of, drag, figs_seen_on, first_sun, forest_canvas, look, open_forest, pixel_of,
  ripe_tree, run_for,
}
import ../life/forest { Forest }

with test_tabs

test "zooming in enlarges the middle, and a drag slides the forest" {
  set_time_limit(8m)
  tab = open_forest()
  tab.click("Explore")
  tab.click("Zoom in")
  drag(tab, [vec2(700, 150), vec2(500, 550)])
  look(tab)

  // The drag stops at the top edge, so the window's corner is at (700, 0) in the forest.
  expect brightness(color_of(tab, (first_sun - vec2(700, 0)) * 2)) > 680
  expect brightness(color_of(tab, first_sun)) < 680
}

test "Zoom in is disabled by its fourth press, and Zoom out by Show all" {
  set_time_limit(8m)
  tab = open_forest()
  for _ in 0..3 { tab.click("Zoom in") }
  expect tab.is_enabled("Zoom in")
  tab.click("Zoom in")
  expect tab.is_disabled("Zoom in")
  tab.click("Show all")
  expect tab.is_enabled("Zoom in") and tab.is_disabled("Zoom out")
}

test "two fingers zoom the forest, and don't strip it" {
  set_time_limit(8m)
  (tab, world) = (open_forest(), Forest.new(1))
  ripe = ripe_tree(world)
  crown = pixel_of(world.hillside.fig_trees[ripe].crown)
  (x, y) = (F64(crown.x), F64(crown.y))
  tab.click("Strip")
  tab.finger_down(forest_canvas, x, y, finger: 1)
  tab.finger_down(forest_canvas, x, y - 40.0, finger: 2)
  tab.finger_move(forest_canvas, x, y - 160.0, finger: 2)
  tab.finger_up(finger: 2)
  tab.finger_up(finger: 1)
  expect tab.is_enabled("Zoom out")
  tab.click("Show all")
  run_for(tab, 1500ms)
  expect figs_seen_on(look(tab), world.hillside, ripe) >= 6
}
