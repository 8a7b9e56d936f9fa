import shading { direction, vec2 }
import test_tabs { becomes_true, css, open_tab, role }
import ./helpers { brightness, color_of, drag, figs_seen_on, first_sun, forest_canvas, forsaken_tree, look, look_at_rest, open_forest, open_page, pixel_of, ripe_tree, run_for, settle, touch_at }
import ./life/forest { Forest }

with test_tabs

test "a click ripens a bare tree, and a drag strips it again" {
  set_time_limit(8m)
  (tab, world) = (open_forest(), Forest.new(1))
  bare = world.ledger.crops[..35].find_last_where(crop => crop == 0) else panic("no tree is bare")
  crown = world.hillside.fig_trees[bare].crown
  expect figs_seen_on(look(tab), world.hillside, bare) == 0
  touch_at(tab, pixel_of(crown))
  run_for(tab, 1700ms)
  expect figs_seen_on(look(tab), world.hillside, bare) >= 6

  tab.click("Strip")
  drag(tab, [vec2(500, 300), pixel_of(crown)])
  run_for(tab, 2s)
  expect figs_seen_on(look(tab), world.hillside, bare) <= 1
}

test "a tree that's stripped while the forest is paused loses its figs" {
  set_time_limit(8m)
  (tab, world) = (open_forest(), Forest.new(1))
  tree = forsaken_tree(world)
  touch_at(tab, pixel_of(world.hillside.fig_trees[tree].crown))
  settle(tab)
  expect figs_seen_on(look(tab), world.hillside, tree) >= 6
  tab.click("Strip")
  touch_at(tab, pixel_of(world.hillside.fig_trees[tree].crown))
  settle(tab)
  expect figs_seen_on(look(tab), world.hillside, tree) == 0
}

test "while it's paused, touches that leave a tree as it was leave the picture as it was" {
  set_time_limit(8m)
  (tab, world) = (open_forest(), Forest.new(1))
  tree = world.hillside.fig_trees[forsaken_tree(world)]
  places =
    List.filled_by(30, k => tree.crown + direction(F32(k) * 2.4) * (F32(k) * 2.2 * tree.scale))
  look(tab)
  before = places.map(at => color_of(tab, at))

  rounds: List<List<Text>> = [["Strip"], ["Ripen", "Strip"], ["Ripen", "Ripen", "Strip", "Strip"]]
  for tools in rounds {
    for tool in tools {
      tab.click(tool)
      touch_at(tab, pixel_of(tree.crown))
    }

    look_at_rest(tab)
    expect places.map(at => color_of(tab, at)) == before
  }
}

test "stripping the trees near a family brings its mother out" {
  set_time_limit(8m)
  tab = open_page(1280, 800)
  tab.set_frame_rate(4)
  expect tab.texts(css(".family h2")) == ["Sealed in"]
  tab.click("Strip nearby")
  tab.click("Fast forward")
  expect becomes_true(
    20s,
    () => tab.is_visible("Two beaks bring figs, but nobody guards the chicks."),
  )
  tab.click("Next")
  expect tab.texts(css(".family h2")) == ["Sealed in"]
}

test "zooming in enlarges the middle, and a drag slides the forest" {
  set_time_limit(8m)
  tab = open_forest()
  tab.click("Explore")
  tab.click("Zoom in")
  drag(tab, [vec2(700, 150), vec2(500, 550)])
  look(tab)

  // The drag stops at the top edge, so the window's corner is at (700, 0) in the forest.
  expect brightness(color_of(tab, (first_sun - vec2(700, 0)) * 2)) > 680
  expect brightness(color_of(tab, first_sun)) < 680
}

test "two fingers zoom the forest, and don't strip it" {
  set_time_limit(8m)
  (tab, world) = (open_forest(), Forest.new(1))
  ripe = ripe_tree(world)
  crown = pixel_of(world.hillside.fig_trees[ripe].crown)
  (x, y) = (F64(crown.x), F64(crown.y))
  tab.click("Strip")
  tab.finger_down(forest_canvas, x, y, finger: 1)
  tab.finger_down(forest_canvas, x, y - 40.0, finger: 2)
  tab.finger_move(forest_canvas, x, y - 160.0, finger: 2)
  tab.finger_up(finger: 2)
  tab.finger_up(finger: 1)
  expect tab.is_enabled("Zoom out")
  tab.click("Show all")
  run_for(tab, 1500ms)
  expect figs_seen_on(look(tab), world.hillside, ripe) >= 6
}

test "no clicks or keys make the page panic" {
  set_time_limit(8m)
  open_tab("/").run_random_steps(150)
}

test "keys choose a tool, pause, and open the help" {
  tab = open_tab("/")
  tab.press("s")
  tab.press("p")
  expect tab.attribute("Strip", "aria-pressed") == "true"
  expect tab.attribute("Ripen", "aria-pressed") == "false"
  expect tab.attribute("Pause", "aria-pressed") == "true"
  tab.press("?")
  expect tab.has_text(role(:dialog), "Blue is a hollow that she has left")
  tab.click("Back to the forest")
  expect tab.count(role(:dialog)) == 0
}

test "the help explains feeding, sowing, and the colors on the way to red" {
  tab = open_tab("/")
  tab.click("Help")
  for words_in_help in [
    "takes 5 figs from the nearest fig tree",
    "Feed the family that you're following",
    "Feed can't keep her in once she has started on the wall.",
    "Every 20th who stays",
    "pull it up",
    "Sow strangler figs",
    "Pink or lilac",
  ] {
    expect tab.has_text(role(:dialog), words_in_help)
  }
}

test "the zoom keys work while a button has the focus" {
  tab = open_tab("/")
  tab.press_in("Next", "+")
  expect tab.is_enabled("Zoom out")
  tab.press_in("Next", "0")
  expect tab.is_disabled("Zoom out")
}
