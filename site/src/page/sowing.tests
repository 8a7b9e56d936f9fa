// Sowing, as the viewer does it on the page.
import shading { Vec2, direction, vec2 }
import test_tabs { BrowserTab, TestColor, css, wait }
import ../helpers {
  close_in_on, color_of, drag, figs_seen_on, forest_canvas, forsaken_tree, hurry, is_mark_green,
  look, look_at_rest, nest_where, notices, open_forest, pixel_of, run_for, seeds_shown, settle,
  touch_at,
}
import ../life/forest { Forest }
import ../life/hillside { Hillside }

with test_tabs

// Four nest trees on the near terraces, which no panel covers.
fn four_hosts(trees: Hillside) -> List<Size> {
  [700, 950, 1200, 1450].map(x => trees.nest_crowns_around(vec2(F32(x), 850))[0])
}

// How many of twelve places in a crown have a strangler's jade leaves.
fn jade_seen(tab: BrowserTab, crown: Vec2, reach: F32) -> Int {
  places = List.filled_by(12, k => crown + direction(F32(k) * 0.52) * vec2(reach, 4))
  colors = places.map(at => color_of(tab, at))
  colors.count(color => color.g > 110 and color.g > color.r + 30 and color.b > color.r + 15)
}

test "three seeds are sown while paused, a fourth is refused, and one is pulled up to sow again" {
  set_time_limit(8m)
  (tab, trees) = (open_forest(), Forest.new(1).hillside)
  crowns = four_hosts(trees).map(nest => trees.nest_trees[nest].crown)
  tab.click("Sow 3")
  expect tab.texts(css(".title p"))
    == ["Touch a crown to sow a fig. Next seed when 20 more mothers stay."]
  for crown in crowns[..3] { touch_at(tab, pixel_of(crown)) }
  expect seeds_shown(tab) == 0 and notices(tab) == []
  for _ in 0..2 { touch_at(tab, pixel_of(crowns[3])) }
  expect seeds_shown(tab) == 0 and notices(tab) == ["You have no seed to sow"]
  touch_at(tab, pixel_of(crowns[1]))
  expect seeds_shown(tab) == 1 and notices(tab) == []
  touch_at(tab, pixel_of(crowns[3]))
  expect seeds_shown(tab) == 0

  look(tab)
  expect crowns.map(crown => jade_seen(tab, crown, 9) >= 4) == [true, false, true, true]
}

// The nest trees that have a ring of this radius around their crowns, in a color that's wanted.
fn ringed(
  tab: BrowserTab,
  trees: Hillside,
  radius: F32,
  is_wanted: fn(TestColor) -> Bool,
) -> List<Size> {
  List.filled_by(trees.nest_trees.size, nest => Size(nest)).filter(nest => {
    tree = trees.nest_trees[nest]
    around = [0, 1, 2].map(k => tree.crown + direction(F32(k) * 2.1 - 1.6) * (radius * tree.scale))
    around.all(at => not (0 < at.x < 1999) or is_wanted(color_of(tab, at)))
  })
}

fn marked(tab: BrowserTab, trees: Hillside) -> List<Size> {
  ringed(look(tab), trees, 21, is_mark_green)
}

test "Sow marks ten crowns, which follow what's sown and pulled up, and other tools mark none" {
  set_time_limit(8m)
  tab = open_forest()
  var world = Forest.new(1)
  trees = copy world.hillside
  first = world.stranglers.places_to_sow(trees)
  tab.press("g")
  expect marked(tab, trees) == first.sorted() and first.size == 10

  touch_at(tab, pixel_of(trees.nest_trees[first[0]].crown))
  expect world.sow(first[0]) == :sown
  second = marked(tab, trees)
  expect second == world.stranglers.places_to_sow(trees).sorted() and not second.has(first[0])
  touch_at(tab, pixel_of(trees.nest_trees[first[0]].crown))
  expect marked(tab, trees) == first.sorted()
  tab.press("e")
  expect marked(tab, trees) == []
}

test "with Sow, the pointer rings the crown that a touch would go to" {
  set_time_limit(8m)
  (tab, trees) = (open_forest(), Forest.new(1).hillside)
  nest = four_hosts(trees)[1]
  at = pixel_of(trees.nest_trees[nest].crown + vec2(8, -12))
  tab.press("g")
  tab.point_at(forest_canvas, F64(at.x), F64(at.y))
  expect ringed(look(tab), trees, 32, color => min(color.g, color.b) > 190) == [nest]
}

test "with Sow, a drag across ten crowns moves the view and sows nothing" {
  set_time_limit(8m)
  (tab, trees) = (open_forest(), Forest.new(1).hillside)
  tab.press("g")
  drag(tab, trees.nest_trees[212..222].map(tree => pixel_of(tree.crown)))
  expect seeds_shown(tab) == 3

  // Zoomed in, a drag brings a hollow to the middle of the window, where a key then touches it.
  world = Forest.new(1)
  nest = nest_where(world, family => family.stage == :helping)
  close_in_on(tab, trees.nest_trees[nest].hollow + vec2(0, 50), tool: "Sow 3")
  drag(tab, [vec2(500, 200), vec2(500, 400)])
  tab.press("t")
  expect tab.texts(css(".family h2")) == ["The mother is out"] and seeds_shown(tab) == 3
}

test "two minutes of pause don't grow a sapling, and 15 seconds of fast forward do" {
  set_time_limit(8m)
  (tab, trees) = (open_forest(), Forest.new(1).hillside)
  hosts = four_hosts(trees).map(nest => trees.nest_trees[nest])
  tab.press("g")
  for host in hosts[..2] { touch_at(tab, pixel_of(host.crown)) }
  tab.set_frame_rate(4)
  wait(2m)
  tab.click("Fast forward")
  run_for(tab, 14500ms)
  touch_at(tab, pixel_of(hosts[1].crown))
  expect seeds_shown(tab) >= 2 and notices(tab) == []

  run_for(tab, 1s)
  seeds = seeds_shown(tab)
  touch_at(tab, pixel_of(hosts[0].crown))
  expect seeds_shown(tab) == seeds
  expect notices(tab) == ["This strangler is grown, and is here for good"]
}

test "a grown strangler is reached by Ripen, Strip and the card, and its hollow by any tool" {
  set_time_limit(8m)
  (tab, trees) = (open_forest(), Forest.new(1).hillside)
  nest = four_hosts(trees)[2]
  (host, strangler) = (trees.nest_trees[nest], trees.fig_trees.size)
  var grown = copy trees
  grown.add_stranglers([nest])
  tab.press("g")
  touch_at(tab, pixel_of(host.crown))
  hurry(tab, 61s)

  tab.press("r")
  touch_at(tab, pixel_of(host.crown))
  expect figs_seen_on(look_at_rest(tab), grown, strangler) >= 6
  tab.press("s")
  touch_at(tab, pixel_of(host.crown))
  expect figs_seen_on(look_at_rest(tab), grown, strangler) == 0
  expect jade_seen(tab, host.crown, 26) >= 6

  var cards = List<List<Text>>()
  for key in ["r", "s", "e", "g"] {
    tab.press(key)
    touch_at(tab, pixel_of(host.hollow))
    cards.push(tab.texts(css(".family")))
    if key != "g" { tab.click("Close the card") }
  }

  expect cards.all(card => card.size == 1 and card == cards[0])
  tab.click("Ripen nearby")
  expect figs_seen_on(look_at_rest(tab), grown, strangler) >= 6
  tab.click("Strip nearby")
  expect figs_seen_on(look_at_rest(tab), grown, strangler) == 0
}

test "Ripen on a sapling's crown ripens the wild tree that it would with no sapling there" {
  set_time_limit(8m)
  (tab, world) = (open_forest(), Forest.new(1))
  (trees, bare) = (world.hillside, forsaken_tree(world))
  crowns = trees.nest_trees.map(tree => tree.crown)
  crown = crowns.last_where(at => trees.fig_trees_around(at)[0] == bare) else panic("none is near")
  tab.press("g")
  touch_at(tab, pixel_of(crown))
  tab.press("r")
  touch_at(tab, pixel_of(crown))
  settle(tab)
  expect seeds_shown(tab) == 2 and figs_seen_on(look(tab), world.hillside, bare) >= 6
}
