// Sowing and feeding, as the viewer does them on the page.
import shading { Vec2, direction }
import test_tabs { BrowserTab, TestColor, css, wait }
import ../helpers {
  brightness, close_in_on, color_of, drag, figs_seen_on, forest_canvas, forsaken_tree, hurry,
  is_mark_green, look, look_at_rest, nest_where, open_card, open_forest, open_paused, pixel_of,
  readings, run_for, seeds_shown, settle, strip_every_tree, touch_at,
}
import ../life/hillside { Hillside }

with test_tabs

// Four nest trees on the near terraces, which no panel covers.
fn four_hosts(trees: Hillside) -> List<Size> {
  [700, 950, 1200, 1450].map(x => trees.nest_crowns_around(vec2(F32(x), 850))[0])
}

fn notices(tab: BrowserTab) -> List<Text> { tab.texts(css(".toast")).map(text => text.cut('.').0) }

// How many of twelve places in a crown have a strangler's jade leaves.
fn jade_seen(tab: BrowserTab, crown: Vec2, reach: F32) -> Int {
  places = List.filled_by(12, k => crown + direction(F32(k) * 0.52) * vec2(reach, 4))
  colors = places.map(at => color_of(tab, at))
  colors.count(color => color.g > 110 and color.g > color.r + 30 and color.b > color.r + 15)
}

test "three seeds are sown while paused, a fourth is refused, and one is pulled up to sow again" {
  set_time_limit(8m)
  (tab, trees) = (open_forest(), Forest.new(1).hillside)
  crowns = four_hosts(trees).map(nest => trees.nest_trees[nest].crown)
  tab.click("Sow 3")
  expect tab.texts(css(".title p"))
    == ["Touch a crown to sow a fig. Next seed when 20 more mothers stay."]
  for crown in crowns[..3] { touch_at(tab, pixel_of(crown)) }
  expect seeds_shown(tab) == 0 and notices(tab) == []
  for _ in 0..2 { touch_at(tab, pixel_of(crowns[3])) }
  expect seeds_shown(tab) == 0 and notices(tab) == ["You have no seed to sow"]
  touch_at(tab, pixel_of(crowns[1]))
  expect seeds_shown(tab) == 1 and notices(tab) == []
  touch_at(tab, pixel_of(crowns[3]))
  expect seeds_shown(tab) == 0

  look(tab)
  expect crowns.map(crown => jade_seen(tab, crown, 9) >= 4) == [true, false, true, true]
}

// The nest trees that have a ring of this radius around their crowns, in a color that's wanted.
fn ringed(
  tab: BrowserTab,
  trees: Hillside,
  radius: F32,
  is_wanted: fn(TestColor) -> Bool,
) -> List<Size> {
  List.filled_by(trees.nest_trees.size, nest => Size(nest)).filter(nest => {
    tree = trees.nest_trees[nest]
    around = [0, 1, 2].map(k => tree.crown + direction(F32(k) * 2.1 - 1.6) * (radius * tree.scale))
    around.all(at => not (0 < at.x < 1999) or is_wanted(color_of(tab, at)))
  })
}

fn marked(tab: BrowserTab, trees: Hillside) -> List<Size> {
  ringed(look(tab), trees, 21, is_mark_green)
}

test "Sow marks ten crowns, which follow what's sown and pulled up, and other tools mark none" {
  set_time_limit(8m)
  tab = open_forest()
  var world = Forest.new(1)
  trees = copy world.hillside
  first = world.stranglers.places_to_sow(trees)
  tab.press("g")
  expect marked(tab, trees) == first.sorted() and first.size == 10

  touch_at(tab, pixel_of(trees.nest_trees[first[0]].crown))
  expect world.sow(first[0]) == :sown
  second = marked(tab, trees)
  expect second == world.stranglers.places_to_sow(trees).sorted() and not second.has(first[0])
  touch_at(tab, pixel_of(trees.nest_trees[first[0]].crown))
  expect marked(tab, trees) == first.sorted()
  tab.press("e")
  expect marked(tab, trees) == []
}

test "with Sow, the pointer rings the crown that a touch would go to" {
  set_time_limit(8m)
  (tab, trees) = (open_forest(), Forest.new(1).hillside)
  nest = four_hosts(trees)[1]
  at = pixel_of(trees.nest_trees[nest].crown + vec2(8, -12))
  tab.press("g")
  tab.point_at(forest_canvas, F64(at.x), F64(at.y))
  expect ringed(look(tab), trees, 32, color => min(color.g, color.b) > 190) == [nest]
}

test "with Sow, a drag across ten crowns moves the view and sows nothing" {
  set_time_limit(8m)
  (tab, trees) = (open_forest(), Forest.new(1).hillside)
  tab.press("g")
  drag(tab, trees.nest_trees[212..222].map(tree => pixel_of(tree.crown)))
  expect seeds_shown(tab) == 3

  // Zoomed in, a drag brings a hollow to the middle of the window, where a key then touches it.
  world = Forest.new(1)
  nest = nest_where(world, family => family.stage == :helping)
  close_in_on(tab, trees.nest_trees[nest].hollow + vec2(0, 50), tool: "Sow 3")
  drag(tab, [vec2(500, 200), vec2(500, 400)])
  tab.press("t")
  expect tab.texts(css(".family h2")) == ["The mother is out"] and seeds_shown(tab) == 3
}

test "two minutes of pause don't grow a sapling, and 15 seconds of fast forward do" {
  set_time_limit(8m)
  (tab, trees) = (open_forest(), Forest.new(1).hillside)
  hosts = four_hosts(trees).map(nest => trees.nest_trees[nest])
  tab.press("g")
  for host in hosts[..2] { touch_at(tab, pixel_of(host.crown)) }
  tab.set_frame_rate(4)
  wait(2m)
  tab.click("Fast forward")
  run_for(tab, 14500ms)
  touch_at(tab, pixel_of(hosts[1].crown))
  expect seeds_shown(tab) >= 2 and notices(tab) == []

  run_for(tab, 1s)
  seeds = seeds_shown(tab)
  touch_at(tab, pixel_of(hosts[0].crown))
  expect seeds_shown(tab) == seeds
  expect notices(tab) == ["This strangler is grown, and is here for good"]
}

test "a grown strangler is reached by Ripen, Strip and the card, and its hollow by any tool" {
  set_time_limit(8m)
  (tab, trees) = (open_forest(), Forest.new(1).hillside)
  nest = four_hosts(trees)[2]
  (host, strangler) = (trees.nest_trees[nest], trees.fig_trees.size)
  var grown = copy trees
  grown.add_stranglers([nest])
  tab.press("g")
  touch_at(tab, pixel_of(host.crown))
  hurry(tab, 61s)

  tab.press("r")
  touch_at(tab, pixel_of(host.crown))
  expect figs_seen_on(look_at_rest(tab), grown, strangler) >= 6
  tab.press("s")
  touch_at(tab, pixel_of(host.crown))
  expect figs_seen_on(look_at_rest(tab), grown, strangler) == 0
  expect jade_seen(tab, host.crown, 26) >= 6

  var cards = List<List<Text>>()
  for key in ["r", "s", "e", "g"] {
    tab.press(key)
    touch_at(tab, pixel_of(host.hollow))
    cards.push(tab.texts(css(".family")))
    if key != "g" { tab.click("Close the card") }
  }

  expect cards.all(card => card.size == 1 and card == cards[0])
  tab.click("Ripen nearby")
  expect figs_seen_on(look_at_rest(tab), grown, strangler) >= 6
  tab.click("Strip nearby")
  expect figs_seen_on(look_at_rest(tab), grown, strangler) == 0
}

test "Ripen on a sapling's crown ripens the wild tree that it would with no sapling there" {
  set_time_limit(8m)
  (tab, world) = (open_forest(), Forest.new(1))
  (trees, bare) = (world.hillside, forsaken_tree(world))
  crowns = trees.nest_trees.map(tree => tree.crown)
  crown = crowns.last_where(at => trees.fig_trees_around(at)[0] == bare) else panic("none is near")
  tab.press("g")
  touch_at(tab, pixel_of(crown))
  tab.press("r")
  touch_at(tab, pixel_of(crown))
  settle(tab)
  expect seeds_shown(tab) == 2 and figs_seen_on(look(tab), world.hillside, bare) >= 6
}

// ## Feeding by hand

// A sealed mother with two hungry chicks. Her own hunger is 58, so she takes some of each handful.
fn pair_of_chicks(world: Forest) -> Size {
  nest_where(world, family => {
    has_two = family.chicks.size == 2 and family.chicks.all(chick => chick.hunger > 36)
    family.stage == :sealed and has_two
  })
}

test "Feed and h each give the family a handful while paused, and with no card h does nothing" {
  set_time_limit(8m)
  (tab, world) = (open_forest(), Forest.new(1))
  nest = pair_of_chicks(world)
  open_card(tab, world, nest)
  expect readings(tab, :in_full)[1..] == ["5 of 9 needed", "hunger 50", "hunger 45"]
  tab.click("Feed")
  expect readings(tab, :in_full)[1..] == ["10 of 9 needed", "hunger 26", "hunger 21"]
  tab.press("h")
  expect readings(tab, :in_full)[1..] == ["15 of 9 needed", "hunger 2", "hunger 9"]
  expect seeds_shown(tab) == 3 and notices(tab) == []

  card = tab.texts(css(".family"))
  tab.click("Close the card")
  screen = tab.screen()
  tab.press("h")
  expect tab.screen() == screen
  open_card(tab, world, nest)
  expect tab.texts(css(".family")) == card
}

test "a mother who's fed as she breaks out is said to have made up her mind, and she leaves" {
  set_time_limit(8m)
  tab = open_paused(1440, 900)
  touch_at(tab, vec2(1034, 624))
  said: List<Text> = ["Breaking out", "Too little came. She has made up her mind to help."]
  expect tab.texts(css(".family header > *")) == said
    and readings(tab, :in_full)[1] == "11 of 15 needed"
  for _ in 0..4 { tab.press("h") }
  expect tab.texts(css(".family header > *")) == said
    and readings(tab, :in_full)[1] == "31 of 15 needed"
  run_for(tab, 4s)
  expect tab.texts(css(".family h2")) == ["The mother is out"]
}

test "the tree that a handful came from and the hollow both ripple, and settle while paused" {
  set_time_limit(8m)
  (tab, world) = (open_forest(), Forest.new(1))
  (trees, nest) = (world.hillside, pair_of_chicks(world))
  home = trees.nest_trees[nest]
  source = trees.fig_trees[trees.fig_trees_near(nest).filter(k => world.ledger.crops[k] > 0)[0]]
  open_card(tab, world, nest)
  tab.hover("Feed")

  // A ripple is 60% of its full size after 0.4 seconds.
  places = [(source.crown, source.scale * 78), (home.hollow, home.scale * 33)].flat_map(
    ((at, radius)) => List.filled_by(6, k => at + direction(F32(k) + 3) * radius)
  )
  look(tab)
  before = places.map(at => brightness(color_of(tab, at)))
  tab.press("h")
  wait(366ms)
  look(tab)
  for k, at in places { expect brightness(color_of(tab, at)) > before[k] + 100 }
  settle(tab)
  look(tab)
  expect places.map(at => brightness(color_of(tab, at))) == before
}

test "Feed says why it gave nothing, to an empty hollow or from a bare forest" {
  set_time_limit(8m)
  (tab, world) = (open_forest(), Forest.new(1))
  open_card(tab, world, nest_where(world, family => family.stage == :courting))
  for _ in 0..2 { tab.click("Feed") }
  expect notices(tab) == ["Nobody is inside to feed"]
  open_card(tab, world, pair_of_chicks(world))
  tab.click("Feed")
  expect notices(tab) == []

  before = readings(tab, :in_full)
  strip_every_tree(tab, world)
  tab.click("Feed")
  expect notices(tab) == ["No tree has a fig to give"] and readings(tab, :in_full) == before
}
