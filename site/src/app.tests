import shading { direction, vec2 }
import test_tabs { BrowserTab, becomes_true, css, open_tab, role, wait }
import ./helpers {
  brightness, color_of, drag, figs_seen_on, first_sun, forest_canvas, forsaken_tree, hurry,
  is_dark_fig, is_inland, is_white, look, look_at_rest, nest_where, nests_of, open_card,
  open_forest, open_page, pixel_of, readings, ripe_tree, run_for, settle, touch_at,
}
import ./life/chronicle { Record }
import ./life/forest { Forest }
import ./page/layouts { expect_panels_to_fit }
import ./page/words
import ./rules/ledger { father_of }
import ./rules/provider { begging_of }

with test_tabs

test "a click ripens a bare tree, and a drag strips it again" {
  set_time_limit(8m)
  (tab, world) = (open_forest(), Forest.new(1))
  bare = world.ledger.crops[..35].find_last_where(crop => crop == 0) else panic("no tree is bare")
  crown = world.hillside.fig_trees[bare].crown
  expect figs_seen_on(look(tab), world.hillside, bare) == 0
  touch_at(tab, pixel_of(crown))
  run_for(tab, 1700ms)
  expect figs_seen_on(look(tab), world.hillside, bare) >= 6

  tab.click("Strip")
  drag(tab, [vec2(500, 300), pixel_of(crown)])
  run_for(tab, 2s)
  expect figs_seen_on(look(tab), world.hillside, bare) <= 1
}

test "a tree that's stripped while the forest is paused loses its figs" {
  set_time_limit(8m)
  (tab, world) = (open_forest(), Forest.new(1))
  tree = forsaken_tree(world)
  touch_at(tab, pixel_of(world.hillside.fig_trees[tree].crown))
  settle(tab)
  expect figs_seen_on(look(tab), world.hillside, tree) >= 6
  tab.click("Strip")
  touch_at(tab, pixel_of(world.hillside.fig_trees[tree].crown))
  settle(tab)
  expect figs_seen_on(look(tab), world.hillside, tree) == 0
}

test "while it's paused, touches that leave a tree as it was leave the picture as it was" {
  set_time_limit(8m)
  (tab, world) = (open_forest(), Forest.new(1))
  tree = world.hillside.fig_trees[forsaken_tree(world)]
  places =
    List.filled_by(30, k => tree.crown + direction(F32(k) * 2.4) * (F32(k) * 2.2 * tree.scale))
  look(tab)
  before = places.map(at => color_of(tab, at))

  rounds: List<List<Text>> = [["Strip"], ["Ripen", "Strip"], ["Ripen", "Ripen", "Strip", "Strip"]]
  for tools in rounds {
    for tool in tools {
      tab.click(tool)
      touch_at(tab, pixel_of(tree.crown))
    }

    look_at_rest(tab)
    expect places.map(at => color_of(tab, at)) == before
  }
}

test "a click on a hollow opens a card with its close-up, and with what each parent knows" {
  set_time_limit(8m)
  (tab, world) = (open_forest(), Forest.new(1))
  nest = nest_where(world, family => {
    family.wall == 12 and family.mother.feathers < 90 and family.chicks[0].is_nestling()
  })

  (family, tree) = (world.ledger.families[nest], world.hillside.nest_trees[nest])
  open_card(tab, world, nest)
  expect tab.texts(css(".family header > *"))
    == ["Sealed in", "She can't leave until her feathers have regrown."]
  expect readings(tab, :in_full)[..3] == [
    "{family.mother.feathers}%",
    "{family.recent.sum()} of {family.evidence().figs_needed} needed",
    "hunger {family.chicks[0].hunger}",
  ]
  heard = words.sound_of(world.ledger.parents[father_of(nest)].heard)
  expect tab.texts(css(".father dd"))[1].starts_with(heard)

  // The close-up is 42 of the tree's units high, and its middle is 10 toward the slit.
  box = look(tab).bounding_box(css("#close-up"))
  unit = box.height / 42.0
  x = box.width / 2.0 - F64(tree.facing) * 8.0 * unit
  glow = tab.color_at(css("#close-up"), x, box.height / 2.0 - 11.0 * unit)
  expect glow.r > 190 and glow.r > glow.g > glow.b
  expect is_white(color_of(tab, tree.place(0, -27)))
}

test "the card sets what an absent father last heard beside what there is to hear now" {
  set_time_limit(8m)
  (tab, world) = (open_forest(), Forest.new(1))
  nest = nests_of(world).last_where(nest => {
    (family, beak) = (world.ledger.families[nest], world.ledger.parents[father_of(nest)])
    is_gathering = world.birds[father_of(nest)].errand is :gather_at(_)
    is_clamoring = begging_of(family) == :clamor
    is_gathering and is_clamoring and beak.heard == :calling and is_inland(world, nest)
  }) else panic("no father is behind the news")

  open_card(tab, world, nest)
  seconds = (world.time - world.birds[father_of(nest)].listened_at).to_int_clamped()
  expect seconds > 0
  expect tab.texts(css(".father dd"))
    == ["is in a fig tree", "calling, {seconds} s ago", "a clamor"]
}

test "no bar is red while too few figs have come but no chick is hungry" {
  set_time_limit(8m)
  (tab, world) = (open_forest(), Forest.new(1))
  nest = nest_where(world, family => {
    is_short = family.recent.sum() < family.evidence().figs_needed
    family.stage == :sealed and is_short and 0 < family.worst_hunger() < 30
  })

  open_card(tab, world, nest)
  expect tab.has_text(css(".signs"), "Figs in the last 20 s")
  expect tab.texts(css(".signs .bad")) == []
}

// How much of the air in front of a perched father's head has a fig's color in the close-up.
fn fig_by_fathers_bill(tab: BrowserTab, facing: F32) -> Int {
  box = look(tab).bounding_box(css("#close-up"))
  unit = box.height / 42.0
  colors = List.filled_by(25, k => {
    x = box.width / 2.0 + F64(facing) * F64(6 + k % 5) * unit
    tab.color_at(css("#close-up"), x, box.height / 2.0 - F64(4 + k / 5) * unit)
  })

  colors.count(is_dark_fig)
}

test "a father swallows a fig in the close-up of an empty hollow, and the card says so" {
  set_time_limit(8m)
  (tab, world) = (open_forest(), Forest.new(1))
  nest = nests_of(world).last_where(nest => {
    is_inland(world, nest) and world.swallowing(father_of(nest)) is some(gulp) and 0.3 < gulp < 0.7
  }) else panic("no father is eating")

  tree = world.hillside.nest_trees[nest]
  open_card(tab, world, nest)
  expect tab.texts(css(".father dd"))[0] == "is eating what he brought"
  expect fig_by_fathers_bill(tab, tree.facing) >= 2
  run_for(tab, 3500ms)
  expect tab.texts(css(".father dd"))[..2] == ["is at the slit", "silence, 0 s ago"]
  expect fig_by_fathers_bill(tab, tree.facing) == 0
}

test "stripping the trees near a family brings its mother out" {
  set_time_limit(8m)
  tab = open_page(1280, 800)
  tab.set_frame_rate(4)
  expect tab.texts(css(".family h2")) == ["Sealed in"]
  tab.click("Strip nearby")
  tab.click("Fast forward")
  expect becomes_true(
    20s,
    () => tab.is_visible("Two beaks bring figs, but nobody guards the chicks."),
  )
  tab.click("Next")
  expect tab.texts(css(".family h2")) == ["Sealed in"]
}

test "the census counts the mothers, and what has become of their chicks" {
  set_time_limit(8m)
  tab = open_forest()
  var world = Forest.new(1)
  expect tab.texts(css(".census p")) == ["Chicks: 0 fledged, 0 starved, 0 taken by martens"]

  tab.set_frame_rate(4)
  run_for(tab, 20s)
  shown = tab.texts(css(".census li")) + tab.texts(css(".census p"))

  // The page's forest has moved on by about 20 seconds, so it has to match one of these ticks.
  world.advance(19.0)
  expected = List.filled_by(20, _ => {
    world.advance(0.1)
    census_of(world)
  })

  expect expected.has(shown)
}

fn census_of(world: Forest) -> List<Text> {
  (families, tally) = (world.ledger.families, world.chronicle.tally)
  outcomes = world.chronicle.outcomes
  [
    "{families.count(family => family.stage is :sealed | :breaking_out)} mothers sealed in",
    "{families.count(family => family.stage == :helping)} out helping",
    "{families.count(family => family.worst_hunger() >= 85)} nests starving",
    "Chicks: {tally.fledged} fledged, {tally.starved} starved, {tally.taken} taken by martens",
    "{outcomes.count(outcome => outcome == :stayed)} of the last {outcomes.size} mothers stayed",
  ]
}

test "the census says 1 nest starving, and nests for none or two" {
  set_time_limit(8m)
  tab = open_forest()
  hurry(tab, 66s)
  tab.set_frame_rate(4)
  tab.click("Pause")
  var said = List<Text>()
  for _ in 0..24 {
    line = tab.texts(css(".census li"))[2]
    if not said.has(line) { said.push(line) }
    wait(500ms)
  }

  expect said == ["0 nests starving", "1 nest starving", "2 nests starving"]
}

test "a large card gives its nest's record, once there's something to count" {
  set_time_limit(8m)
  tab = open_forest()
  var world = Forest.new(1)
  world.advance(295.0)
  record = Record { broods: 2, stayed: 1, fledged: 5, lost: 1 }
  nest = world.chronicle.records.find(record) else panic("no nest has that record")

  open_card(tab, world, nest)
  tab.resize(1440, 900)
  expect tab.count(css(".family")) == 1 and tab.count(css(".record")) == 0
  hurry(tab, 295s)
  expect tab.texts(css(".record")) == ["She stayed for 1 of 2 broods. 5 chicks fledged, 1 lost."]
  expect tab.texts(css(".stayed"))[0].ends_with(" of the last 100 mothers stayed")
  tab.resize(390, 800)
  expect tab.texts(css(".record, .stayed")) == []
}

test "zooming in enlarges the middle, and a drag slides the forest" {
  set_time_limit(8m)
  tab = open_forest()
  tab.click("Explore")
  tab.click("Zoom in")
  drag(tab, [vec2(700, 150), vec2(500, 550)])
  look(tab)

  // The drag stops at the top edge, so the window's corner is at (700, 0) in the forest.
  expect brightness(color_of(tab, (first_sun - vec2(700, 0)) * 2)) > 680
  expect brightness(color_of(tab, first_sun)) < 680
}

test "two fingers zoom the forest, and don't strip it" {
  set_time_limit(8m)
  (tab, world) = (open_forest(), Forest.new(1))
  ripe = ripe_tree(world)
  crown = pixel_of(world.hillside.fig_trees[ripe].crown)
  (x, y) = (F64(crown.x), F64(crown.y))
  tab.click("Strip")
  tab.finger_down(forest_canvas, x, y, finger: 1)
  tab.finger_down(forest_canvas, x, y - 40.0, finger: 2)
  tab.finger_move(forest_canvas, x, y - 160.0, finger: 2)
  tab.finger_up(finger: 2)
  tab.finger_up(finger: 1)
  expect tab.is_enabled("Zoom out")
  tab.click("Show all")
  run_for(tab, 1500ms)
  expect figs_seen_on(look(tab), world.hillside, ripe) >= 6
}

// A well fed mother's feathers grow by 2% in each of the forest's seconds.
fn feathers_on_card(tab: BrowserTab) -> Int {
  readings(tab, :in_full)[0].strip_suffix("%")?.to_int() else panic("no feathers show")
}

test "the forest's clock runs at four times the pace when hurried, and stops when paused or hidden" {
  set_time_limit(8m)
  (tab, world) = (open_forest(), Forest.new(1))
  var later = copy world
  later.advance(28.0)
  nest = nests_of(world).last_where(nest => {
    gain = later.ledger.families[nest].mother.feathers - world.ledger.families[nest].mother.feathers
    gain == 56 and is_inland(world, nest)
  }) else panic("no mother stays well fed")

  open_card(tab, world, nest)
  start = feathers_on_card(tab)
  wait(3s)
  expect feathers_on_card(tab) == start
  run_for(tab, 5s)
  expect feathers_on_card(tab) == start + 10
  tab.click("Fast forward")
  run_for(tab, 5s)
  expect feathers_on_card(tab) == start + 50

  // Coming back takes one long frame, which is worth a second at this pace.
  tab.click("Pause")
  tab.hide()
  wait(1m)
  tab.show()
  wait(20ms)
  expect start + 50 <= feathers_on_card(tab) <= start + 54
}

test "no clicks or keys make the page panic" {
  set_time_limit(8m)
  open_tab("/").run_random_steps(150)
}

test "keys choose a tool, pause, and open the help" {
  tab = open_tab("/")
  tab.press("s")
  tab.press("p")
  expect tab.attribute("Strip", "aria-pressed") == "true"
  expect tab.attribute("Ripen", "aria-pressed") == "false"
  expect tab.attribute("Pause", "aria-pressed") == "true"
  tab.press("?")
  expect tab.has_text(role(:dialog), "Blue is a hollow that she has left")
  tab.click("Back to the forest")
  expect tab.count(role(:dialog)) == 0
}

test "the help explains feeding, sowing, and the colors on the way to red" {
  tab = open_tab("/")
  tab.click("Help")
  for words_in_help in [
    "takes 5 figs from the nearest fig tree",
    "Feed the family that you're following",
    "Feed can't keep her in once she has started on the wall.",
    "Every 20th who stays",
    "pull it up",
    "Sow strangler figs",
    "Pink or lilac",
  ] {
    expect tab.has_text(role(:dialog), words_in_help)
  }
}

test "the zoom keys work while a button has the focus" {
  tab = open_tab("/")
  tab.press_in("Next", "+")
  expect tab.is_enabled("Zoom out")
  tab.press_in("Next", "0")
  expect tab.is_disabled("Zoom out")
}

test "on a phone the card shows her feathers, the figs and her hungriest chick" {
  set_time_limit(8m)
  (tab, world) = (open_forest(), Forest.new(1))
  nest = nest_where(world, family => {
    family.stage == :sealed and family.worst_hunger() == 34 and family.chicks[0].hunger < 34
  })

  family = world.ledger.families[nest]
  open_card(tab, world, nest)
  (width, height) = each((390, 800), (320, 568), (800, 390))
  expect_panels_to_fit(tab, width, height, :mouse)
  expect tab.texts(css(".family li")) == [
    "Flight feathers {family.mother.feathers}%",
    "Figs in the last 20 s {family.recent.sum()} of {family.evidence().figs_needed} needed",
    "Hungriest chick hunger 34",
  ]
  (bar, tick) = (tab.bounding_boxes(css(".bar"))[2], tab.bounding_box(css(".tick")))
  expect tick.overlaps(bar)
  expect ((tick.x - bar.x) / bar.width * 100.0).round() == F64(family.mother.patience)
  expect tab.texts(css(".father dd")).size == 3 and tab.is_visible(css("#close-up"))
  for button in ["Feed", "Ripen nearby", "Strip nearby", "Next", "Close the card"] {
    tab.click(button)
  }

  expect tab.count(css(".family")) == 0
}
