// What the card says and shows of a family.
import shading { vec2 }
import test_tabs { BrowserTab, css }
import ../helpers {
  color_of, hurry, is_dark_fig, is_inland, is_white, look, nest_where, nests_of, open_card,
  open_forest, readings, run_for, touch_at,
}
import ../life/chronicle { Record }
import ../life/forest { Forest }
import ../rules/ledger { father_of }
import ./layouts { expect_panels_to_fit }

with test_tabs

test "a click on a hollow opens a card with its close-up, and with what each parent knows" {
  set_time_limit(8m)
  (tab, world) = (open_forest(), Forest.new(1))
  nest = nest_where(world, family => {
    family.wall == 12 and family.mother.feathers < 90 and family.chicks[0].is_nestling()
  })

  (family, tree) = (world.ledger.families[nest], world.hillside.nest_trees[nest])
  open_card(tab, world, nest)
  expect tab.texts(css(".family header > *"))
    == ["Sealed in", "She can't leave until her feathers have regrown."]
  expect readings(tab, :in_full)[..3] == [
    "{family.mother.feathers}%",
    "{family.recent.sum()} of {family.evidence().figs_needed} needed",
    "hunger {family.chicks[0].hunger}",
  ]
  heard = words.sound_of(world.ledger.parents[father_of(nest)].heard)
  expect tab.texts(css(".father dd"))[1].starts_with(heard)

  // The close-up is 42 of the tree's units high, and its middle is 10 toward the slit.
  box = look(tab).bounding_box(css("#close-up"))
  unit = box.height / 42.0
  x = box.width / 2.0 - F64(tree.facing) * 8.0 * unit
  glow = tab.color_at(css("#close-up"), x, box.height / 2.0 - 11.0 * unit)
  expect glow.r > 190 and glow.r > glow.g > glow.b
  expect is_white(color_of(tab, tree.place(0, -27)))
}

test "the card has a row for each of the brood, whether it's an egg, a chick or gone" {
  set_time_limit(8m)
  tab = open_forest()
  labels = css(".signs li > :first-child")
  touch_at(tab, vec2(95, 377))
  expect tab.texts(labels)[..2] == ["Flight feathers", "Figs in the last 20 s"]
  expect tab.texts(labels)[2..]
    == ["Fledged", "Chick, 95% grown", "Chick, 88% grown", "Taken by a marten"]
  touch_at(tab, vec2(535, 351))
  expect tab.texts(labels)[2..] == ["Chick, 10% grown", "Chick, 4% grown", "Egg", "Egg"]
  touch_at(tab, vec2(751, 374))
  expect tab.texts(css(".family h2")) == ["An empty hollow"]
  expect tab.texts(css(".family li")) == ["Fledged", "Fledged", "Fledged", "Fledged"]
}

test "the card sets what an absent father last heard beside what there is to hear now" {
  set_time_limit(8m)
  (tab, world) = (open_forest(), Forest.new(1))
  nest = nests_of(world).last_where(nest => {
    (family, beak) = (world.ledger.families[nest], world.ledger.parents[father_of(nest)])
    is_gathering = world.birds[father_of(nest)].errand is :gather_at(_)
    is_clamoring = begging_of(family) == :clamor
    is_gathering and is_clamoring and beak.heard == :calling and is_inland(world, nest)
  }) else panic("no father is behind the news")

  open_card(tab, world, nest)
  seconds = (world.time - world.birds[father_of(nest)].listened_at).to_int_clamped()
  expect seconds > 0
  expect tab.texts(css(".father dd"))
    == ["is in a fig tree", "calling, {seconds} s ago", "a clamor"]
}

test "no bar is red while too few figs have come but no chick is hungry" {
  set_time_limit(8m)
  (tab, world) = (open_forest(), Forest.new(1))
  nest = nest_where(world, family => {
    is_short = family.recent.sum() < family.evidence().figs_needed
    family.stage == :sealed and is_short and 0 < family.worst_hunger() < 30
  })

  open_card(tab, world, nest)
  expect tab.has_text(css(".signs"), "Figs in the last 20 s")
  expect tab.texts(css(".signs .bad")) == []
}

// How much of the air in front of a perched father's head has a fig's color in the close-up.
fn fig_by_fathers_bill(tab: BrowserTab, facing: F32) -> Int {
  box = look(tab).bounding_box(css("#close-up"))
  unit = box.height / 42.0
  colors = List.filled_by(25, k => {
    x = box.width / 2.0 + F64(facing) * F64(6 + k % 5) * unit
    tab.color_at(css("#close-up"), x, box.height / 2.0 - F64(4 + k / 5) * unit)
  })

  colors.count(is_dark_fig)
}

test "a father swallows a fig in the close-up of an empty hollow, and the card says so" {
  set_time_limit(8m)
  (tab, world) = (open_forest(), Forest.new(1))
  nest = nests_of(world).last_where(nest => {
    is_inland(world, nest) and world.swallowing(father_of(nest)) is some(gulp) and 0.3 < gulp < 0.7
  }) else panic("no father is eating")

  tree = world.hillside.nest_trees[nest]
  open_card(tab, world, nest)
  expect tab.texts(css(".father dd"))[0] == "is eating what he brought"
  expect fig_by_fathers_bill(tab, tree.facing) >= 2
  run_for(tab, 3500ms)
  expect tab.texts(css(".father dd"))[..2] == ["is at the slit", "silence, 0 s ago"]
  expect fig_by_fathers_bill(tab, tree.facing) == 0
}

test "a large card gives its nest's record, once there's something to count" {
  set_time_limit(8m)
  tab = open_forest()
  var world = Forest.new(1)
  world.advance(295.0)
  record = Record { broods: 2, stayed: 1, fledged: 5, lost: 1 }
  nest = world.chronicle.records.find(record) else panic("no nest has that record")

  open_card(tab, world, nest)
  tab.resize(1440, 900)
  expect tab.count(css(".family")) == 1 and tab.count(css(".record")) == 0
  hurry(tab, 295s)
  expect tab.texts(css(".record")) == ["She stayed for 1 of 2 broods. 5 chicks fledged, 1 lost."]
  expect tab.texts(css(".stayed"))[0].ends_with(" of the last 100 mothers stayed")
  tab.resize(390, 800)
  expect tab.texts(css(".record, .stayed")) == []
}

test "on a phone the card shows her feathers, the figs and her hungriest chick" {
  set_time_limit(8m)
  (tab, world) = (open_forest(), Forest.new(1))
  nest = nest_where(world, family => {
    family.stage == :sealed and family.worst_hunger() == 34 and family.chicks[0].hunger < 34
  })

  family = world.ledger.families[nest]
  open_card(tab, world, nest)
  (width, height) = each((390, 800), (320, 568), (800, 390))
  expect_panels_to_fit(tab, width, height, :mouse)
  expect tab.texts(css(".family li")) == [
    "Flight feathers {family.mother.feathers}%",
    "Figs in the last 20 s {family.recent.sum()} of {family.evidence().figs_needed} needed",
    "Hungriest chick hunger 34",
  ]
  (bar, tick) = (tab.bounding_boxes(css(".bar"))[2], tab.bounding_box(css(".tick")))
  expect tick.overlaps(bar)
  expect ((tick.x - bar.x) / bar.width * 100.0).round() == F64(family.mother.patience)
  expect tab.texts(css(".father dd")).size == 3 and tab.is_visible(css("#close-up"))
  for button in ["Feed", "Ripen nearby", "Strip nearby", "Next", "Close the card"] {
    tab.click(button)
  }

  expect tab.count(css(".family")) == 0
}
