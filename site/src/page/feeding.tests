// Feeding by hand, as the viewer does it on the page.
import shading { direction, vec2 }
import test_tabs { css, wait }
import ../helpers {
  brightness, color_of, look, nest_where, notices, open_card, open_forest, open_paused, readings,
  run_for, seeds_shown, settle, strip_every_tree, touch_at,
}
import ../life/forest { Forest }

with test_tabs

// A sealed mother with two hungry chicks. Her own hunger is 58, so she takes some of each handful.
fn pair_of_chicks(world: Forest) -> Size {
  nest_where(world, family => {
    has_two = family.chicks.size == 2 and family.chicks.all(chick => chick.hunger > 36)
    family.stage == :sealed and has_two
  })
}

test "Feed and h each give the family a handful while paused, and with no card h does nothing" {
  set_time_limit(8m)
  (tab, world) = (open_forest(), Forest.new(1))
  nest = pair_of_chicks(world)
  open_card(tab, world, nest)
  expect readings(tab, :in_full)[1..] == ["5 of 9 needed", "hunger 50", "hunger 45"]
  tab.click("Feed")
  expect readings(tab, :in_full)[1..] == ["10 of 9 needed", "hunger 26", "hunger 21"]
  tab.press("h")
  expect readings(tab, :in_full)[1..] == ["15 of 9 needed", "hunger 2", "hunger 9"]
  expect seeds_shown(tab) == 3 and notices(tab) == []

  card = tab.texts(css(".family"))
  tab.click("Close the card")
  screen = tab.screen()
  tab.press("h")
  expect tab.screen() == screen
  open_card(tab, world, nest)
  expect tab.texts(css(".family")) == card
}

test "a mother who's fed as she breaks out is said to have made up her mind, and she leaves" {
  set_time_limit(8m)
  tab = open_paused(1440, 900)
  touch_at(tab, vec2(1034, 624))
  said: List<Text> = ["Breaking out", "Too little came. She has made up her mind to help."]
  expect tab.texts(css(".family header > *")) == said
    and readings(tab, :in_full)[1] == "11 of 15 needed"
  for _ in 0..4 { tab.press("h") }
  expect tab.texts(css(".family header > *")) == said
    and readings(tab, :in_full)[1] == "31 of 15 needed"
  run_for(tab, 4s)
  expect tab.texts(css(".family h2")) == ["The mother is out"]
}

test "the tree that a handful came from and the hollow both ripple, and settle while paused" {
  set_time_limit(8m)
  (tab, world) = (open_forest(), Forest.new(1))
  (trees, nest) = (world.hillside, pair_of_chicks(world))
  home = trees.nest_trees[nest]
  source = trees.fig_trees[trees.fig_trees_near(nest).filter(k => world.ledger.crops[k] > 0)[0]]
  open_card(tab, world, nest)
  tab.hover("Feed")

  // A ripple is 60% of its full size after 0.4 seconds.
  places = [(source.crown, source.scale * 78), (home.hollow, home.scale * 33)].flat_map(
    ((at, radius)) => List.filled_by(6, k => at + direction(F32(k) + 3) * radius)
  )
  look(tab)
  before = places.map(at => brightness(color_of(tab, at)))
  tab.press("h")
  wait(366ms)
  look(tab)
  for k, at in places { expect brightness(color_of(tab, at)) > before[k] + 100 }
  settle(tab)
  look(tab)
  expect places.map(at => brightness(color_of(tab, at))) == before
}

test "Feed says why it gave nothing, to an empty hollow or from a bare forest" {
  set_time_limit(8m)
  (tab, world) = (open_forest(), Forest.new(1))
  open_card(tab, world, nest_where(world, family => family.stage == :courting))
  for _ in 0..2 { tab.click("Feed") }
  expect notices(tab) == ["Nobody is inside to feed"]
  open_card(tab, world, pair_of_chicks(world))
  tab.click("Feed")
  expect notices(tab) == []

  before = readings(tab, :in_full)
  strip_every_tree(tab, world)
  tab.click("Feed")
  expect notices(tab) == ["No tree has a fig to give"] and readings(tab, :in_full) == before
}
