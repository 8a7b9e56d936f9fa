// What the picture shows, read from its pixels.
import shading { direction }
import test_tabs
import ../helpers {
  brightness, close_in_on, color_at, color_near, color_of, count_red, figs_seen_on, first_sun,
  forsaken_tree, glow_in, hurry, is_black, is_dark_fig, is_inland, is_white, look, nest_where,
  nests_of, open_forest, ripe_tree, strip_every_tree,
}
import ../life/forest { Forest }
import ../rules/ledger { father_of }
import ./figs
import ./inmates
import ./martens

with test_tabs

test "the sun is low over a dark hillside, and then it sets" {
  set_time_limit(8m)
  tab = look(open_forest())
  expect brightness(color_of(tab, first_sun)) > 680
  expect brightness(color_at(tab, vec2(100, 620))) < 150

  hurry(tab, 160s)
  night = color_of(look(tab), first_sun)
  expect brightness(night) < 300 and night.b > night.r
}

test "a fig tree has a green crown, and a nest tree has a brown trunk" {
  set_time_limit(8m)
  tab = look(open_forest())
  world = Forest.new(1)
  trees = world.hillside
  bare = forsaken_tree(world)

  // Passing birds and their trails may cover some of any crown.
  leaves = List.filled_by(12, dot => color_of(tab, figs.place_on(trees.fig_trees[bare], bare, dot)))
  expect leaves.count(leaf => leaf.g > leaf.r and leaf.g > leaf.b + 10) >= 6
  trunk = color_of(
    tab,
    trees.nest_trees[nest_where(world, family => family.stage == :courting)].place(0, 21),
  )
  expect trunk.r > trunk.g
}

test "a ripe tree has orange figs on it" {
  set_time_limit(8m)
  tab = look(open_forest())
  world = Forest.new(1)
  ripe = ripe_tree(world)
  expect figs_seen_on(tab, world.hillside, ripe) >= 6
}

// ## The hollows

test "a hollow is amber with its mother in, blue with her out, and dark when it's empty" {
  set_time_limit(8m)
  (tab, world) = (look(open_forest()), Forest.new(1))
  amber = glow_in(tab, world, family => family.wall == 12 and family.worst_hunger() < 50)
  expect amber.r > 170 and amber.r > amber.g > amber.b and amber.g > 120
  blue = glow_in(tab, world, family => family.stage == :helping and family.worst_hunger() < 50)
  expect blue.b > 170 and blue.b > blue.r + 60
  expect brightness(glow_in(tab, world, family => family.stage == :courting)) < 270
}

test "hollows turn red when the whole forest has been stripped" {
  set_time_limit(8m)
  (tab, world) = (open_forest(), Forest.new(1))
  places = world.hillside.nest_trees[200..260].map(tree => tree.place(2, -11))
  expect count_red(look(tab), places) == 0

  strip_every_tree(tab, world)
  hurry(tab, 56s)
  expect count_red(look(tab), places) > 20
}

test "a sealed mother and her eggs show in the cutaway, behind a wall with a slit" {
  set_time_limit(8m)
  (tab, world) = (open_forest(), Forest.new(1))
  nest = nest_where(world, family => family.wall == 12 and family.chicks[0].life is :egg(2..))
  tree = world.hillside.nest_trees[nest]
  close_in_on(tab, tree.hollow)
  expect is_black(color_near(tab, tree.hollow, tree.place(-4.5, 2.2)))
  expect is_white(color_near(tab, tree.hollow, tree.place(6.2, 8.4)))
  mud = color_near(tab, tree.hollow, tree.place(12, -5.6))
  slit = color_near(tab, tree.hollow, tree.place(11.5, -3.2))
  expect mud.r > mud.b + 40 and slit.b < mud.b
}

test "a mother's tail reaches up the back wall only once her feathers have regrown" {
  set_time_limit(8m)
  (tab, world) = (open_forest(), Forest.new(1))
  for has_regrown in [false, true] {
    nest = nest_where(world, family => {
      feathers = family.mother.feathers
      family.wall == 12 and (if has_regrown { feathers == 100 } else { feathers < 40 })
    })

    tree = world.hillside.nest_trees[nest]
    close_in_on(tab, tree.hollow)
    expect is_white(color_near(tab, tree.hollow, tree.place(-5.7, -8.5))) == has_regrown
    tab.click("Show all")
  }
}

test "a fig shows on its way from the slit to whoever eats it" {
  set_time_limit(8m)
  (tab, world) = (open_forest(), Forest.new(1))
  fig = inmates.figs_being_eaten(world).last_where(fig => {
    nest = world.hillside.nests_around(fig.at)[0]
    tree = world.hillside.nest_trees[nest]
    is_inland(world, nest) and (fig.at - tree.hollow).length() < 9 * tree.scale
  }) else panic("no fig is inside a hollow")

  close_in_on(tab, fig.at)
  expect is_dark_fig(color_near(tab, fig.at, fig.at + vec2(-0.3, 0.3) * fig.radius))
}

test "chicks are pink at first, and a father stands at their slit" {
  set_time_limit(8m)
  (tab, world) = (open_forest(), Forest.new(1))
  nest = nests_of(world).last_where(nest => {
    chick = world.ledger.families[nest].chicks.first() else return false
    is_visited = world.birds[father_of(nest)].is_home(world.time)
    is_visited and chick.is_nestling() and chick.growth < 50 and is_inland(world, nest)
  }) else panic("no father is with small chicks")

  tree = world.hillside.nest_trees[nest]
  close_in_on(tab, tree.hollow)
  chick = color_near(tab, tree.hollow, tree.place(6.2, 8.4))
  expect chick.r > chick.g + 40 and chick.b > 90
  expect is_black(color_near(tab, tree.hollow, tree.place(24.5, 2)))
  expect is_white(color_near(tab, tree.hollow, tree.place(28.8, 9)))
}

// ## The open air

test "a father who's flying home with figs leaves a golden trail" {
  set_time_limit(8m)
  (tab, world) = (open_forest(), Forest.new(1))
  trail = world.trails.last_where(trail => {
    is_father = trail.parent % 2 == 0 and is_inland(world, trail.parent / 2)
    is_father
      and trail.is_laden
      and trail.flight.seconds > 3
      and 0.6 < trail.flight.progress(world.time) < 0.8
  }) else panic("no father is on his way home")

  progress = trail.flight.progress(world.time)
  bird = trail.flight.arc.point(progress)
  close_in_on(tab, bird)

  // Trails pass behind hollows and other birds, so a few of these places may be covered.
  behind = List.filled_by(10, k => trail.flight.arc.point(progress - 0.1 - F32(k) * 0.015))
  colors = behind.map(at => color_near(tab, bird, at))
  expect colors.count(gold => gold.r > 170 and gold.r > gold.g > gold.b) >= 6

  heading = trail.flight.arc.heading(progress)
  along_bird = List.filled_by(40, k => color_near(tab, bird, bird + heading * (F32(k) - 20)))
  expect along_bird.any(is_black) and along_bird.any(is_white)
}

test "a marten has a golden coat and a dark rump" {
  set_time_limit(8m)
  (tab, world) = (open_forest(), Forest.new(1))
  marten = world.martens.last_where(marten => is_inland(world, marten.nest)) else panic("no marten")
  pose = martens.pose_of(marten, world)
  close_in_on(tab, pose.at)
  forward = direction(pose.tilt) * vec2(pose.facing, 1) * pose.scale
  coat = color_near(tab, pose.at, pose.at + forward * 3)
  expect coat.r > 190 and coat.g > 150 and coat.b < 110
  rump = color_near(tab, pose.at, pose.at - forward * 6.5)
  expect brightness(rump) < 150 and rump.r > rump.b
}

test "a fledgling shows on its way to the sky" {
  set_time_limit(8m)
  (tab, world) = (open_forest(), Forest.new(1))
  young = effects.Effects.of(world).fledglings.last_where(bird => {
    bird.pose.scale > 0.6 and 150 < bird.pose.at.x < 1850 and bird.pose.at.y < 1000
  }) else panic("no chick has just fledged")

  close_in_on(tab, young.pose.at)
  forward = direction(young.pose.tilt) * vec2(young.pose.facing, 1) * young.pose.scale
  expect is_white(color_near(tab, young.pose.at, young.pose.at - forward * 7.8))
}
