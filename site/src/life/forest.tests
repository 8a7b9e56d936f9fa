import ../rules/chick { Chick, Life }
import ../rules/family { family_with, with_chicks, with_mother_out }
import ../rules/ledger { with_family }
import ../rules/provider { Begging }

fn Forest.chicks_that_are(self, life: Life) -> Int {
  @ledger.families.sum(family => family.chicks.count(chick => chick.life == life))
}

fn Forest.mothers_helping(self) -> Int {
  @ledger.families.count(family => family.stage == :helping)
}

// Keeps every fig tree full, or bare, for this long.
fn Forest.hold_trees(edit self, seconds: Int, are_ripe: Bool) {
  for _ in 0..seconds {
    for tree in 0..@hillside.fig_trees.size {
      if are_ripe { @ripen(tree) } else { @strip(tree) }
    }

    @advance(1.0)
  }
}

test "left alone, the forest always has mothers inside and out, and few chicks starve" {
  set_time_limit(120s)
  var forest = Forest.new(each(1..=3))
  for _ in 0..30 {
    expect forest.ledger.families.count(family => family.stage == :sealed) > 80
    expect forest.mothers_helping() > 15
    expect forest.chicks_that_are(:starved) * 5 < forest.chicks_that_are(:nestling)
    forest.advance(30.0)
  }
}

type Trees = ripened | left_alone | stripped

data Choice { eggs: Int, has_stayed: Bool }

// For each mother who starts on the wall in 900 seconds, whether she stayed to raise her brood.
fn Forest.choices(edit self, trees: Trees) -> List<Choice> {
  var choices = List<Choice>()
  for _ in 0..900 {
    before = copy @ledger.families
    if trees == :left_alone { @advance(1.0) } else { @hold_trees(1, are_ripe: trees == :ripened) }
    for nest, family in before {
      if family.is_mother_inside() {
        expect @ledger.families[nest].chicks.all(chick => chick.life != :starved)
      }

      if family.stage != :sealed or @ledger.families[nest].stage == :sealed { continue }
      young = family.chicks.filter(chick => chick.is_in_nest())
      has_stayed = not young.is_empty() and young.all(chick => chick.is_grown())
      choices.push(Choice { eggs: family.chicks.size, has_stayed })
    }
  }

  expect choices.size > 1500
  choices
}

fn percent_staying(choices: [Choice]) -> Int {
  choices.count(choice => choice.has_stayed) * 100 / choices.size
}

// For clutches of 2, 3 and 4 eggs, in three forests together.
fn percent_staying_by_clutch(trees: Trees) -> List<Int> {
  var choices = List<Choice>()
  for seed in 1..=3 {
    var forest = Forest.new(seed)
    choices.append(forest.choices(trees))
  }

  [2, 3, 4].map(eggs => percent_staying(choices.filter(choice => choice.eggs == eggs)))
}

test "about half the mothers stay in plenty, under a fifth if left alone, and almost none in famine" {
  set_time_limit(120s)
  var plenty = Forest.new(each(1..=3))
  var usual = copy plenty, famine = copy plenty
  expect 45 <= percent_staying(plenty.choices(:ripened)) <= 55
  expect 15 <= percent_staying(usual.choices(:left_alone)) < 20
  expect percent_staying(famine.choices(:stripped)) == 0
  expect plenty.chronicle.tally.starved == 0
}

// README.md gives these figures.
test "the larger her clutch, the less often a mother stays" {
  set_time_limit(120s)
  expect percent_staying_by_clutch(:ripened) == [81, 54, 14]
  expect percent_staying_by_clutch(:left_alone) == [37, 15, 1]
  expect percent_staying_by_clutch(:stripped) == [0, 0, 0]
}

test "70 seconds of famine have far more mothers out, and chicks starved, than 70 of plenty" {
  var plenty = Forest.new(1), famine = Forest.new(1)
  plenty.hold_trees(70, are_ripe: true)
  famine.hold_trees(70, are_ripe: false)
  expect plenty.mothers_helping() * 4 < famine.mothers_helping()
  expect plenty.chicks_that_are(:starved) * 10 < famine.chicks_that_are(:starved)
}

test "the forest recovers from a long famine" {
  var forest = Forest.new(1)
  forest.hold_trees(300, are_ripe: false)
  expect forest.chicks_that_are(:fledged) == 0
  forest.advance(400.0)
  expect forest.chicks_that_are(:fledged) > 50
}

test "a father who's away acts the same whatever happens at home, until he's back at the slit" {
  var calm = Forest.new(1)
  calm.hold_trees(30, are_ripe: true)
  nest = List.filled_by(calm.nests.size, n => n).first_where(n => {
    calm.ledger.families[n].mother.feathers < 20 and not calm.birds[father_of(n)].is_home(calm.time)
  }) else panic("some mother has only just been sealed in")

  var hungry = copy calm
  for _ in 0..50 { hungry.ledger.pass_second(nest) }
  father = father_of(nest)
  while calm.birds[father].errand != :set_out {
    expect hungry.birds[father].flight == calm.birds[father].flight
    expect hungry.birds[father].errand == calm.birds[father].errand
    expect hungry.ledger.parents[father] == calm.ledger.parents[father]
    calm.advance(0.1)
    hungry.advance(0.1)
  }

  expect Int(hungry.ledger.parents[father].heard) > Int(calm.ledger.parents[father].heard)
}

test "a bird listens and hands over only at its own slit, and a sealed mother stays put" {
  var forest = Forest.new(1)
  for _ in 0..600 {
    before = copy forest.ledger.parents
    forest.advance(0.1)
    for parent, beak in forest.ledger.parents {
      bird = forest.birds[parent]
      is_at_slit = bird.flight.arc.to == bird.home and not bird.is_flying(forest.time + 0.001)
      if beak.heard != before[parent].heard or beak.load < before[parent].load { expect is_at_slit }
      if not forest.is_outside(parent) { expect is_at_slit and beak.load == 0 }
    }
  }
}

// How many laden flights have lately begun in a tree's crown.
fn Forest.fan_from(self, number: Size) -> Int {
  tree = @hillside.fig_trees[number]
  @trails.count(
    trail => trail.is_laden and (trail.flight.arc.from.at - tree.crown).length() < 45 * tree.scale
  )
}

test "ripening a tree opens a fan of flights from it, and stripping it closes the fan" {
  var forest = Forest.new(1)
  forest.hold_trees(40, are_ripe: false)
  expect forest.fan_from(25) == 0
  forest.ripen(25)
  forest.advance(20.0)
  expect forest.fan_from(25) > 15
  forest.strip(25)
  forest.advance(40.0)
  expect forest.fan_from(25) == 0
}

test "martens take chicks, but only from hollows that the mother has left" {
  var forest = Forest.new(1)
  for _ in 0..3000 {
    before = copy forest.ledger.families
    forest.advance(0.1)
    for nest, family in forest.ledger.families {
      taken_before = before[nest].chicks.count(chick => chick.life == :taken)
      if family.chicks.count(chick => chick.life == :taken) <= taken_before { continue }
      expect family.stage == :helping
      expect forest.martens.any(marten => marten.nest == nest and marten.step == :leaving(true))
    }
  }

  tally = forest.chronicle.tally
  expect 10 < tally.taken < tally.fledged / 5
}

// ## Empty hollows

// What became of one load of figs, and how many ticks after the first each left the beak.
data Visit { load: Int, delivered: Int, eaten: Int, ticks: List<Int>, heard: Begging }

// Follows a parent who's flying home alone, until it has listened.
fn Forest.visit_of(edit self, parent: Size) -> Visit {
  (nest, before) = (nest_of(parent), copy @ledger)
  var ticks = List<Int>()
  while @birds[parent].errand == :feed_family {
    load = @ledger.parents[parent].load
    @advance(0.0625)
    if @ledger.parents[parent].load < load { ticks.push(@ticks) }
  }

  Visit {
    load: before.parents[parent].load,
    delivered: @ledger.families[nest].delivered - before.families[nest].delivered,
    eaten: @ledger.eaten_on_perch[parent] - before.eaten_on_perch[parent],
    ticks: ticks.map(tick => tick - ticks[0]),
    heard: @ledger.parents[parent].heard,
  }
}

fn Forest.is_about_to_land(self, parent: Size, load: Int) -> Bool {
  bird = @birds[parent]
  bird.is_flying(@time) and bird.is_home(@time + 0.1) and @ledger.parents[parent].load == load
}

test "a father who lands with 4 figs after the last chick has flown eats them, and hears silence" {
  var forest = Forest.new(1)
  for _ in 0..3000 {
    forest.advance(0.1)
    for nest in 0..forest.nests.size {
      if not forest.is_about_to_land(father_of(nest), load: 4) { continue }
      if forest.ledger.families[nest].chicks.any(chick => chick.life != :fledged) { continue }
      expect forest.visit_of(father_of(nest))
        == Visit { load: 4, delivered: 0, eaten: 4, ticks: [0, 5, 10, 15], heard: :silence }
      return
    }
  }

  panic("no father came too late")
}

test "a mother whose last chick flies after the first of her 3 figs eats the other 2" {
  var forest = Forest.new(1)
  for _ in 0..9000 {
    forest.advance(0.1)
    for nest in 0..forest.nests.size {
      if not forest.is_about_to_land(mother_of(nest), load: 3) { continue }
      if forest.ledger.parents[father_of(nest)].load > 0 { continue }
      [chick] =
        forest.ledger.families[nest].chicks.filter(young => young.is_in_nest()) else continue
      ticks_to_turn = (nest - forest.ticks).floor_mod(ticks_a_second)
      if not chick.is_grown() or ticks_to_turn is not 3..=5 { continue }
      expect forest.visit_of(mother_of(nest))
        == Visit { load: 3, delivered: 1, eaten: 2, ticks: [0, 5, 10], heard: :silence }
      return
    }
  }

  panic("no chick flew in the middle of a meal")
}

// ## Time

// The seconds until the nest's last egg hatches.
fn Forest.hatching_in(self, nest: Size) -> Int? {
  :egg(seconds) = (try @ledger.families[nest].chicks.last()).life else return none
  seconds
}

test "every pair nests, and its eggs keep time with the forest's clock" {
  var forest = Forest.new(1), timed = Set<Int>()
  for _ in 0..300 {
    before = List.filled_by(forest.nests.size, nest => forest.hatching_in(nest))
    forest.advance(1.0)
    for nest, seconds in before {
      if seconds is not some(1..) { continue }
      expect forest.hatching_in(nest) == seconds.map(left => left - 1)
      timed.add(nest)
    }
  }

  expect timed.size == forest.nests.size
}

// In a lean season a father may find nothing in all the time that his mate is inside.
test "every pair goes on nesting, and every father feeds most of his broods" {
  set_time_limit(120s)
  var forest = Forest.new(each(1..=3))
  var broods = forest.nests.map(_ => 0), unfed = forest.nests.map(_ => 0)
  var delivered_before = forest.nests.map(_ => 0)
  for _ in 0..900 {
    before = copy forest.ledger.families
    forest.advance(1.0)
    for nest, family in forest.ledger.families {
      match (before[nest].stage, family.stage) {
        (:courting, :sealed) => {
          broods[nest] += 1
          delivered_before[nest] = family.delivered
        }
        (:sealed, :breaking_out) if family.delivered == delivered_before[nest] => unfed[nest] += 1
        else => {}
      }
    }
  }

  for nest, count in broods { expect count >= 4 and unfed[nest] * 2 < count }
  expect unfed.sum() * 40 < broods.sum()
}

test "the forest is the same however its time is cut into frames" {
  var whole = Forest.new(1)
  var cut = copy whole
  frames_a_second = each(1, 4, 64)
  whole.advance(20.0)
  for _ in 0..20 * frames_a_second { cut.advance(1.0 / F64(frames_a_second)) }
  expect cut.ledger == whole.ledger and cut.trails == whole.trails and cut.martens == whole.martens
}

// ## What a father knows

// The same forest, but that every family has gone without figs for `seconds`, and been raided.
fn Forest.with_troubled_homes(self, seconds: Int) -> Forest {
  var troubled = self
  for nest in 0..@nests.size {
    for _ in 0..seconds { troubled.ledger.pass_second(nest) }
    for _ in 0..2 { _ = troubled.ledger.suffer_raid(nest) }
  }

  troubled
}

fn Forest.sow_three(edit self, seconds_ago: F64) {
  for nest in [40, 150, 260] { expect @sow(nest) == :sown }
  @advance(seconds_ago)
}

// The two forests are compared for one tick at a time. After that their mothers would pick
// different figs, which a father can see.
test "no father who's away acts on what has happened at home, whatever he's doing" {
  set_time_limit(120s)
  var forest = Forest.new(each(1, 2)), fathers = Set<Int>()
  if each(false, true) { forest.sow_three(seconds_ago: 45.0) }
  for round in 0..200 {
    // A gap of three ticks comes to each nest's turn in the end.
    forest.advance(0.2)
    var troubled = forest.with_troubled_homes(seconds: [1, 10, 40, 90][round / 50])
    forest.advance(0.1)
    troubled.advance(0.1)
    for nest in 0..forest.nests.size {
      father = father_of(nest)
      bird = forest.birds[father]
      if bird.is_home(forest.time + 0.001) { continue }
      expect troubled.birds[father].flight == bird.flight
      expect troubled.birds[father].errand == bird.errand
      expect troubled.ledger.parents[father] == forest.ledger.parents[father]
      fathers.add(father)
    }
  }

  expect fathers.size > 250
}

test "the trees fruit at the same times, whatever happens in the hollows" {
  var calm = Forest.new(1)
  if each(false, true) { calm.sow_three(seconds_ago: 0.0) }
  var troubled = calm.with_troubled_homes(seconds: 10)
  calm.advance(120.0)
  troubled.advance(120.0)
  expect troubled.ledger.families != calm.ledger.families
  expect troubled.orchard.cycles == calm.orchard.cycles
}

// ## Guarding the nest

// Lets time pass until some chicks are behind a wall of their own, with just these parents there.
fn Forest.wait_for_nest(edit self, is_father_home: Bool, is_mother_home: Bool) -> Size {
  for _ in 0..600 {
    for nest, family in @ledger.families {
      is_wanted = family.stage == :helping
        and family.wall == 6
        and family.chicks.any(chick => chick.is_in_nest())
        and @birds[father_of(nest)].is_home(@time) == is_father_home
        and @birds[mother_of(nest)].is_home(@time) == is_mother_home
      if is_wanted { return nest }
    }

    @advance(0.5)
  }

  panic("there's no such nest")
}

test "a marten is driven off by either parent on the perch, and claws at the wall if both are away" {
  var forest = Forest.new(1)
  (is_father_home, is_mother_home) = (each(false, true), each(false, true))
  nest = forest.wait_for_nest(is_father_home, is_mother_home)
  raider = forest.next_step_of(Marten { nest, step: :clawing }, forest.time)
  is_guarded = is_father_home or is_mother_home
  expect raider.step == (if is_guarded { :leaving(false) } else { :clawing })
  expect forest.ledger.families[nest].wall == (if is_guarded { 6 } else { 3 })
}

test "every marten goes from nest to nest along its own terrace" {
  var forest = Forest.new(1)
  first = copy forest.martens
  var visited = first.map(_ => Set<Size>())
  for _ in 0..120 {
    forest.advance(1.0)
    for k, prowler in forest.martens {
      trees = forest.hillside.nest_trees
      expect trees[prowler.nest].terrace == trees[first[k].nest].terrace
      visited[k].add(prowler.nest)
    }
  }

  expect visited.size == 14 and visited.all(nests => nests.size >= 3)
  terraces = Set.of(first.map(prowler => forest.hillside.nest_trees[prowler.nest].terrace))
  expect terraces.size == forest.hillside.terraces.size
}

// ## What the page is given to show

test "both parents perch at their own hollow, on the side of the slit" {
  forest = Forest.new(each(1..=3))
  for parent, bird in forest.birds {
    tree = forest.hillside.nest_trees[parent / 2]
    offset = (bird.home.at - tree.hollow) / tree.scale
    expect 20 < offset.x * tree.facing < 35 and 0 < offset.y < 5
  }
}

test "the counts begin when the page opens, and then miss no mother or chick" {
  set_time_limit(120s)
  var forest = Forest.new(1)
  expect forest.chronicle.outcomes.is_empty()
  expect forest.chronicle.records.all(record => record == chronicle.Record {})

  choices = forest.choices(:left_alone)
  (records, tally) = (forest.chronicle.records, forest.chronicle.tally)
  expect records.sum(record => record.broods) == choices.size
  expect records.sum(record => record.stayed) == choices.count(choice => choice.has_stayed)
  expect records.sum(record => record.fledged) == tally.fledged
  expect records.sum(record => record.lost) == tally.starved + tally.taken
  expect forest.chronicle.outcomes.size == 100
}

test "every fig tree fruits, and is bare again" {
  var forest = Forest.new(1), fruited = Set<Int>(), emptied = Set<Int>()
  for _ in 0..400 {
    forest.advance(1.0)
    for tree, crop in forest.ledger.crops {
      if crop > 0 { fruited.add(tree) } else if fruited.has(tree) { emptied.add(tree) }
    }
  }

  expect emptied.size == forest.hillside.fig_trees.size
}

test "a meal is shown for each fig that leaves a beak, and goes to one who ate" {
  var forest = Forest.new(1), meals = 0
  for _ in 0..200 {
    before = copy forest
    forest.advance(0.1)
    for nest, family in forest.ledger.families {
      (earlier, meal) = (before.ledger.families[nest], forest.nests[nest].meals.last())
      is_new = meal != before.nests[nest].meals.last()
      expect is_new == [father_of(nest), mother_of(nest)].any(
        parent => forest.ledger.parents[parent].load < before.ledger.parents[parent].load
      )
      if not is_new { continue }
      meals += 1
      expect match meal?.eater else panic("the meal has gone") {
        :inside(:mother) => family.mother.figs_eaten > earlier.mother.figs_eaten
        :inside(:chick(k)) => family.chicks[k].figs_eaten > earlier.chicks[k].figs_eaten
        :on_perch(parent) =>
          forest.ledger.eaten_on_perch[parent] > before.ledger.eaten_on_perch[parent]
      }
    }
  }

  expect meals > 1000
}

test "the history gains a census every two seconds, and then drops its oldest" {
  var forest = Forest.new(1)
  expect forest.history.size == 85
  forest.advance(11.875)
  before = copy forest.history
  forest.advance(0.0625)
  newest = Census.of(forest.ledger.families)
  expect before.size == history_length and forest.history == before
  forest.advance(0.0625)
  expect forest.history == before[1..] + [newest]
}

// ## Seeds and stranglers

// These figures are from the program as it was before there were seeds.
test "a forest that's never sown lives as it always did" {
  var forest = Forest.new(1)
  forest.advance(600.0)
  (figs, tally) = (forest.ledger, forest.chronicle.tally)
  expect (figs.ripened, figs.fallen, figs.eaten_on_perch.sum()) == (95476, 28362, 6905)
  expect figs.families.sum(family => family.delivered) == 56142
  expect (tally.fledged, tally.starved, tally.taken) == (2826, 27, 227)
}

test "the seeds follow the mothers who have stayed since the page opened" {
  set_time_limit(120s)
  var forest = Forest.new(1), stayed = 0
  while stayed < 400 {
    expect forest.stranglers.seeds == min(3 + stayed / 20, 20)
    forest.advance(1.0)
    stayed = forest.chronicle.records.sum(record => record.stayed)
  }

  expect forest.stranglers.seeds == 20
}

// The number of the fig tree that stands over a nest.
pub fn strangler_at(forest: Forest, nest: Size) -> Size {
  forest.hillside.fig_trees.find_where(tree => tree.host == nest) else panic("none has grown there")
}

// The same forest, with this many seeds in all.
pub fn with_seeds(forest: Forest, seeds: Int) -> Forest {
  var rich = forest
  while rich.stranglers.seeds < seeds { rich.stranglers.count_stay() }
  rich
}

// The same forest at the same moment, but that its saplings have had their time.
pub fn with_saplings_grown(forest: Forest) -> Forest {
  var later = forest
  later.grow_saplings(forest.time + 60.0)
  later
}

// Whether the two have the same families, birds, martens, trees and figs.
fn Forest.is_like(self, other: Forest) -> Bool {
  @ledger == other.ledger
    and @birds.map(bird => (bird.errand, bird.flight))
      == other.birds.map(bird => (bird.errand, bird.flight))
    and @martens == other.martens
    and @hillside == other.hillside
    and @orchard.cycles == other.orchard.cycles
}

test "a sapling changes nothing for 59 seconds, and after 61 is a fig tree that's ripening" {
  var plain = Forest.new(1)
  plain.advance(each(0.0, 0.05, 0.95))
  var sown = copy plain
  expect sown.sow(150) == :sown
  plain.advance(59.0)
  sown.advance(59.0)
  expect sown.is_like(plain)

  sown.advance(0.99)
  expect sown.stranglers.plots[150] is :sapling(_) and sown.hillside == plain.hillside
  sown.advance(1.01)
  expect sown.stranglers.plots[150] == :grown
  tree = strangler_at(sown, 150)
  expect tree == plain.hillside.fig_trees.size and sown.ledger.crops[tree] <= 32
  sown.advance(10.0)
  expect sown.ledger.crops[tree] > 100
}

test "a sapling doesn't grow while the forest stands still" {
  var forest = Forest.new(1)
  expect forest.sow(150) == :sown
  forest.stand_still(120.0)
  forest.advance(59.0)
  expect forest.stranglers.plots[150] is :sapling(_)
}

test "a sapling that's pulled up and sown again starts afresh" {
  var forest = Forest.new(1)
  expect forest.sow(150) == :sown
  forest.advance(50.0)
  expect forest.sow(150) == :pulled_up and forest.sow(150) == :sown
  forest.advance(59.0)
  expect forest.stranglers.plots[150] is :sapling(_)
  forest.advance(2.0)
  expect forest.stranglers.plots[150] == :grown
}

test "a grown strangler can be ripened and stripped, but not pulled up" {
  var forest = Forest.new(1)
  expect forest.sow(150) == :sown
  forest.advance(61.0)
  tree = strangler_at(forest, 150)
  forest.ripen(tree)
  expect forest.ledger.crops[tree] == 300
  before = copy forest
  expect forest.sow(150) == :already_grown
  expect forest.is_like(before) and forest.stranglers == before.stranglers
  forest.strip(tree)
  expect (forest.ledger.crops[tree], forest.ledger.fallen) == (0, before.ledger.fallen + 300)
}

test "stranglers fruit again and again, birds pick from them, and the families below nest on" {
  set_time_limit(120s)
  var forest = with_seeds(Forest.new(1), 20)
  nests = List.filled_by(20, k => Size(k * 14))
  for nest in nests { expect forest.sow(nest) == :sown }
  forest.advance(61.0)
  trees = nests.map(nest => strangler_at(forest, nest))
  for _ in 0..3 {
    var fruited = Set<Size>(), emptied = Set<Size>(), visited = Set<Size>()
    for _ in 0..400 {
      forest.advance(1.0)
      for tree in trees {
        if forest.ledger.crops[tree] > 0 { fruited.add(tree) } else { emptied.add(tree) }
        if forest.birds.any(bird => bird.errand == :gather_at(tree)) { visited.add(tree) }
      }
    }

    expect (fruited.size, emptied.size, visited.size) == (20, 20, 20)
  }

  expect nests.all(nest => forest.chronicle.records[nest].broods >= 6)
}

fn Forest.places_to_sow(self) -> List<Size> { @stranglers.places_to_sow(@hillside) }

// How far a nest's hollow is from the nearest fig tree or sapling, in a bird's own units.
fn Forest.distance_to_figs(self, nest: Size) -> F32 {
  home = @hillside.nest_trees[nest]
  sown = List.filled_by(@nests.size, k => k).filter(k => @stranglers.plots[k] != :empty)
  crowns = @hillside.fig_trees[..45].map(tree => (tree.crown, tree.scale))
    + sown.map(k => (@hillside.nest_trees[k].crown, @hillside.nest_trees[k].scale))
  crowns.map(((at, scale)) => (at - home.hollow).length() / ((scale + home.scale) / 2)).min()
    else panic("there's no fig tree")
}

test "the ten places to sow are farther from any fig tree or sapling than all the rest" {
  var forest = with_seeds(Forest.new(1), 20)
  for _ in 0..20 {
    places = forest.places_to_sow()
    expect Set.of(places).size == 10
    nearest = places.map(nest => forest.distance_to_figs(nest)).min() else panic("no places")
    for nest in 0..forest.nests.size {
      expect places.has(nest) or forest.distance_to_figs(nest) <= nearest
    }

    expect forest.sow(places[3]) == :sown and not forest.places_to_sow().has(places[3])
    expect forest.sow(places[3]) == :pulled_up and forest.places_to_sow() == places
    expect forest.sow(places[3]) == :sown
    forest.advance(10.0)
  }
}

// The percentage of mothers who stay in the next hour, and the number of chicks that are lost.
fn Forest.next_hour(edit self) -> (Int, Int) {
  @chronicle.restart_counts()
  @advance(3600.0)
  records = @chronicle.records
  stayed = records.sum(record => record.stayed) * 100 / records.sum(record => record.broods)
  (stayed, records.sum(record => record.lost))
}

// README.md gives these figures.
test "twelve stranglers in the farthest places keep more mothers in, and save chicks" {
  set_time_limit(240s)
  var plain = with_seeds(Forest.new(1), 12)
  var sown = copy plain
  for _ in 0..12 { expect sown.sow(sown.places_to_sow()[0]) == :sown }
  plain.advance(61.0)
  sown.advance(61.0)
  expect sown.stranglers.plots.count(plot => plot == :grown) == 12
  (with_figs, without) = (sown.next_hour(), plain.next_hour())
  expect with_figs.0 >= without.0 + 3 and with_figs.1 < without.1
  expect (with_figs, without) == ((25, 1023), (18, 1489))
}

// ## Feeding by hand

pub const fed_nest = 150

// All the fig trees, by the straight line from that nest's hollow to their crowns.
fn Forest.trees_by_distance(self, nest: Size) -> List<Size> {
  hollow = @hillside.nest_trees[nest].hollow
  List
    .filled_by(@ledger.crops.size, k => Size(k))
    .sorted_by(k => (@hillside.fig_trees[k].crown - hollow).length_squared())
}

// Gives the trees that are nearest to `fed_nest` these crops, in order.
fn Forest.set_nearest_crops(edit self, crops: [Size]) {
  trees = @trees_by_distance(fed_nest)
  for k, crop in crops {
    @ledger.shed(trees[k], full_crop)
    @ledger.ripen(trees[k], crop)
  }
}

// A forest in which this family lives at `fed_nest`, and the nearest fig tree has 120 figs.
pub fn forest_with(family: Family) -> Forest {
  var forest = Forest.new(1)
  forest.ledger = with_family(forest.ledger, fed_nest, family)
  forest.set_nearest_crops([120])
  forest
}

fn Forest.nearest_crop(self) -> Int { @ledger.crops[@trees_by_distance(fed_nest)[0]] }

// The mother's hunger, and her chicks'.
fn Forest.hungers(self) -> (Int, List<Int>) {
  family = @ledger.families[fed_nest]
  (family.mother.hunger, family.chicks.map(chick => Int(chick.hunger)))
}

test "a handful goes to the hungriest chicks in turn, and counts among the recent figs" {
  var forest = forest_with(family_with([50, 44, 10], mother_hunger: 20, recent_figs: 3))
  expect forest.feed(fed_nest) == :fed
  expect forest.hungers() == (20, [14, 20, 10]) and forest.nearest_crop() == 115
  expect forest.ledger.families[fed_nest].evidence().figs_delivered == 8
}

test "a hungry mother shares a handful with her chick, and an egg gets none" {
  chicks = [Chick { life: :nestling, hunger: 30 }, Chick { life: :egg(3) }]
  var forest = forest_with(with_chicks(family_with([], mother_hunger: 60), chicks))
  expect forest.feed(fed_nest) == :fed
  family = copy forest.ledger.families[fed_nest]
  expect family.mother.figs_eaten == 3 and family.chicks.map(chick => chick.figs_eaten) == [2, 0]
  expect forest.hungers() == (24, [6, 0])
  expect forest.feed(fed_nest) == :fed and forest.nearest_crop() == 110
}

test "chicks are fed while their mother is out, and their nest is no longer starving" {
  var forest = forest_with(with_mother_out(family_with([90, 70])))
  starving = Census.of(forest.ledger.families).starving
  expect forest.feed(fed_nest) == :fed
  expect forest.hungers() == (0, [54, 46])
  expect Census.of(forest.ledger.families).starving == starving - 1
}

test "a handful comes from a grown strangler, past a sapling and a bare tree, and costs no seed" {
  var forest = forest_with(family_with([50]))
  for nest in [fed_nest - 1, fed_nest + 2] { expect forest.sow(nest) == :sown }
  forest = with_saplings_grown(forest)
  expect forest.sow(fed_nest) == :sown
  forest.set_nearest_crops([0, 40, 300])
  second = forest.trees_by_distance(fed_nest)[1]
  expect forest.hillside.fig_trees[second].host is not none

  var crops = copy forest.ledger.crops
  crops[second] = 35
  stranglers = copy forest.stranglers
  expect forest.feed(fed_nest) == :fed
  expect forest.ledger.crops == crops and forest.stranglers == stranglers
  expect forest.chronicle.happenings.last()?.event == some(:fed(fed_nest, second))
}

// She can fly, her limit is 50, and 2 of the 9 figs that they need have come.
pub fn about_to_leave() -> Family {
  chicks = [55, 40].map(hunger => Chick { life: :nestling, hunger, growth: 100 })
  with_chicks(family_with([], mother_hunger: 10, recent_figs: 2), chicks)
}

test "a handful keeps in a mother who would have started on the wall in her next second" {
  var left_alone = forest_with(about_to_leave())
  var fed = copy left_alone
  expect fed.feed(fed_nest) == :fed and fed.hungers() == (10, [19, 16])
  left_alone.pass_second_in(fed_nest, left_alone.time)
  fed.pass_second_in(fed_nest, fed.time)
  expect left_alone.ledger.families[fed_nest].stage == :breaking_out
  expect fed.ledger.families[fed_nest].stage == :sealed
}

test "feeding any family takes from its nearest tree with figs, and changes no other, or any bird" {
  plain = Forest.new(1)
  expect plain.nests.size == 282
  for nest, family in plain.ledger.families {
    if family.stage != :sealed { continue }
    var fed = copy plain, crops = copy plain.ledger.crops
    tree = plain.trees_by_distance(nest).filter(k => crops[k] > 0)[0]
    crops[tree] = max(crops[tree] - 5, 0)
    expect fed.feed(nest) == :fed and fed.ledger.crops == crops
    for other, before in plain.ledger.families {
      expect (fed.ledger.families[other] == before) == (other != nest)
    }

    expect fed.ledger.parents == plain.ledger.parents
    expect Forest { ..fed, ledger: plain.ledger }.is_like(plain)
  }
}

test "a tree's last figs make a small handful, and the next press goes to the next tree" {
  var forest = forest_with(family_with([100]))
  forest.set_nearest_crops([3, 40])
  expect forest.feed(fed_nest) == :fed and forest.hungers() == (0, [64])
  expect forest.feed(fed_nest) == :fed and forest.hungers() == (0, [4])
  expect forest.trees_by_distance(fed_nest)[..2].map(tree => forest.ledger.crops[tree]) == [0, 35]
}

test "one family can be fed every fig of a ripe forest, and then there are none to give" {
  var forest = forest_with(family_with([50, 40]))
  for tree in 0..45 { forest.ripen(tree) }
  for _ in 0..45 * 60 { expect forest.feed(fed_nest) == :fed }
  before = copy forest
  expect forest.feed(fed_nest) == :no_figs and forest.is_like(before)
  expect forest.ledger.crops.sum() == 0 and forest.ledger.families[fed_nest].recent.sum() == 13500
}

test "an empty hollow can't be fed" {
  var forest = forest_with(Family.new(50))
  before = copy forest
  expect forest.feed(fed_nest) == :nobody_inside
  expect forest.is_like(before) and forest.chronicle == before.chronicle
}
