// The whole living forest. It moves in ticks of a tenth of a second, and the picture works out
// where everything is between them.
import shading { vec2 }
import ../rules/family { Family, Raid, outcome_between }
import ../rules/ledger {
  Ledger, Mouth, after_fig, after_figs, after_raid, after_second, agree_but_for, can_be_fed,
  father_of, full_crop, is_no_worse_off, mother_of, nest_of,
}
import ../rules/mother { Patience }
import ../rules/provider { begging_of }
import ./census { Census }
import ./chronicle { Chronicle }
import ./dice { Dice }
import ./flight { Flight, Perch }
import ./forager { Canopy, Forager }
import ./hillside { Hillside }
import ./marten { Marten }
import ./orchard { Orchard }
import ./stranglers { Sowing, Stranglers }

const ticks_a_second = 10
const nests_to_a_marten = 20

// Where each parent stands at the nest, measured from the hollow toward the slit.
const fathers_spot = vec2(25, 2.6)
const mothers_spot = vec2(32, 1.4)

// The pairs begin nesting over this many seconds. That time passes before anyone is watching, so
// that the first picture has families at every stage.
const settling_seconds = 170

// A census is taken every two seconds, and this many are kept.
pub const history_length = 90
const ticks_to_a_census = 2 * ticks_a_second

// A flight is remembered for this long after it ends.
pub const trail_seconds = 22

pub data Trail { flight: Flight, parent: Size, is_laden: Bool }

// A fig that was brought to a slit, and who ate it.
pub data Meal { time: F64, eater: Mouth }

// How far the fig has got, or none if it's been swallowed.
pub fn Meal.progress(self, now: F64) -> F32? {
  progress = F32((now - @time) / forager.seconds_to_hand_over)
  if progress < 1 { progress } else { none }
}

// The pair lays again when they've sat at the empty hollow for `courtship_left` more seconds.
// `meals` has the latest, and any that were still being eaten when it came.
pub data Nest { courtship_left: Int, meals: List<Meal> = [] }

// A nest has the same number in `nests`, the hillside, the ledger and the stranglers' plots. So
// does a parent in `birds` and in the ledger.
pub type Forest {
  pub readonly hillside: Hillside,
  pub readonly ledger: Ledger,
  pub readonly orchard: Orchard,
  pub readonly stranglers: Stranglers,
  pub readonly nests: List<Nest>,
  pub readonly birds: List<Forager>,
  pub readonly martens: List<Marten>,
  pub readonly trails: List<Trail> = [],
  pub readonly chronicle: Chronicle,
  pub readonly history: List<Census> = [],
  pub readonly time: F64 = 0.0,
  ticks: Int = 0,
  dice: Dice,
}
  claim @nests.size == @ledger.families.size and @birds.size == @ledger.parents.size
  claim @ledger.crops.size == @hillside.fig_trees.size
  claim @ticks >= 0
  // A grown strangler is one fig tree. A sapling is none, so no bird or tool can find it.
  claim @stranglers.plots.size == @nests.size
  claim every nest, plot in @stranglers.plots {
    @hillside.fig_trees.count(tree => tree.host == nest) == (if plot == :grown { 1 } else { 0 })
  }
  claim every method except [advance, tick, grow_saplings, sow] {
    identical(@stranglers.plots, old @stranglers.plots)
  }
  // A strangler that's grown is there for good.
  claim every method {
    every nest, plot in old @stranglers.plots {
      plot != :grown or @stranglers.plots[nest] == :grown
    }
  }
  // Seeds are earned only in a family's own second.
  claim every method except [advance, tick, pass_second_in_turn, pass_second_in] {
    @stranglers.mothers_stayed == old @stranglers.mothers_stayed
  }
  // No parent carries more figs than the begging that it last heard asked for.
  claim every beak in @ledger.parents { beak.load <= beak.heard.figs_to_fetch }
  claim every pub method except [advance, feed] { @ledger.families == old @ledger.families }
  claim every method {
    @nests.size == old @nests.size
      and identical(@hillside.nest_trees, old @hillside.nest_trees)
      and identical(@hillside.terraces, old @hillside.terraces)
  }
  claim every method except [advance, tick, grow_saplings] { identical(@hillside, old @hillside) }
  // A parent moves, picks, hands over and listens only in its own turn, in `move_bird`.
  claim every method except [advance, tick, move_birds, move_bird] {
    identical(@birds, old @birds) and @ledger.parents == old @ledger.parents
  }

pub fn Forest.new(seed: Int) -> Forest {
  claim result.stranglers.seeds == 3 and result.stranglers.mothers_stayed == 0

  var dice = Dice.new(seed)
  hillside = Hillside.new(edit dice)
  var mothers = List<Patience>(), nests = List<Nest>(), birds = List<Forager>()
  for tree in hillside.nest_trees {
    invariant birds.size == nests.size * 2 and mothers.size == nests.size

    mothers.push(dice.roll(30, 70))
    nests.push(Nest { courtship_left: dice.roll(0, settling_seconds) })
    for spot in [fathers_spot, mothers_spot] {
      home = Perch { at: tree.place(spot.x, spot.y), scale: tree.scale }
      birds.push(Forager.new(home, seed: dice.roll(0, 999_999)))
    }
  }

  // Each marten starts in the middle of its share of the nests, and never leaves that terrace. If
  // each started at the first, the nearest terrace would have none.
  martens = List.filled_by(nests.size / nests_to_a_marten, k => Marten {
    nest: k * nests_to_a_marten + nests_to_a_marten / 2,
  })

  orchard = Orchard.new(hillside.fig_trees.size, edit dice)
  var forest = Forest {
    ledger: Ledger.new(hillside.fig_trees.size, mothers),
    chronicle: Chronicle.new(nests.size),
    stranglers: Stranglers.new(nests.size),
    hillside,
    orchard,
    nests,
    birds,
    martens,
    dice,
  }

  forest.advance(settling_seconds)

  // Counts begin when the page opens, so the mothers who stayed before then earn no seeds.
  forest.chronicle.restart_counts()
  forest.stranglers = Stranglers.new(forest.nests.size)
  forest
}

pub fn Forest.advance(edit self, seconds: F64) {
  // Every tick that's due is run, once.
  claim identical(@time, old @time + seconds) and not (F64(@ticks + 1) / ticks_a_second <= @time)
  claim Forest.tick.calls.size == @ticks - old @ticks
  claim before Forest.tick(forest, now) {
    forest.ticks == old @ticks + Forest.tick.calls.size + 1
      and identical(now, F64(forest.ticks) / ticks_a_second)
      and now <= forest.time
  }

  // A forest in which nothing is sown gains no tree.
  claim if every plot in old @stranglers.plots { plot == :empty } {
    identical(@hillside, old @hillside)
  }

  // Nothing happens between ticks.
  claim never uses Forest.grow_saplings except [Forest.tick]
  claim never uses Forest.move_bird except [Forest.tick]
  claim never uses Forest.pass_second_in except [Forest.tick]
  claim never uses Forest.raid except [Forest.tick]
  claim never uses Orchard.bear_fruit except [Forest.tick]

  // Each change to the ledger is made only by the function whose claims say when it may be.
  claim never uses Ledger.pick except [Forest.move_bird]
  claim never uses Ledger.hand_over except [Forest.move_bird]
  claim never uses Ledger.listen except [Forest.move_bird]
  claim never uses Ledger.seal_in except [Forest.pass_second_in]
  claim never uses Ledger.pass_second except [Forest.pass_second_in]
  claim never uses Ledger.suffer_raid except [Forest.raid]
  claim never uses Ledger.ripen except [Orchard.bear_fruit]
  claim never uses Ledger.shed except [Orchard.bear_fruit]
  claim never uses Ledger.add_trees except [Forest.grow_saplings]

  // Time alone feeds nobody by hand.
  claim never uses Ledger.feed_by_hand

  @time += seconds
  while F64(@ticks + 1) / ticks_a_second <= @time {
    @ticks += 1
    @tick(F64(@ticks) / ticks_a_second)
  }
}

fn Forest.tick(edit self, now: F64) {
  claim @ticks == old @ticks
  claim Forest.pass_second_in_turn.calls.size == 1
  claim Orchard.bear_fruit.calls.size == (if @ticks % ticks_a_second == 0 { 1 } else { 0 })

  // A sapling is grown at the first tick after its time is up, and not before.
  claim every nest, plot in old @stranglers.plots {
    identical(@stranglers.plots[nest], if plot.is_due(now) { :grown } else { plot })
  }

  // No mother is forgotten, or hurried. In her turn her feathers grow as they do in one second, and
  // she acts on her verdict. Between her turns, neither happens.
  claim every nest, before in old @ledger.families {
    after = @ledger.families[nest]
    expected = if @is_turn_of(nest) { after_second(before) } else { before }
    expected.stage == :courting
      or (after.stage == expected.stage and after.mother.feathers == expected.mother.feathers)
  }

  // Nor is any parent, and none learns anything while it's away.
  claim every parent in 0..@birds.size { @has_had_turn(parent, old self, now) }

  // No chick is taken from a nest that either parent is guarding.
  claim every nest, before in old @ledger.families {
    if @is_guarded(nest, now) { loses_none_to_martens(before, @ledger.families[nest]) }
  }

  @grow_saplings(now)
  if @ticks % ticks_a_second == 0 {
    @orchard.bear_fruit(edit @ledger)
    @orchard.pass_second(@hillside.fig_trees, now)
    @trails.retain(trail => now < trail.flight.end() + trail_seconds)
    @chronicle.forget_old(now)
  }

  if @ticks % ticks_to_a_census == 0 { @take_census() }
  @pass_second_in_turn(now)
  @move_birds(now)
  @move_martens(now)
}

// What the forest becomes in one tick. Only claims call this.
fn Forest.after_tick(self, now: F64) -> Forest {
  var next = self
  next.tick(now)
  next
}

// A father sees the trees, so they mustn't carry news from home: when they fruit depends on no
// family, bird or marten.
pub proof fn trees_keep_their_own_time(one: Forest, other: Forest, now: F64) {
  require identical(one.orchard, other.orchard), identical(one.hillside, other.hillside)
  require one.ticks == other.ticks, identical(one.stranglers.plots, other.stranglers.plots)

  claim if one.after_tick(now) returns one_next and other.after_tick(now) returns other_next {
    identical(one_next.orchard, other_next.orchard)
  }
}

// Whether every mother is where she was, with the same feathers.
spec fn keeps_mothers(before: Ledger, after: Ledger) -> Bool {
  before.families.size == after.families.size and every nest, family in before.families {
    after.families[nest].stage == family.stage
      and after.families[nest].mother.feathers == family.mother.feathers
  }
}

// A sapling that's grown becomes a fig tree like any other. No bird is told of it.
fn Forest.grow_saplings(edit self, now: F64) {
  claim every nest, plot in old @stranglers.plots {
    identical(@stranglers.plots[nest], if plot.is_due(now) { :grown } else { plot })
  }

  // It starts with no figs, and the other trees keep their places and their figs.
  spec count = old @ledger.crops.size
  claim @ledger.crops.size >= count and every tree, crop in @ledger.crops {
    crop == (if tree < count { (old @ledger.crops)[tree] } else { 0 })
  }

  claim identical(@hillside.fig_trees[..count], old @hillside.fig_trees[..])
  claim @ledger.families == old @ledger.families

  // Until then, nothing at all changes.
  claim if every plot in old @stranglers.plots { not plot.is_due(now) } {
    identical(self, old self)
  }

  nests = @stranglers.grow(now)
  @hillside.add_stranglers(nests)
  @orchard.add_trees(nests.size)
  @ledger.add_trees(nests.size)
}

fn Forest.take_census(edit self) {
  @history.push(Census.of(@ledger.families))
  if @history.size > history_length { _ = @history.remove(0) }
}

pub fn Forest.is_outside(self, parent: Size) -> Bool {
  claim result
    == (parent != mother_of(nest_of(parent))
      or @ledger.families[nest_of(parent)].stage is :courting | :helping)

  parent == father_of(nest_of(parent)) or not @ledger.families[nest_of(parent)].is_mother_inside()
}

// How far a parent has got with a fig that it's eating on the perch, or none if it isn't eating.
pub fn Forest.swallowing(self, parent: Size) -> F32? {
  latest = try @nests[nest_of(parent)].meals.last_where(meal => meal.eater == :on_perch(parent))
  latest.progress(@time)
}

// ## Families and their parents

// Each nest's turn comes once in every ten ticks.
spec fn Forest.is_turn_of(self, nest: Int) -> Bool {
  nest % ticks_a_second == @ticks % ticks_a_second
}

// Whether one second has passed for a family, at the end of which an empty hollow may be sealed.
spec fn has_lived_second(before: Family, after: Family) -> Bool {
  opaque
  older = after_second(before)
  after == older
    or (older.stage == :courting and after.stage == :sealed and after.mother.feathers == 0)
}

// A tenth of the families live their second at each tick, so the forest doesn't pulse in step.
fn Forest.pass_second_in_turn(edit self, now: F64) {
  claim every nest, before in old @ledger.families {
    after = @ledger.families[nest]
    if @is_turn_of(nest) { has_lived_second(before, after) } else { after == before }
  }

  claim keeps_from_martens(old @ledger, @ledger)

  turn = @ticks % ticks_a_second
  for nest in turn..@nests.size by ticks_a_second {
    invariant @ticks == old @ticks and @is_turn_of(nest)
    invariant every k, before in old @ledger.families {
      after = @ledger.families[k]
      if k < nest and @is_turn_of(k) { has_lived_second(before, after) } else { after == before }
    }

    @pass_second_in(nest, now)
  }
}

fn Forest.pass_second_in(edit self, nest: Size, now: F64) {
  claim has_lived_second((old @ledger.families)[nest], @ledger.families[nest])
  claim @ledger.changes_only_family(nest, old @ledger) and keeps_from_martens(old @ledger, @ledger)

  // A mother who stays is counted once toward a seed, and no other is.
  spec outcome =
    outcome_between((old @ledger.families)[nest], after_second((old @ledger.families)[nest]))
  claim @stranglers.mothers_stayed
    == old @stranglers.mothers_stayed + (if outcome == some(:stayed) { 1 } else { 0 })

  // A mother is walled in only when she and her mate are both on the perch, and her beak is empty.
  claim before Ledger.seal_in(_, _, _) {
    (old @birds)[mother_of(nest)].is_home(now)
      and (old @birds)[father_of(nest)].is_home(now)
      and (old @ledger.parents)[mother_of(nest)].load == 0
  }

  before = copy @ledger.families[nest]
  @ledger.pass_second(nest)
  @chronicle.record_changes(nest, before, @ledger.families[nest], now)
  if outcome_between(before, @ledger.families[nest]) == :stayed { @stranglers.count_stay() }
  if @ledger.families[nest].stage != :courting { return }
  if not @is_idle_at_home(father_of(nest), now) or not @is_idle_at_home(mother_of(nest), now) {
    return
  }

  @nests[nest].courtship_left -= 1
  if @nests[nest].courtship_left > 0 { return }
  @ledger.seal_in(nest, @dice.roll(2, 4))
  @nests[nest].courtship_left = @dice.roll(5, 14)
}

fn Forest.is_idle_at_home(self, parent: Size, now: F64) -> Bool {
  @birds[parent].is_home(now) and @ledger.parents[parent].heard == :silence
}

// A mother who's inside stays put. Any other parent has acted once, on what it had heard before,
// and unless it's on its perch it has heard nothing new and has given up no fig.
spec fn Forest.has_had_turn(self, parent: Size, before: Forest, now: F64) -> Bool {
  require parent < @birds.size, before.birds.size == @birds.size

  (bird, beak, old_beak) = (@birds[parent], @ledger.parents[parent], before.ledger.parents[parent])
  if not @is_outside(parent) {
    return identical(bird, before.birds[parent]) and beak == old_beak
  }

  before.birds[parent].can_become(bird, now, old_beak, @hillside.fig_trees)
    and (bird.is_home(now) or (beak.heard == old_beak.heard and beak.load >= old_beak.load))
}

fn Forest.move_birds(edit self, now: F64) {
  claim keeps_mothers(old @ledger, @ledger)
  claim every parent in 0..@birds.size { @has_had_turn(parent, old self, now) }
  claim keeps_from_martens(old @ledger, @ledger)

  for parent in 0..@birds.size {
    // Feeding loses no chick. Without this line the proof is far slower.
    invariant keeps_from_martens(old @ledger, @ledger)

    // The birds before this one have had their turns, and the rest are as they were.
    invariant every k in 0..parent { @has_had_turn(k, old self, now) }
    invariant every k in parent..@birds.size {
      identical(@birds[k], (old @birds)[k]) and @ledger.parents[k] == (old @ledger.parents)[k]
    }

    // The figs that it sees are those that the earlier birds have left.
    spec before = self
    proof forager.acts_on(
      @birds[parent],
      now,
      @ledger.parents[parent],
      @hillside.fig_trees,
      @ledger.crops,
    )
    if @is_outside(parent) { @move_bird(parent, now) }
    prove every k in 0..parent { @is_outside(k) == before.is_outside(k) }
  }
}

fn Forest.move_bird(edit self, parent: Size, now: F64) {
  // What a bird does depends on itself, its beak and the figs in sight, and not on any family.
  spec beak = (old @ledger.parents)[parent]
  spec turn = (old @birds)[parent].after_turn(now, beak, old @hillside.fig_trees, old @ledger.crops)
  spec family = (old @ledger.families)[nest_of(parent)]
  claim identical(@birds[parent], turn.0) and agree_but_for(parent, old @birds, @birds)
  claim agree_but_for(parent, old @ledger.parents, @ledger.parents)
  claim agree_but_for(nest_of(parent), old @ledger.families, @ledger.families)
  claim keeps_mothers(old @ledger, @ledger)

  // Each deed reaches the ledger, for this bird and its own family.
  claim match turn.1 {
    some(:pick(tree)) => {
      can_pick = (old @ledger.crops)[tree] > 0 and beak.load < beak.heard.figs_to_fetch
      @ledger.parents[parent].load == beak.load + (if can_pick { 1 } else { 0 })
    }
    some(:hand_over) => @ledger.parents[parent].load == beak.load - 1
    else => @ledger.parents[parent].load == beak.load
  }

  claim @ledger.parents[parent].heard
    == (if turn.1 == some(:listen) { begging_of(family) } else { beak.heard })
  claim @ledger.families[nest_of(parent)]
    == (if turn.1 == some(:hand_over) { after_fig(family) } else { family })

  // A fig that leaves its beak is eaten once, in its own hollow or by the bird itself.
  claim (@ledger.families[nest_of(parent)].delivered - family.delivered)
      + (@ledger.eaten_on_perch[parent] - (old @ledger.eaten_on_perch)[parent])
    == max(beak.load - @ledger.parents[parent].load, 0)

  canopy = Canopy { trees: @hillside.fig_trees, crops: @ledger.crops }
  match @birds[parent].act(now, @ledger.parents[parent], canopy) else return {
    :take_off => {
      is_laden = @ledger.parents[parent].load > 0
      @trails.push(Trail { flight: @birds[parent].flight, parent, is_laden })
    }
    :pick(tree) => _ = @ledger.pick(parent, tree)
    :hand_over => {
      eater = @ledger.hand_over(parent) else return
      edit meals = @nests[nest_of(parent)].meals
      meals.retain(meal => now < meal.time + forager.seconds_to_hand_over)
      meals.push(Meal { time: now, eater })
    }
    :listen => @ledger.listen(parent)
  }
}

// ## Martens

// Whether the mother is inside, or either parent is on the perch.
spec fn Forest.is_guarded(self, nest: Size, now: F64) -> Bool {
  require nest < @nests.size

  @ledger.families[nest].stage is :sealed | :breaking_out
    or any parent in [father_of(nest), mother_of(nest)] { @birds[parent].is_home(now) }
}

spec fn loses_none_to_martens(before: Family, after: Family) -> Bool {
  every k, chick in after.chicks {
    chick.life != :taken or (k < before.chicks.size and before.chicks[k].life == :taken)
  }
}

spec fn keeps_from_martens(before: Ledger, after: Ledger) -> Bool {
  before.families.size == after.families.size and every nest, family in before.families {
    loses_none_to_martens(family, after.families[nest])
  }
}

fn Forest.move_martens(edit self, now: F64) {
  claim keeps_mothers(old @ledger, @ledger)
  claim every nest, before in old @ledger.families {
    if (old self).is_guarded(nest, now) { @ledger.families[nest] == before }
  }

  for k in 0..@martens.size {
    if @martens[k].progress(now) == 1 { @martens[k] = @next_step_of(@martens[k], now) }
  }
}

fn Forest.next_step_of(edit self, take marten: Marten, now: F64) -> Marten {
  claim keeps_mothers(old @ledger, @ledger)

  // A marten touches only the nest that it's clawing at, and only if that's unguarded.
  claim every nest, before in old @ledger.families {
    is_open_to_it = nest == old marten.nest
      and old marten.step == :clawing
      and not (old self).is_guarded(nest, now)
    @ledger.families[nest] == (if is_open_to_it { after_raid(before).0 } else { before })
  }

  match marten.step {
    :running(_) => marten.begin(:climbing, now, 1.6)
    :climbing => marten.begin(:clawing, now, 1)
    :clawing => match @raid(marten.nest, now) {
      :clawed_wall => marten.begin(:clawing, now, 1)
      :took_chick => marten.begin(:leaving(true), now, 2.5)
      :repelled | :found_nothing => marten.begin(:leaving(false), now, 0.7)
    }
    :leaving(_) => marten.prowl(now, @hillside.nest_trees, @ledger.families, edit @dice)
  }

  marten
}

// A parent that's on the perch drives a marten off.
fn Forest.raid(edit self, nest: Size, now: F64) -> Raid {
  claim (result == :repelled) == (old self).is_guarded(nest, now)
  claim if result == :repelled {
    @ledger == old @ledger
  } else {
    (@ledger.families[nest], result) == after_raid((old @ledger.families)[nest])
  }

  if @birds[father_of(nest)].is_home(now) or @birds[mother_of(nest)].is_home(now) {
    return :repelled
  }

  before = copy @ledger.families[nest]
  outcome = @ledger.suffer_raid(nest)
  @chronicle.record_changes(nest, before, @ledger.families[nest], now)
  outcome
}

// ## What the viewer can do

pub fn Forest.ripen(edit self, tree: Size) {
  claim @ledger.crops[tree] == full_crop and agree_but_for(tree, old @ledger.crops, @ledger.crops)

  @chronicle.note(:ripened(tree), @time)
  @orchard.ripen(tree, edit @ledger)
}

pub fn Forest.strip(edit self, tree: Size) {
  claim @ledger.crops[tree] == 0 and agree_but_for(tree, old @ledger.crops, @ledger.crops)

  @chronicle.note(:stripped(tree, @ledger.crops[tree]), @time)
  @orchard.strip(tree, edit @ledger)
}

// What comes of a press of Feed.
pub type Feeding = fed | no_figs | nobody_inside

// Gives a family a handful from the nearest fig tree that has figs.
pub fn Forest.feed(edit self, nest: Size) -> Feeding {
  require nest < @nests.size

  spec family = (old @ledger.families)[nest]
  spec crops = old @ledger.crops
  claim (result == :no_figs) == every crop in crops { crop == 0 }
  claim if result != :no_figs { (result == :fed) == can_be_fed(family) }
  claim if result != :fed { identical(self, old self) }

  // The nearest tree with figs loses 5, or all that it has, and the family gets just those.
  claim if result == :fed {
    (old @hillside).fig_trees_near(nest).first_where(k => crops[k] > 0) is some(tree)
      and @ledger.crops[tree] == max(crops[tree] - 5, 0)
      and agree_but_for(tree, crops, @ledger.crops)
      and @ledger.families[nest] == after_figs(family, min(crops[tree], 5))
      and @ledger.families[nest].recent.sum() == family.recent.sum() + min(crops[tree], 5)
  }

  claim is_no_worse_off(family, @ledger.families[nest])

  // No other family changes, nor any bird, marten, seed, season or record, nor anyone's luck.
  claim agree_but_for(nest, old @ledger.families, @ledger.families)
  claim identical(self, Forest { ..old self, ledger: @ledger, chronicle: @chronicle })
  claim @chronicle.records == old @chronicle.records

  tree = @hillside.fig_trees_near(nest).first_where(number => @ledger.crops[number] > 0)
    else return :no_figs
  if @ledger.feed_by_hand(nest, tree) == 0 { return :nobody_inside }
  @chronicle.note(:fed(nest, tree), @time)
  :fed
}

// Sows a strangler in a nest tree, or pulls up its sapling.
pub fn Forest.sow(edit self, nest: Size) -> Sowing {
  // No family, bird, marten, tree or fig changes, and nor does anyone's luck.
  claim identical(self, Forest { ..old self, stranglers: @stranglers })
  claim if result == :sown { identical(@stranglers.plots[nest], :sapling(@time)) }

  @stranglers.sow(nest, @time)
}

// While the forest stands still, what the viewer has touched still ripples and drops its figs.
pub fn Forest.stand_still(edit self, seconds: F64) {
  claim @ledger == old @ledger and identical(@time, old @time)

  @chronicle.age_touches(seconds, @time)
}
