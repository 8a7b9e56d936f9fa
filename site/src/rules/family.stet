// A family in its hollow. Other modules can change one only through these methods, so the claims on
// the type hold whatever they do.
import ./chick { Chick, full_growth }
import ./hunger { Hunger }
import ./mother { Evidence, Mother, Patience, Verdict }

// A mother judges by the deliveries of this many seconds.
pub const memory_seconds = 20

// She takes a fig for herself only when she's this much hungrier than every chick.
const self_denial = 15

const first_hatching = 12
const hatching_gap = 6

// The wall's strength. Chicks plaster it up again once their mother has left, but not as well.
pub const full_wall = 12
const chicks_wall = 6

pub type Wall = Int where 0 <= it <= full_wall
pub type Clutch = Int where 1 <= it <= 4

// Between broods the pair is `courting`, and the hollow is empty.
pub type Stage = courting | sealed | breaking_out | helping

pub type Eater = mother | chick(Size)

// `recent` has the figs that were delivered in each of the last few seconds, with the newest last.
// A chick stays in `chicks` after it has gone, until the next clutch is laid.
pub type Family {
  pub readonly mother: Mother,
  pub readonly chicks: List<Chick> = [],
  pub readonly stage: Stage = :courting,
  pub readonly wall: Wall = 0,
  pub readonly recent: List<Int>,
  pub readonly delivered: Int = 0,
  eaten_by_past_broods: Int = 0,
} where recent.size == memory_seconds
  // Every fig that was ever delivered was eaten once.
  claim @delivered == @mother.figs_eaten + figs_eaten_by(@chicks) + @eaten_by_past_broods
  // A mother whose feathers haven't regrown is always sealed in.
  claim @stage == :sealed or @mother.feathers == mother.full_feathers
  claim if @stage == :courting {
    every chick in @chicks { not chick.is_in_nest() }
  }
  // Until the mother is through the wall, no chick of her brood has been taken or has flown.
  claim if @stage is :sealed | :breaking_out {
    every chick in @chicks { chick.life is not :taken | :fledged }
  }
  // She lays on a full stomach, and her feathers are back before any chick could starve.
  claim if @stage is :courting | :helping { @mother.hunger == 0 }
  claim if @mother.feathers < mother.full_feathers {
    @mother.hunger <= longest_wait(@mother)
      and every chick in @chicks { is_no_worse_than_unfed(chick, longest_wait(@mother)) }
  }
  // Only time regrows her feathers or lets her out, and nothing changes her limit.
  claim every pub method except [pass_second, seal_in] {
    @mother.feathers == old @mother.feathers and @stage == old @stage
  }
  claim every pub method { @mother.patience == old @mother.patience }

spec fn figs_eaten_by(chicks: [Chick]) -> Int { chicks.sum(chick => chick.figs_eaten) }

// The most seconds that she can have been inside, to judge by her feathers. She lays with no
// hunger and gains 1 a second, so for 25 seconds they're sure to grow by 2%, and reach 50%. After
// that they grow by at least 1%, so it takes at most 25 + (feathers - 50) seconds in all.
spec fn longest_wait(molting: Mother) -> Int { max(molting.feathers / 2, molting.feathers - 25) }

// A chick gains at most 2 of hunger in a second, so it grows for 42 before it can be starving.
spec fn is_no_worse_than_unfed(chick: Chick, seconds_since_laying: Int) -> Bool {
  age = seconds_since_laying - first_hatching - 1
  match chick.life {
    :egg(left) => age + left >= -1 and chick.hunger == 0 and chick.seconds_starving == 0
    :nestling => chick.hunger <= 2 * age
      and (chick.hunger <= 2 * chick.growth or chick.growth >= 42)
      and chick.seconds_starving <= max(age - 42, 0)
    else => false
  }
}

pub fn Family.new(patience: Patience) -> Family {
  Family { mother: Mother { patience }, recent: List.filled(memory_seconds, 0) }
}

pub fn Family.is_mother_inside(self) -> Bool {
  // She's inside from when she lays until she's through the wall.
  claim result == (@stage is not :courting | :helping)

  @stage is :sealed | :breaking_out
}

// Whether any egg or chick is left in the hollow.
pub fn Family.has_young(self) -> Bool {
  claim result == any chick in @chicks { chick.life is :egg(_) | :nestling }

  @chicks.any(chick => chick.is_in_nest())
}

// The mother enters an empty hollow, drops her flight feathers and lays.
pub fn Family.seal_in(edit self, eggs: Clutch) {
  claim @delivered == old @delivered and @recent == old @recent
  claim if old @stage == :courting {
    @stage == :sealed
      and @mother.feathers == 0
      and @chicks.size == eggs
      and every chick in @chicks {
        chick.life is :egg(_) and chick.hunger == 0 and chick.growth == 0
      }
  } else {
    identical(self, old self)
  }

  if @stage != :courting { return }
  @eaten_by_past_broods += @chicks.sum(chick => chick.figs_eaten)
  @chicks = List.filled_by(eggs, k => Chick { life: :egg(first_hatching + k * hatching_gap) })
  @mother.feathers = 0
  @stage = :sealed
}

// The position of the hungriest nestling. The eldest wins a tie.
fn hungriest(chicks: [Chick]) -> Size? {
  claim if result is some(found) {
    found < chicks.size and chicks[found].is_nestling() and every chick in chicks {
      not chick.is_nestling() or chick.hunger <= chicks[found].hunger
    }
  } else {
    every chick in chicks { not chick.is_nestling() }
  }

  var found: Size? = none
  for k, chick in chicks {
    if not chick.is_nestling() { continue }
    if found is some(best) and chicks[best].hunger >= chick.hunger { continue }
    found = k
  }

  found
}

pub fn Family.worst_hunger(self) -> Hunger {
  claim every chick in @chicks { chick.life != :nestling or chick.hunger <= result }
  claim result == 0 or any chick in @chicks { chick.life == :nestling and chick.hunger == result }

  @chicks[hungriest(@chicks) else return 0].hunger
}

fn Family.next_eater(self) -> Eater? {
  k = hungriest(@chicks) else return if @is_mother_inside() { :mother } else { none }
  is_her_turn = @is_mother_inside() and @mother.hunger > @chicks[k].hunger + self_denial
  if is_her_turn { :mother } else { :chick(k) }
}

// Takes one fig through the slit, and returns who ate it. That's none if there's nobody to.
pub fn Family.take_fig(edit self) -> Eater? {
  // The fig goes to exactly one of those in the hollow, and nobody else changes.
  claim match result {
    none => identical(self, old self)
    some(:mother) =>
      old @is_mother_inside() and @mother == old @mother.after_fig() and @chicks == old @chicks
    some(:chick(fed)) => @mother == old @mother
      and (old @chicks)[fed].is_nestling()
      and @chicks[fed] == (old @chicks)[fed].after_fig()
      and every k, chick in old @chicks { k == fed or @chicks[k] == chick }
  }

  claim (result is none)
    == (not old @is_mother_inside() and every chick in old @chicks { not chick.is_nestling() })
  claim @delivered == old @delivered + (if result is none { 0 } else { 1 })
  claim @recent.sum() == old @recent.sum() + (if result is none { 0 } else { 1 })
  claim every second in 0..memory_seconds - 1 { @recent[second] == (old @recent)[second] }
  claim @stage == old @stage and @chicks.size == old @chicks.size

  // A starving chick is never passed over for its mother, or for a chick that's less hungry.
  claim every chick in old @chicks {
    if chick.is_nestling() and chick.hunger >= hunger.starving {
      result is some(:chick(fed)) and (old @chicks)[fed].hunger >= chick.hunger
    }
  }

  // Nor is any chick passed over for one who's less hungry, or a starving mother for a chick that's
  // well fed.
  claim every chick in old @chicks {
    if chick.is_nestling() {
      match result {
        some(:chick(fed)) => (old @chicks)[fed].hunger >= chick.hunger
        else => old @mother.hunger >= chick.hunger
      }
    }
  }

  claim if old @is_mother_inside() and old @mother.hunger >= hunger.starving {
    result == some(:mother) or old @worst_hunger() >= hunger.underfed
  }

  eater = try @next_eater()
  match eater {
    :mother => @mother = @mother.after_fig()
    :chick(k) => @chicks[k] = @chicks[k].after_fig()
  }

  @delivered += 1
  @recent[memory_seconds - 1] += 1
  eater
}

// ## The passing of time

// How much hungrier the mother gets in a second. Outside, she feeds herself.
spec fn mothers_appetite(family: Family) -> Int {
  if family.stage is :sealed | :breaking_out { mother.appetite_inside } else { 0 }
}

pub fn Family.evidence(self) -> Evidence {
  claim result.figs_delivered == @recent.sum()
  claim every chick in @chicks {
    not chick.is_nestling() or chick.hunger <= result.worst_hunger
  }

  claim result.worst_hunger == 0
    or any chick in @chicks { chick.is_nestling() and chick.hunger == result.worst_hunger }

  // The family needs the fewest figs that make up for the hunger that it would gain in that time.
  spec gained =
    memory_seconds * (mothers_appetite(self) + @chicks.sum(chick => Int(chick.appetite())))
  claim (result.figs_needed - 1) * hunger.fig_worth
    < gained
    <= result.figs_needed * hunger.fig_worth

  hers = if @is_mother_inside() { mother.appetite_inside } else { 0 }
  appetite = @chicks.sum(chick => Int(chick.appetite())) + hers
  Evidence {
    figs_delivered: @recent.sum(),
    figs_needed: (appetite * memory_seconds).ceil_div(hunger.fig_worth),
    worst_hunger: @worst_hunger(),
  }
}

pub fn Family.verdict(self) -> Verdict {
  spec has_hungry_chick = any chick in @chicks {
    chick.is_nestling() and chick.hunger >= @mother.patience
  }

  spec falls_short = @recent.sum() < @evidence().figs_needed
  claim (result == :must_help) == (@mother.can_fly() and has_hungry_chick and falls_short)

  @mother.judge(@evidence())
}

// Whether every chick that's left is ready to fly, which is also true if none is left.
pub fn Family.is_brood_raised(self) -> Bool {
  claim result == not any chick in @chicks {
    chick.life is :egg(_) | :nestling and chick.growth < full_growth
  }

  @chicks.all(chick => not chick.is_in_nest() or chick.is_grown())
}

pub fn Family.pass_second(edit self) {
  claim @delivered == old @delivered
  claim @recent == old @recent[1..] + [0]

  // A sealed mother starts on the wall when she judges that she must help, or when she can fly and
  // has no chick left to raise. Nothing else lets her out.
  claim if old @stage == :sealed {
    wants_out = old @verdict() == :must_help or (old @mother.can_fly() and old @is_brood_raised())
    @stage == (if wants_out { :breaking_out } else { :sealed })
  }

  claim @mother.feathers == (old @mother).next_feathers()

  // She gets hungrier by just what the family's need allows for her, until she's through the wall.
  claim if old @stage != :breaking_out or @stage == :breaking_out {
    @mother.hunger == min(old @mother.hunger + mothers_appetite(self), hunger.most)
  }

  // Once she has started on the wall she gets through it, and stays out until the hollow is empty.
  claim if old @stage == :breaking_out {
    @stage == :helping or (@stage == :breaking_out and @wall < old @wall)
  }

  claim if old @stage is :helping | :courting {
    has_young = any chick in old @chicks { chick.is_in_nest() }
    @stage == (if has_young { :helping } else { :courting })
  }

  // Each chick lives this second, unless it's grown and follows its mother out.
  claim @chicks.size == old @chicks.size
  claim every k, chick in old @chicks {
    may_fledge = old @stage == :helping and chick.is_nestling() and chick.is_grown()
    @chicks[k] == chick.after_second() or (may_fledge and @chicks[k].life == :fledged)
  }

  // No grown chick is kept in once she's out: one of them flies in each second.
  claim if old @stage == :helping {
    (any chick in old @chicks { chick.is_nestling() and chick.is_grown() })
      == any k, chick in old @chicks { chick.is_nestling() and @chicks[k].life == :fledged }
  }

  // However little comes, no chick starves to death while her feathers hold her in.
  claim if not old @mother.can_fly() {
    every chick in @chicks { chick.life != :starved }
  }

  // She never sits by, able to fly, while a chick starves and nothing comes.
  claim if old @stage == :sealed and old @mother.can_fly() and old @recent.sum() == 0 {
    every chick in old @chicks {
      if chick.is_nestling() and chick.hunger >= hunger.starving { @stage == :breaking_out }
    }
  }

  // Nor does she leave a growing brood to the martens while none of it is hungry.
  spec is_growing = any chick in old @chicks { chick.is_in_nest() and chick.growth < full_growth }
  claim if old @stage == :sealed and is_growing and old @worst_hunger() < 30 { @stage == :sealed }

  match @stage {
    :courting => {}
    :sealed => @keep_watch()
    :breaking_out => @chip_at_wall()
    :helping => @wait_for_parents()
  }

  if @is_mother_inside() { @mother = @mother.after_second_inside() }
  @chicks = @chicks.map(chick => chick.after_second())
  @recent = @recent[1..] + [0]
}

fn Family.keep_watch(edit self) {
  proved require @stage == :sealed

  if @verdict() == :must_help or (@mother.can_fly() and @is_brood_raised()) {
    @stage = :breaking_out
  } else {
    @wall = min(@wall + 2, full_wall)
  }
}

// Once she's out she feeds herself, so her hunger is forgotten.
fn Family.chip_at_wall(edit self) {
  proved require @stage == :breaking_out

  @wall = max(@wall - 3, 0)
  if @wall > 0 { return }
  @stage = :helping
  @mother.hunger = 0
}

// Grown chicks leave one at a time, and each breaks the wall as it goes.
fn Family.wait_for_parents(edit self) {
  proved require @stage == :helping

  if @chicks.find_where(chick => chick.is_nestling() and chick.is_grown()) is some(k) {
    @chicks[k].life = :fledged
    @wall = 0
  } else if @has_young() {
    @wall = min(@wall + 1, chicks_wall)
  } else {
    @stage = :courting
    @wall = 0
  }
}

// How a mother's time in the hollow ends.
pub type Outcome = stayed | left

// This is none unless she started on the wall between the two. She's judged by the chicks as they
// were when she decided, and not as they are a second later.
pub fn outcome_between(before: Family, after: Family) -> Outcome? {
  spec young = before.chicks.filter(chick => chick.life is :egg(_) | :nestling)
  claim (result is none) == (before.stage != :sealed or after.stage == :sealed)
  claim if result is some(outcome) {
    (outcome == :stayed)
      == (young.size > 0 and every chick in young { chick.growth == full_growth })
  }

  if before.stage != :sealed or after.stage == :sealed { return none }
  if before.has_young() and before.is_brood_raised() { :stayed } else { :left }
}

// ## Martens

const claw_damage = 3

pub type Raid = repelled | clawed_wall | took_chick | found_nothing

// A marten spends one second at the slit.
pub fn Family.suffer_raid(edit self) -> Raid {
  // While the mother is inside, a marten can do no harm at all.
  claim (result == :repelled) == old @is_mother_inside()
  claim if old @is_mother_inside() { identical(self, old self) }
  claim if result != :took_chick { @chicks == old @chicks }

  // Otherwise it takes one chick at most, and only when the wall is down.
  claim @mother == old @mother and @chicks.size == old @chicks.size
  claim if result == :took_chick {
    @wall == 0 and any lost, victim in old @chicks {
      victim.is_in_nest() and every k, chick in old @chicks {
        @chicks[k] == (if k == lost { Chick { ..chick, life: :taken } } else { chick })
      }
    }
  }

  claim @delivered == old @delivered and @recent == old @recent and @stage == old @stage

  if @is_mother_inside() { return :repelled }
  youngest = @chicks.find_last_where(chick => chick.is_in_nest()) else return :found_nothing
  @wall = max(@wall - claw_damage, 0)
  if @wall > 0 { return :clawed_wall }
  @chicks[youngest].life = :taken
  :took_chick
}
