// A family in its hollow. Other modules can change one only through these methods, so the claims on
// the type hold whatever they do.
import ./chick { Chick }
import ./hunger { Hunger }
import ./mother { Mother, Patience }

// A mother judges by the deliveries of this many seconds.
pub const memory_seconds = 20

// She takes a fig for herself only when she's this much hungrier than every chick.
const self_denial = 15

const first_hatching = 12
const hatching_gap = 6

pub type Clutch = Int where 1 <= it <= 4

// Between broods the pair is `courting`, and the hollow is empty.
pub type Stage = courting | sealed | breaking_out | helping

pub type Eater = mother | chick(Size)

// `recent` has the figs that were delivered in each of the last few seconds, with the newest last.
// A chick stays in `chicks` after it has gone, until the next clutch is laid.
pub type Family {
  pub readonly mother: Mother,
  pub readonly chicks: List<Chick> = [],
  pub readonly stage: Stage = :courting,
  pub readonly recent: List<Int>,
  pub readonly delivered: Int = 0,
  eaten_by_past_broods: Int = 0,
} where recent.size == memory_seconds
  // Every fig that was ever delivered was eaten once.
  claim @delivered == @mother.figs_eaten + figs_eaten_by(@chicks) + @eaten_by_past_broods
  // A mother whose feathers haven't regrown is always sealed in.
  claim @stage == :sealed or @mother.feathers == mother.full_feathers
  claim if @stage == :courting {
    every chick in @chicks { not chick.is_in_nest() }
  }

spec fn figs_eaten_by(chicks: [Chick]) -> Int { chicks.sum(chick => chick.figs_eaten) }

pub fn Family.new(patience: Patience) -> Family {
  Family { mother: Mother { patience }, recent: List.filled(memory_seconds, 0) }
}

pub fn Family.is_mother_inside(self) -> Bool { @stage is :sealed | :breaking_out }

// The mother enters an empty hollow, drops her flight feathers and lays.
pub fn Family.seal_in(edit self, eggs: Clutch) {
  claim @delivered == old @delivered
  claim if old @stage == :courting {
    @stage == :sealed and @mother.feathers == 0 and @chicks.size == eggs
  } else {
    identical(self, old self)
  }

  if @stage != :courting { return }
  @eaten_by_past_broods += @chicks.sum(chick => chick.figs_eaten)
  @chicks = List.filled_by(eggs, k => Chick { life: :egg(first_hatching + k * hatching_gap) })
  @mother.feathers = 0
  @stage = :sealed
}

// The position of the hungriest nestling. The eldest wins a tie.
fn hungriest(chicks: [Chick]) -> Size? {
  claim if result is some(found) {
    found < chicks.size and chicks[found].is_nestling() and every chick in chicks {
      not chick.is_nestling() or chick.hunger <= chicks[found].hunger
    }
  } else {
    every chick in chicks { not chick.is_nestling() }
  }

  var found: Size? = none
  for k, chick in chicks {
    if not chick.is_nestling() { continue }
    if found is some(best) and chicks[best].hunger >= chick.hunger { continue }
    found = k
  }

  found
}

pub fn Family.worst_hunger(self) -> Hunger { @chicks[hungriest(@chicks) else return 0].hunger }

fn Family.next_eater(self) -> Eater? {
  k = hungriest(@chicks) else return if @is_mother_inside() { :mother } else { none }
  is_her_turn = @is_mother_inside() and @mother.hunger > @chicks[k].hunger + self_denial
  if is_her_turn { :mother } else { :chick(k) }
}

// Takes one fig through the slit, and returns who ate it. That's none if there's nobody to.
pub fn Family.feed(edit self) -> Eater? {
  // The fig goes to exactly one of those in the hollow, and nobody else changes.
  claim match result {
    none => identical(self, old self)
    some(:mother) =>
      old @is_mother_inside() and @mother == old @mother.after_fig() and @chicks == old @chicks
    some(:chick(fed)) => @mother == old @mother
      and (old @chicks)[fed].is_nestling()
      and @chicks[fed] == (old @chicks)[fed].after_fig()
      and every k, chick in old @chicks { k == fed or @chicks[k] == chick }
  }

  claim (result is none)
    == (not old @is_mother_inside() and every chick in old @chicks { not chick.is_nestling() })
  claim @delivered == old @delivered + (if result is none { 0 } else { 1 })
  claim @stage == old @stage and @chicks.size == old @chicks.size

  // A starving chick is never passed over for its mother, or for a chick that's less hungry.
  claim every chick in old @chicks {
    if chick.is_nestling() and chick.hunger >= hunger.starving {
      result is some(:chick(fed)) and (old @chicks)[fed].hunger >= chick.hunger
    }
  }

  eater = try @next_eater()
  match eater {
    :mother => @mother = @mother.after_fig()
    :chick(k) => @chicks[k] = @chicks[k].after_fig()
  }

  @delivered += 1
  @recent[memory_seconds - 1] += 1
  eater
}
