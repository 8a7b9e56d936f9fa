// One chick, from the egg until it leaves the hollow, alive or not.
import ./hunger { Hunger }

pub const full_growth = 200

pub type Growth = Int where 0 <= it <= full_growth
pub type Life = egg(seconds_left: Size) | nestling | fledged | starved | taken

pub data Chick {
  life: Life,
  hunger: Hunger = 0,
  growth: Growth = 0,
  seconds_starving: Int = 0,
  figs_eaten: Int = 0,
}

// The family's claims ask these three questions, as its code does, so each has a claim of its own.
pub fn Chick.is_nestling(self) -> Bool {
  claim result == (@life is not :egg(_) | :fledged | :starved | :taken)

  @life is :nestling
}

pub fn Chick.is_in_nest(self) -> Bool {
  claim result == (@life is not :fledged | :starved | :taken)

  @life is :egg(_) | :nestling
}

pub fn Chick.is_grown(self) -> Bool {
  claim result == (@growth >= full_growth)

  @growth == full_growth
}

// How much hungrier it gets each second.
pub fn Chick.appetite(self) -> u8 {
  claim (result > 0) == (@life == :nestling)

  if not @is_nestling() { 0 } else if @growth < full_growth / 3 { 1 } else { 2 }
}

pub fn Chick.after_fig(self) -> Chick {
  claim result.figs_eaten == @figs_eaten + 1 and (result.hunger < @hunger or result.hunger == 0)
  claim result.hunger == max(@hunger - hunger.fig_worth, 0)
  claim result == Chick { ..self, hunger: result.hunger, figs_eaten: result.figs_eaten }

  Chick { ..self, hunger: hunger.after_fig(@hunger), figs_eaten: @figs_eaten + 1 }
}

pub fn Chick.after_second(self) -> Chick {
  claim result.figs_eaten == @figs_eaten

  // Time harms only a chick that's starving, and never brings one back.
  claim if @is_in_nest() and not result.is_in_nest() {
    result.life == :starved and result.hunger >= hunger.starving
  }

  claim if not @is_in_nest() { result == self }

  // Every second counts: an egg comes nearer to hatching, and a nestling gets hungrier, and grows
  // unless it's starving.
  claim if @life is :egg(left) {
    result == Chick { ..self, life: if left == 0 { :nestling } else { :egg(left - 1) } }
  }

  claim if @life == :nestling {
    result.life is :nestling | :starved
      and result.hunger == min(@hunger + @appetite(), hunger.most)
      and result.growth >= @growth
      and (result.growth > @growth or @is_grown() or result.hunger >= hunger.starving)
  }

  match @life {
    :egg(0) => Chick { ..self, life: :nestling }
    :egg(seconds_left) => Chick { ..self, life: :egg(seconds_left - 1) }
    :nestling => @older_nestling()
    else => self
  }
}

fn Chick.older_nestling(self) -> Chick {
  var older = Chick { ..self, hunger: hunger.after_second(@hunger, @appetite()) }
  if older.hunger < hunger.starving {
    gain = if older.hunger < hunger.underfed { 2 } else { 1 }
    older.growth = min(@growth + gain, full_growth)
    older.seconds_starving = max(@seconds_starving - 1, 0)
  } else {
    older.seconds_starving += 1
    if older.seconds_starving > @endurance() { older.life = :starved }
  }

  older
}

// A larger chick lasts longer without food, so a famine takes the youngest first.
fn Chick.endurance(self) -> Int { 15 + @growth / 5 }
