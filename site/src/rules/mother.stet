// A mother, and her choice between guarding the nest from inside and foraging for it outside.
import ./hunger { Hunger }

pub const full_feathers = 100

// How much hungrier she gets in each second that she's inside.
pub const appetite_inside = 1

// From this hunger of her own, her feathers grow at half the pace.
const slowing_hunger = 25

pub type Feathers = Int where 0 <= it <= full_feathers

// How hungry she lets a chick get before she thinks of leaving. Each mother has her own.
pub type Patience = Int where 30 <= it <= 70

pub data Mother {
  patience: Patience,
  feathers: Feathers = full_feathers,
  hunger: Hunger = 0,
  figs_eaten: Int = 0,
}

pub fn Mother.can_fly(self) -> Bool {
  claim result == (@feathers >= full_feathers)

  @feathers == full_feathers
}

pub fn Mother.is_molt_slowed(self) -> Bool {
  claim result == (@feathers < full_feathers and @hunger >= 25)

  not @can_fly() and @hunger >= slowing_hunger
}

// The feathers that she has after one more second inside.
pub spec fn Mother.next_feathers(self) -> Int {
  // Hunger slows her feathers but never stops them, so a famine can't trap her for good.
  claim result == full_feathers or result > @feathers

  // Nor can anything hurry them.
  claim @feathers <= result <= @feathers + 2

  min(@feathers + (if @hunger < 25 { 2 } else { 1 }), full_feathers)
}

pub fn Mother.after_fig(self) -> Mother {
  claim result.figs_eaten == @figs_eaten + 1 and (result.hunger < @hunger or result.hunger == 0)
  claim result.hunger == max(@hunger - hunger.fig_worth, 0)
  claim result.feathers == @feathers and result.patience == @patience

  Mother { ..self, hunger: hunger.after_fig(@hunger), figs_eaten: @figs_eaten + 1 }
}

pub fn Mother.after_second_inside(self) -> Mother {
  claim result.feathers == @next_feathers()
  claim result.patience == @patience and result.figs_eaten == @figs_eaten

  gain = if @is_molt_slowed() { 1 } else { 2 }
  Mother {
    ..self,
    hunger: hunger.after_second(@hunger, appetite_inside),
    feathers: min(@feathers + gain, full_feathers),
  }
}

// All that she judges by. The two counts of figs are for the same few seconds, and `worst_hunger`
// is that of her hungriest chick.
pub data Evidence { figs_delivered: Int, figs_needed: Int, worst_hunger: Hunger }

pub type Verdict = cannot_fly | chicks_are_fed | deliveries_keep_up | must_help

pub fn Mother.judge(self, evidence: Evidence) -> Verdict {
  claim (result == :must_help)
    == (@feathers == full_feathers
      and evidence.worst_hunger >= @patience
      and evidence.figs_delivered < evidence.figs_needed)

  if not @can_fly() { return :cannot_fly }
  if evidence.worst_hunger < @patience { return :chicks_are_fed }
  if evidence.figs_delivered >= evidence.figs_needed { :deliveries_keep_up } else { :must_help }
}
