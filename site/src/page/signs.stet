// The card's bars, which show all that a mother judges by.
import ../rules/chick { Chick }
import ../rules/family { Family, memory_seconds }
import ../rules/mother { Mother, Patience, full_feathers }
import ./words

// A bar that `is_bad` is red, and a `limit` is marked on it by a tick.
pub data Sign {
  label: Text,
  reading: Text = "",
  percent: Int = 0,
  is_bad: Bool = false,
  limit: Int? = none,
}

// Nothing is red until a chick has reached its mother's limit.
spec fn raises_no_false_alarm(signs: [Sign], family: Family) -> Bool {
  every sign in signs {
    not sign.is_bad or family.worst_hunger() >= family.mother.patience
  }
}

pub fn in_full(family: Family) -> List<Sign> {
  claim raises_no_false_alarm(result, family)

  chicks = family.chicks.map(chick => of_chick(chick, family.mother.patience))
  if family.stage == :courting { chicks } else { [of_feathers(family), of_figs(family)] + chicks }
}

// What a small screen has room for.
pub fn in_brief(family: Family) -> List<Sign> {
  spec has_hatched = any chick in family.chicks { chick.life == :nestling }
  spec is_empty = family.stage is :courting | :helping
    and every chick in family.chicks { chick.life is :fledged | :starved | :taken }
  claim result.size == (if is_empty { 0 } else if has_hatched { 3 } else { 2 })
  claim if has_hatched {
    result[2].percent == family.evidence().worst_hunger
      and result[2].limit == some(family.mother.patience)
  }

  claim raises_no_false_alarm(result, family)

  if not family.is_mother_inside() and not family.has_young() { return [] }

  var signs: List<Sign> = [of_feathers(family), of_figs(family)]
  if family.chicks.any(chick => chick.is_nestling()) {
    signs.push(of_hunger("Hungriest chick", family.worst_hunger(), family.mother.patience))
  }

  signs
}

fn of_feathers(family: Family) -> Sign {
  feathers = family.mother.feathers
  Sign { label: "Flight feathers", reading: "{feathers}%", percent: feathers }
}

fn of_figs(family: Family) -> Sign {
  // It's red just when the shortfall would bring out a mother who could fly.
  spec feathered = Mother { ..family.mother, feathers: full_feathers }
  claim result.is_bad == (feathered.judge(family.evidence()) == :must_help)

  evidence = family.evidence()
  Sign {
    label: "Figs in the last {memory_seconds} s",
    reading: "{evidence.figs_delivered} of {evidence.figs_needed} needed",
    percent: min(evidence.figs_delivered * 100 / max(evidence.figs_needed, 1), 100),
    is_bad: evidence.figs_delivered < evidence.figs_needed
      and evidence.worst_hunger >= family.mother.patience,
  }
}

fn of_chick(chick: Chick, limit: Patience) -> Sign {
  label = words.state_of(chick)
  if chick.is_nestling() { of_hunger(label, chick.hunger, limit) } else { Sign { label } }
}

fn of_hunger(label: Str, hunger: Int, limit: Patience) -> Sign {
  Sign { label, reading: "hunger {hunger}", percent: hunger, is_bad: hunger >= limit, limit }
}
