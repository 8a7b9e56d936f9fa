// What the page says about the families and the seeds.
import ../life/chronicle { Record }
import ../life/forest { Forest }
import ../life/stranglers { Stranglers }
import ../rules/chick { Chick, full_growth }
import ../rules/family { Family, Outcome }
import ../rules/ledger { father_of }
import ../rules/mother { Verdict }
import ../rules/provider { Begging }

pub fn headline(family: Family) -> Str {
  match family.stage {
    :courting => "An empty hollow"
    :sealed => "Sealed in"
    :breaking_out => "Breaking out"
    :helping => "The mother is out"
  }
}

pub fn mothers_mind(family: Family) -> Str {
  match family.stage {
    :courting => "The pair will nest here again soon."
    _ if family.mother.is_molt_slowed() => "Hunger is slowing her feathers. She can't leave yet."
    _ if not family.mother.can_fly() => reason_for(:cannot_fly)
    _ if not family.has_young() => "No chick is left in the hollow."
    _ if family.is_brood_raised() => "Her chicks are grown, and ready to fly."
    :sealed => reason_for(family.verdict())
    :breaking_out => "Too little came. She has made up her mind to help."
    :helping => "Two beaks bring figs, but nobody guards the chicks."
  }
}

table reason_for(verdict: Verdict) -> Str {
  :cannot_fly         => "She can't leave until her feathers have regrown."
  :chicks_are_fed     => "She could fly, but her chicks are fed, so she guards them."
  :deliveries_keep_up => "A chick is hungry, but enough is coming, so she stays."
  :must_help          => "Too little is coming. Unless more comes now, she'll leave."
}

pub table sound_of(begging: Begging) -> Str {
  :silence   => "silence"
  :murmur    => "a murmur"
  :calling   => "calling"
  :clamor    => "a clamor"
  :screaming => "screaming"
}

pub fn state_of(chick: Chick) -> Text {
  match chick.life {
    :egg(_) => "Egg"
    :nestling => "Chick, {chick.growth * 100 / full_growth}% grown"
    :fledged => "Fledged"
    :starved => "Starved"
    :taken => "Taken by a marten"
  }
}

pub fn fathers_errand(forest: Forest, nest: Size) -> Text {
  bird = forest.birds[father_of(nest)]
  load = forest.ledger.parents[father_of(nest)].load
  match bird.errand {
    :look_at(_) => "is looking for figs"
    :gather_at(_) => "is in a fig tree"
    _ if forest.swallowing(father_of(nest)) is not none => "is eating what he brought"
    _ if bird.is_home(forest.time) => "is at the slit"
    _ if load == 0 => "is flying home with nothing"
    else => "is flying home with {load.with_noun("fig", "figs")}"
  }
}

pub fn fathers_memory(forest: Forest, nest: Size) -> Text {
  heard = forest.ledger.parents[father_of(nest)].heard
  seconds = (forest.time - forest.birds[father_of(nest)].listened_at).to_int_clamped()
  "{sound_of(heard)}, {seconds} s ago"
}

// ## What follows each count in the census

pub fn sealed_in(mothers: Int) -> Str {
  if mothers == 1 { "mother sealed in" } else { "mothers sealed in" }
}

pub fn starving(nests: Int) -> Str {
  if nests == 1 { "nest starving" } else { "nests starving" }
}

// ## Seeds, and whether they paid

pub fn next_seed(stranglers: Stranglers) -> Text {
  stays = stranglers.stays_to_next_seed() else return "No more seeds will come."
  "Next seed when {stays} more {if stays == 1 { "mother stays" } else { "mothers stay" }}."
}

// Each sentence is left out until it has something to count.
pub fn record_of(record: Record) -> Text? {
  var sentences = List<Text>()
  if record.broods > 0 {
    sentences.push(
      "She stayed for {record.stayed} of {record.broods.with_noun("brood", "broods")}."
    )
  }

  if record.fledged + record.lost > 0 {
    sentences.push("{record.fledged.with_noun("chick", "chicks")} fledged, {record.lost} lost.")
  }

  if sentences.is_empty() { none } else { sentences.join(" ") }
}

pub fn share_who_stayed(outcomes: [Outcome]) -> Text? {
  if outcomes.is_empty() { return none }
  stayed = outcomes.count(outcome => outcome == :stayed)
  "{stayed} of the last {outcomes.size.with_noun("mother", "mothers")} stayed"
}
