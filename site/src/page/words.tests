import ../life/chronicle { after_two_broods }
import ../life/stranglers { after_stays }
import ../rules/family { Clutch }
import ../rules/mother { Patience }
import ../rules/provider { Load }

// Each thing that's said of a mother in turn, as one brood is raised on a fig every `gap` seconds.
fn story(gap: Int) -> List<Text> {
  var family = Family.new(50), lines = List<Text>()
  family.seal_in(3)
  for second in 0..300 {
    line = "{headline(family)}: {mothers_mind(family)}"
    if not lines.has(line) { lines.push(line) }
    if second % gap == 0 { _ = family.take_fig() }
    family.pass_second()
  }

  lines
}

test "a well fed mother guards her chicks until they're grown" {
  expect story(gap: 1) == [
    "Sealed in: She can't leave until her feathers have regrown.",
    "Sealed in: She could fly, but her chicks are fed, so she guards them.",
    "Sealed in: Her chicks are grown, and ready to fly.",
    "Breaking out: Her chicks are grown, and ready to fly.",
    "The mother is out: Her chicks are grown, and ready to fly.",
    "The mother is out: No chick is left in the hollow.",
    "An empty hollow: The pair will nest here again soon.",
  ]
}

test "a poorly fed mother says why she leaves" {
  expect story(gap: 4)[1..6] == [
    "Sealed in: Hunger is slowing her feathers. She can't leave yet.",
    "Sealed in: She could fly, but her chicks are fed, so she guards them.",
    "Sealed in: Too little is coming. Unless more comes now, she'll leave.",
    "Breaking out: Too little came. She has made up her mind to help.",
    "The mother is out: Two beaks bring figs, but nobody guards the chicks.",
  ]
}

test "a mother whom a fig can still keep in isn't said to have decided" {
  var family = Family.new(50)
  family.seal_in(3)
  while family.verdict() != :must_help { family.pass_second() }
  said = mothers_mind(family)

  for _ in 0..12 { _ = family.take_fig() }
  family.pass_second()
  expect family.stage == :sealed
  expect said == "Too little is coming. Unless more comes now, she'll leave."
}

test "with no figs, hunger is said to slow her feathers from 25 seconds until they're full" {
  var family = Family.new(50)
  family.seal_in(2)
  for seconds in 0..=75 {
    expect mothers_mind(family) == match seconds {
      ..=24 => "She can't leave until her feathers have regrown."
      25..=74 => "Hunger is slowing her feathers. She can't leave yet."
      else => "Too little is coming. Unless more comes now, she'll leave."
    }

    family.pass_second()
  }
}

test "with a fig before every second, hunger is never said to slow her feathers" {
  var family = Family.new(50)
  family.seal_in(2)
  while family.stage != :courting {
    _ = family.take_fig()
    family.pass_second()
    expect not mothers_mind(family).starts_with("Hunger is slowing")
  }
}

type Forecast = stays | leaves | leaves_unless_fed

// What a reader would take each line to mean.
fn forecast_in(line: Str) -> Forecast {
  match line {
    "She can't leave until her feathers have regrown." => :stays
    "Hunger is slowing her feathers. She can't leave yet." => :stays
    "She could fly, but her chicks are fed, so she guards them." => :stays
    "A chick is hungry, but enough is coming, so she stays." => :stays
    "Too little is coming. Unless more comes now, she'll leave." => :leaves_unless_fed
    "Her chicks are grown, and ready to fly." => :leaves
    else => panic("what does this say that she'll do? {line}")
  }
}

fn leaves_after(figs: Int, family: Family) -> Bool {
  var later = family
  for _ in 0..figs { _ = later.take_fig() }
  later.pass_second()
  later.stage != :sealed
}

test "a sealed mother does as the card says she will, however the figs come" (
  patience: Patience,
  eggs: Clutch,
  load: Load,
  gap: u8,
) {
  var family = Family.new(patience), second = 0
  family.seal_in(eggs)
  while family.stage == :sealed {
    outcomes = (leaves_after(0, family), leaves_after(20, family))
    expect outcomes == match forecast_in(mothers_mind(family)) {
      :stays => (false, false)
      :leaves => (true, true)
      :leaves_unless_fed => (true, false)
    }

    if second % (gap % 16 + 1) == 0 {
      for _ in 0..load { _ = family.take_fig() }
    }

    family.pass_second()
    second += 1
  }
}

// Whether all that a line says of the present agrees with the figures that the card's bars show.
fn agrees_with_bars(line: Str, family: Family) -> Bool {
  evidence = family.evidence()
  is_short = evidence.figs_delivered < evidence.figs_needed
  is_hungry = evidence.worst_hunger >= family.mother.patience
  can_fly = family.mother.feathers == 100
  meanings: List<(Text, Bool)> = [
    ("little is coming", is_short),
    ("enough is coming", not is_short),
    ("chicks are fed", not is_hungry),
    ("chick is hungry", is_hungry),
    ("can't leave", not can_fly),
    ("could fly", can_fly),
  ]

  meanings.all(((phrase, is_so)) => is_so or not line.contains(phrase))
}

test "the card's words never contradict its bars, whenever the family is fed by hand" (
  patience: Patience,
  eggs: Clutch,
  gap: u8,
  figs_by_hand: u8,
) {
  var family = Family.new(patience), second = 0
  family.seal_in(eggs)
  while family.stage != :courting {
    if second % (gap % 16 + 1) == 0 { _ = family.take_fig() }
    var fed = copy family
    for _ in 0..figs_by_hand % 32 { _ = fed.take_fig() }
    expect agrees_with_bars(mothers_mind(fed), fed)
    family.pass_second()
    second += 1
  }
}

test "a chick's growth is given as a share of the whole" {
  expect state_of(Chick { life: :nestling, growth: 50 }) == "Chick, 25% grown"
}

test "a father's round is told in order, and his news gets older until he's back" {
  var forest = Forest.new(1), errands = List<Text>()
  for tree in 0..forest.hillside.fig_trees.size { forest.ripen(tree) }
  nest = forest.ledger.families.find_where(family => family.mother.feathers < 10)
    else panic("no mother has just laid")
  while not fathers_memory(forest, nest).ends_with("murmur, 0 s ago") { forest.advance(0.125) }

  (start, listened_at) = (forest.time, forest.birds[father_of(nest)].listened_at)
  while forest.ledger.parents[father_of(nest)].load > 0 or errands.size < 4 {
    errand = fathers_errand(forest, nest)
    if errands.last() != errand { errands.push(errand) }
    expect fathers_memory(forest, nest)
      == "a murmur, {(forest.time - listened_at).to_int_clamped()} s ago"
    expect forest.time < start + 60.0
    forest.advance(0.125)
  }

  expect errands == [
    "is at the slit",
    "is looking for figs",
    "is in a fig tree",
    "is flying home with 3 figs",
    "is at the slit",
  ]
}

// The forest is looked at between ticks, when a fig of the last five is still going down.
test "a father is said to be eating for half a second after each fig that he eats, and never else" {
  var forest = Forest.new(1), totals = List<List<Int>>()
  forest.advance(0.05)
  for tick in 0..200 {
    totals.push(forest.ledger.eaten_on_perch)
    if tick >= 5 {
      for nest in 0..forest.nests.size {
        has_eaten = totals[tick][father_of(nest)] > totals[tick - 5][father_of(nest)]
        expect (fathers_errand(forest, nest) == "is eating what he brought") == has_eaten
      }
    }

    forest.advance(0.1)
  }

  expect totals[199].sum() > totals[0].sum() + 100
}

test "a nest's record is told in full once she has stayed for one brood and left another" {
  expect record_of(after_two_broods().records[7])
    == "She stayed for 1 of 2 broods. 5 chicks fledged, 1 lost."
}

test "a record says nothing of broods or of chicks until it has one to count" {
  expect record_of(Record {}) is none
  expect record_of(Record { broods: 1 }) == "She stayed for 0 of 1 brood."
  expect record_of(Record { fledged: 1 }) == "1 chick fledged, 0 lost."
  expect record_of(Record { lost: 2 }) == "0 chicks fledged, 2 lost."
}

test "the census has a singular for one mother or nest, and a plural for any other count" {
  expect (sealed_in(1), starving(1)) == ("mother sealed in", "nest starving")
  count = each(0, 2, 11, 21, 101)
  expect (sealed_in(count), starving(count)) == ("mothers sealed in", "nests starving")
}

test "the census says how many stayed, of as many as there have been" {
  expect share_who_stayed([]) is none
  expect share_who_stayed([:left]) == "0 of the last 1 mother stayed"
  expect share_who_stayed(List.filled(19, Outcome.stayed) + List.filled(50, Outcome.left))
    == "19 of the last 69 mothers stayed"
}

test "the hint says how near the next seed is, until the last has come" {
  expect [0, 19, 20, 339, 340, 400].map(mothers => next_seed(after_stays(mothers))) == [
    "Next seed when 20 more mothers stay.",
    "Next seed when 1 more mother stays.",
    "Next seed when 20 more mothers stay.",
    "Next seed when 1 more mother stays.",
    "No more seeds will come.",
    "No more seeds will come.",
  ]
}
