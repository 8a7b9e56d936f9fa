// A sealed family whose chicks have hatched, and are this hungry.
pub fn family_with(hungers: [Hunger], mother_hunger: Hunger = 0, recent_figs: Int = 0) -> Family {
  Family {
    recent: List.filled(memory_seconds - 1, 0) + [recent_figs],
    stage: :sealed,
    mother: Mother { patience: 50, hunger: mother_hunger },
    chicks: hungers.map(level => Chick { life: :nestling, hunger: level }),
  }
}

pub fn with_chicks(family: Family, chicks: [Chick]) -> Family { Family { ..family, chicks } }

pub fn with_mother_out(family: Family) -> Family { Family { ..family, stage: :helping } }

test "a fig goes to the hungriest chick, and to the eldest in a tie" {
  var family = family_with([20, 40, 40])
  expect family.take_fig() == some(:chick(1))
  expect family.chicks.map(chick => chick.hunger) == [20, 28, 40]
  expect family.take_fig() == some(:chick(2))
  expect family.delivered == 2 and family.recent.sum() == 2
}

test "the mother eats only when she's much hungrier than any chick" {
  var peckish = family_with([20], mother_hunger: 35)
  var famished = family_with([20], mother_hunger: 36)
  expect peckish.take_fig() == some(:chick(0))
  expect famished.take_fig() == some(:mother)
  expect famished.mother.hunger == 24
}

test "eggs don't eat, and an empty hollow takes nothing" {
  var family = Family.new(50)
  expect family.take_fig() is none
  family.seal_in(3)
  expect family.take_fig() == some(:mother)
}

// Lets time pass, and delivers a fig every `gap` seconds.
fn live(edit family: Family, seconds: Int, gap: Int? = none) {
  for second in 0..seconds {
    if gap is some(every_seconds) and second % every_seconds == 0 { _ = family.take_fig() }
    family.pass_second()
  }
}

fn deliver(edit family: Family, figs: Int) {
  for _ in 0..figs { _ = family.take_fig() }
}

fn newly_sealed(eggs: Clutch) -> Family {
  var family = Family.new(50)
  family.seal_in(eggs)
  family
}

test "a well supplied mother stays until her chicks are grown, and they all fledge" {
  var family = newly_sealed(3)
  live(edit family, 120, gap: 1)
  expect family.stage == :sealed and family.wall == full_wall and family.mother.can_fly()
  live(edit family, 20, gap: 1)
  expect family.stage == :courting
  expect family.chicks.map(chick => chick.life) == [:fledged, :fledged, :fledged]
}

test "a poorly supplied mother breaks out, and the chicks rebuild half the wall" {
  var family = newly_sealed(3)
  live(edit family, 50, gap: 4)
  expect family.stage == :sealed
  live(edit family, 46, gap: 4)
  expect family.stage == :helping and family.wall == 6
  expect family.chicks.count(chick => chick.is_nestling()) == 3
}

test "in a famine she's trapped until her feathers are back" {
  var family = newly_sealed(2)
  family.mother.hunger = 100
  live(edit family, 99)
  expect family.stage == :sealed and family.verdict() == :cannot_fly
  live(edit family, 6)
  expect family.stage == :helping
}

test "she remembers twenty seconds of deliveries, and counts every mouth" {
  var family = family_with([30, 10])
  _ = family.take_fig()
  live(edit family, 19)
  expect family.evidence() == Evidence { figs_delivered: 1, figs_needed: 5, worst_hunger: 37 }
  live(edit family, 1)
  expect family.evidence().figs_delivered == 0
}

test "a mother who's out feeds herself, so only her chicks need figs brought" {
  family = Family { ..family_with([30, 10]), stage: :helping }
  expect family.evidence().figs_needed == 4
}

test "every brood comes to an end, however it's fed" {
  var family = newly_sealed(each(1..=4))
  live(edit family, 400, gap: each(1, 2, 3, 5, 8, 13, 400))
  expect family.stage == :courting
}

// The claims let her stay by a starving chick so long as enough figs come. This father brings what
// the test draws, and on top of that just enough to keep her in.
test "no chick starves while its mother is inside, however meanly she's supplied" (
  patience: Patience,
  eggs: Clutch,
  loads: List<u8>,
) {
  var family = Family.new(patience), second = 0
  family.seal_in(eggs)
  while family.is_mother_inside() {
    for _ in 0..(loads.get(second) else 0) % 7 { _ = family.take_fig() }
    while family.stage == :sealed and family.verdict() == :must_help { _ = family.take_fig() }
    family.pass_second()
    expect family.chicks.all(chick => chick.life != :starved)
    second += 1
  }
}

// A famine holds her in for longer, so this father brings nothing until his `arrival`. He brings
// one load then, and after it just enough to keep her in.
test "no chick starves while its mother is inside, however late the figs begin" {
  for patience in [30, 50, 70] {
    for eggs in 1..=4 {
      for arrival in 0..90 {
        for load in [0, 1, 3, 6, 20] {
          var family = Family.new(patience), second = 0
          family.seal_in(eggs)
          while family.is_mother_inside() {
            if second == arrival { deliver(edit family, load) }
            while second >= arrival and family.stage == :sealed and family.verdict() == :must_help {
              deliver(edit family, 1)
            }

            family.pass_second()
            expect family.chicks.all(chick => chick.life != :starved)
            second += 1
          }
        }
      }
    }
  }
}

test "she lays on a full stomach, so with no figs her feathers take 75 seconds for every brood" {
  var family = newly_sealed(each(1..=4))
  for _ in 0..2 {
    live(edit family, 74)
    expect not family.mother.can_fly()
    live(edit family, 1)
    expect family.mother.can_fly()
    live(edit family, 200)
    family.seal_in(3)
  }
}

test "a mother who gets nothing is out after 80 seconds with her chicks alive, whatever her limit" {
  var family = Family.new(each(30..=70))
  family.seal_in(2)
  for feathers in [50, 75, 100] {
    live(edit family, 25)
    expect family.mother.feathers == feathers and family.stage == :sealed
  }

  expect family.chicks.map(chick => chick.hunger) == [91, 79]
  for _ in 76..=79 {
    live(edit family, 1)
    expect family.stage == :breaking_out
  }

  live(edit family, 1)
  expect family.stage == :helping and family.chicks.all(chick => chick.is_nestling())
}

test "a well fed mother's feathers take 50 seconds" {
  var family = newly_sealed(2)
  live(edit family, 49, gap: 1)
  expect family.mother.feathers == 98
  live(edit family, 1, gap: 1)
  expect family.mother.can_fly()
}

test "her feathers pick up again once she's fed" {
  var family = newly_sealed(2)
  live(edit family, 40)
  expect family.mother.feathers == 65
  deliver(edit family, 12)
  live(edit family, 1)
  live(edit family, 9, gap: 1)
  expect family.mother.feathers == 85
  live(edit family, 7, gap: 1)
  expect not family.mother.can_fly()
  live(edit family, 1, gap: 1)
  expect family.mother.can_fly()
}

test "a marten claws through the chicks' wall and takes the youngest, unless the mother is in" {
  var guarded = Family { ..family_with([0, 0]), wall: 6 }
  var unguarded = Family { ..guarded, stage: :helping }
  expect guarded.suffer_raid() == :repelled
  expect unguarded.suffer_raid() == :clawed_wall
  expect unguarded.suffer_raid() == :took_chick
  expect unguarded.chicks.map(chick => chick.life) == [:nestling, :taken]
}

test "a mother who's still breaking the wall keeps a marten off, and is fed" {
  var family = Family { ..family_with([0], mother_hunger: 40), stage: :breaking_out, wall: 3 }
  expect family.suffer_raid() == :repelled and family.wall == 3
  expect family.take_fig() == some(:mother)
}

test "a brood is raised only when no egg or growing chick is left" {
  grown = Chick { life: :nestling, growth: full_growth }
  family = Family { ..family_with([]), chicks: [grown, Chick { life: :starved }] }
  expect family.is_brood_raised()
  youngest = each(Chick { life: :egg(3) }, Chick { ..grown, growth: full_growth - 1 })
  expect not Family { ..family, chicks: [grown, youngest] }.is_brood_raised()
}

// What comes of a mother's next second, if no figs have come and her chicks are like this.
fn outcome_with(chicks: [Chick]) -> Outcome? {
  before = Family { ..family_with([]), chicks }
  var after = copy before
  after.pass_second()
  outcome_between(before, after)
}

test "a mother has stayed only if she has a chick left, and all that are left are full grown" {
  grown = Chick { life: :nestling, growth: full_growth }
  (nearly, dead) = (Chick { life: :nestling, growth: full_growth - 1 }, Chick { life: :starved })
  expect outcome_with([grown, grown]) == some(:stayed)
  expect outcome_with([grown, dead]) == some(:stayed)
  expect outcome_with([Chick { ..grown, hunger: 60 }]) == some(:stayed)
  expect outcome_with([dead, dead]) == some(:left)
  expect outcome_with([grown, nearly]) is none

  // This chick is grown by the end of the second in which its hunger brings her out.
  expect outcome_with([grown, Chick { ..nearly, hunger: 60 }]) == some(:left)
}
