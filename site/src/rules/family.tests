// A sealed family whose chicks have hatched, and are this hungry.
fn family_with(hungers: [Hunger], mother_hunger: Hunger = 0) -> Family {
  Family {
    ..Family.new(50),
    stage: :sealed,
    mother: Mother { patience: 50, hunger: mother_hunger },
    chicks: hungers.map(level => Chick { life: :nestling, hunger: level }),
  }
}

test "a fig goes to the hungriest chick, and to the eldest in a tie" {
  var family = family_with([20, 40, 40])
  expect family.feed() == some(:chick(1))
  expect family.chicks.map(chick => chick.hunger) == [20, 28, 40]
  expect family.feed() == some(:chick(2))
  expect family.delivered == 2 and family.recent.sum() == 2
}

test "the mother eats only when she's much hungrier than any chick" {
  var peckish = family_with([20], mother_hunger: 35)
  var famished = family_with([20], mother_hunger: 36)
  expect peckish.feed() == some(:chick(0))
  expect famished.feed() == some(:mother)
  expect famished.mother.hunger == 24
}

test "eggs don't eat, and an empty hollow takes nothing" {
  var family = Family.new(50)
  expect family.feed() is none
  family.seal_in(3)
  expect family.feed() == some(:mother)
}
