const hard_times = Evidence { figs_delivered: 3, figs_needed: 9, worst_hunger: 50 }

test "she leaves only when she can fly, a chick is hungry, and deliveries fall short" {
  mother = Mother { patience: 50 }
  expect mother.judge(hard_times) == :must_help
  expect Mother { ..mother, feathers: 99 }.judge(hard_times) == :cannot_fly
  expect mother.judge(Evidence { ..hard_times, worst_hunger: 49 }) == :chicks_are_fed
  expect mother.judge(Evidence { ..hard_times, figs_delivered: 9 }) == :deliveries_keep_up
}

test "a patient mother stays where an anxious one leaves" {
  expect Mother { patience: 70 }.judge(hard_times) == :chicks_are_fed
  expect Mother { patience: 30 }.judge(hard_times) == :must_help
}

test "feathers regrow at half the pace once her hunger is 25" {
  expect Mother { patience: 50, feathers: 10, hunger: 24 }.after_second_inside().feathers == 12
  expect Mother { patience: 50, feathers: 10, hunger: 25 }.after_second_inside().feathers == 11
}
