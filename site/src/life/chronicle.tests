// The chronicle of one brood of three, from sealing to the end.
fn brood(is_fed: Bool) -> Chronicle {
  var family = Family.new(50), chronicle = Chronicle.new()
  family.seal_in(3)
  for second in 0..200 {
    before = copy family
    if is_fed { _ = family.feed() }
    family.pass_second()
    chronicle.compare(7, before, family, F64(second))
  }

  chronicle
}

test "a mother's leaving and each fledging are noted once" {
  chronicle = brood(is_fed: true)
  expect chronicle.tally == Tally { fledged: 3 }
  expect chronicle.happenings.map(happening => happening.event)
    == [:broke_out(7), :fledged(7), :fledged(7), :fledged(7)]
}

test "starved chicks stay in the tally after the events are forgotten" {
  var chronicle = brood(is_fed: false)
  expect chronicle.happenings.count(happening => happening.event == :lost_chick(7)) == 3
  chronicle.forget_old(220.0)
  expect chronicle.happenings.is_empty() and chronicle.tally == Tally { starved: 3 }
}
