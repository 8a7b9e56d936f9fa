// The chronicle of one brood of three, from sealing to the end.
fn brood(is_fed: Bool) -> Chronicle {
  var family = Family.new(50), chronicle = Chronicle.new()
  family.seal_in(3)
  for second in 0..200 {
    before = copy family
    if is_fed { _ = family.feed() }
    family.pass_second()
    chronicle.compare(7, before, family, F64(second))
  }

  chronicle
}

test "a mother's leaving and each fledging are noted once" {
  chronicle = brood(is_fed: true)
  expect chronicle.tally == Tally { fledged: 3 }
  expect chronicle.happenings.map(happening => happening.event)
    == [:broke_out(7), :fledged(7), :fledged(7), :fledged(7)]
}

test "starved chicks stay in the tally after the events are forgotten" {
  var chronicle = brood(is_fed: false)
  expect chronicle.happenings.count(happening => happening.event == :lost_chick(7)) == 3
  chronicle.forget_old(220.0)
  expect chronicle.happenings.is_empty() and chronicle.tally == Tally { starved: 3 }
}

test "a pause ages and forgets the viewer's touches, and nothing else" {
  var chronicle = Chronicle.new()
  for event in [Event.ripened(1), :fledged(2), :stripped(3, 40)] { chronicle.note(event, 100.0) }
  chronicle.age_touches(5.0, 100.0)
  expect chronicle.happenings.map(happening => happening.time) == [95.0, 100.0, 95.0]
  chronicle.age_touches(20.0, 100.0)
  expect chronicle.happenings == [Happening { event: :fledged(2), time: 100.0 }]
}
