// The chronicle of one brood of three, from sealing to the end.
fn brood(is_fed: Bool) -> Chronicle {
  var family = Family.new(50), chronicle = Chronicle.new(8)
  family.seal_in(3)
  for second in 0..200 {
    before = copy family
    if is_fed { _ = family.take_fig() }
    family.pass_second()
    chronicle.record_changes(7, before, family, F64(second))
  }

  chronicle
}

test "a mother's leaving and each fledging are noted once" {
  chronicle = brood(is_fed: true)
  expect chronicle.tally == Tally { fledged: 3 }
  expect chronicle.happenings.map(happening => happening.event)
    == [:broke_out(7), :fledged(7), :fledged(7), :fledged(7)]
}

test "starved chicks stay in the tally after the events are forgotten" {
  var chronicle = brood(is_fed: false)
  expect chronicle.happenings.count(happening => happening.event == :lost_chick(7)) == 3
  chronicle.forget_old(220.0)
  expect chronicle.happenings.is_empty() and chronicle.tally == Tally { starved: 3 }
}

test "a pause ages and forgets the viewer's touches, and nothing else" {
  var chronicle = Chronicle.new(8)
  for event in [Event.ripened(1), :fledged(2), :stripped(3, 40), :fed(4, 5)] {
    chronicle.note(event, 100.0)
  }

  chronicle.age_touches(5.0, 100.0)
  expect chronicle.happenings.map(happening => happening.time) == [95.0, 100.0, 95.0, 95.0]
  chronicle.age_touches(20.0, 100.0)
  expect chronicle.happenings == [Happening { event: :fledged(2), time: 100.0 }]
}

// ## Records

// Lets a second pass for the family at nest 7.
fn Chronicle.watch_second(edit self, edit family: Family) {
  before = copy family
  family.pass_second()
  @record_changes(7, before, family, 0.0)
}

// One nest's first brood is well fed. Its second gets nothing until the mother is out, and then
// loses a chick to a marten.
pub fn after_two_broods() -> Chronicle {
  var family = Family.new(50), chronicle = Chronicle.new(8)
  for is_fed in [true, false] {
    family.seal_in(3)
    while family.stage != :helping {
      if is_fed { _ = family.take_fig() }
      chronicle.watch_second(edit family)
    }

    if not is_fed {
      before = copy family
      expect family.suffer_raid() == :took_chick
      chronicle.record_changes(7, before, family, 0.0)
    }

    while family.stage != :courting {
      _ = family.take_fig()
      chronicle.watch_second(edit family)
    }
  }

  chronicle
}

test "a nest's record has its own broods and chicks, and no other nest's does" {
  chronicle = after_two_broods()
  expect chronicle.records[7] == Record { broods: 2, stayed: 1, fledged: 5, lost: 1 }
  expect chronicle.records[..7].all(record => record == Record {})
  expect chronicle.outcomes == [:stayed, :left]
}

test "a brood counts as she starts on the wall, before any of its chicks do" {
  var family = Family.new(50), chronicle = Chronicle.new(8)
  family.seal_in(2)
  while family.stage == :sealed {
    expect chronicle.records[7] == Record {}
    _ = family.take_fig()
    chronicle.watch_second(edit family)
  }

  expect chronicle.records[7] == Record { broods: 1, stayed: 1 }
}

test "only the last 100 mothers are remembered, and a record forgets none" {
  var chronicle = Chronicle.new(1)
  for k in 0..130 {
    chronicle.count_brood(0, if k < 40 { :stayed } else { :left })
  }

  expect chronicle.outcomes == List.filled(10, Outcome.stayed) + List.filled(90, Outcome.left)
  expect chronicle.records == [Record { broods: 130, stayed: 40 }]
}
