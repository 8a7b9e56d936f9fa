fn after(chick: Chick, seconds: Int, is_fed: Bool) -> Chick {
  var older = chick
  for _ in 0..seconds {
    older = older.after_second()
    if is_fed and older.is_nestling() { older = older.after_fig() }
  }

  older
}

test "an egg hatches when its time is up, and isn't hungry before then" {
  egg = Chick { life: :egg(5) }
  expect after(egg, 5, false) == Chick { life: :egg(0) }
  expect after(egg, 6, false) == Chick { life: :nestling }
}

test "a chick that's fed is grown after 100 seconds" {
  expect not after(Chick { life: :nestling }, 99, true).is_grown()
  expect after(Chick { life: :nestling }, 100, true).is_grown()
}

test "an underfed chick grows at half the pace, and a starving one not at all" {
  expect after(Chick { life: :nestling, hunger: 60 }, 10, false).growth == 10
  expect after(Chick { life: :nestling, hunger: 90 }, 10, false).growth == 0
}

test "a small chick starves before a large one" {
  (small, large) =
    (Chick { life: :nestling, hunger: 90 }, Chick { life: :nestling, hunger: 90, growth: 150 })
  expect after(small, 15, false).life == :nestling
  expect after(small, 16, false).life == :starved
  expect after(large, 45, false).life == :nestling
  expect after(large, 46, false).life == :starved
}

test "a chick's appetite doubles when it's a third grown" {
  expect after(Chick { life: :nestling, growth: 65 }, 1, false).hunger == 1
  expect after(Chick { life: :nestling, growth: 66 }, 1, false).hunger == 2
}
