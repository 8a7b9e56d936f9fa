fn nest_with(fig: Ball, forest: Forest) -> Size { forest.hillside.nests_around(fig.at)[0] }

test "both figs show when two parents hand them over at once" {
  var forest = Forest.new(1)
  for _ in 0..600 {
    before = copy forest.ledger.families
    forest.advance(0.1)
    for nest, family in forest.ledger.families {
      if family.delivered < before[nest].delivered + 2 { continue }
      expect figs_being_eaten(forest).count(fig => nest_with(fig, forest) == nest) == 2
      return
    }
  }

  panic("no two parents handed over at once")
}

// The forest is looked at between ticks, when a fig of the last five is still on its way.
test "each fig that's delivered shows at its own nest for half a second, and no other does" {
  var forest = Forest.new(each(1, 2)), totals = List<List<Int>>()
  forest.advance(0.05)
  for tick in 0..200 {
    totals.push(forest.ledger.families.map(family => family.delivered))
    if tick >= 5 {
      var drawn = List.filled(forest.nests.size, 0)
      for fig in figs_being_eaten(forest) { drawn[nest_with(fig, forest)] += 1 }
      for nest, count in drawn { expect count == totals[tick][nest] - totals[tick - 5][nest] }
    }

    forest.advance(0.1)
  }

  expect totals[199].sum() > totals[0].sum() + 1000
}
