fn figs_drawn_at(nest: Size, forest: Forest) -> Int {
  figs_being_eaten(forest).count(fig => forest.hillside.nests_around(fig.at)[0] == nest)
}

test "both figs show when two parents hand them over at once" {
  var forest = Forest.new(1)
  for _ in 0..600 {
    before = copy forest.ledger.families
    forest.advance(0.1)
    for nest, family in forest.ledger.families {
      if family.delivered < before[nest].delivered + 2 { continue }
      expect figs_drawn_at(nest, forest) == 2
      return
    }
  }

  panic("no two parents handed over at once")
}
