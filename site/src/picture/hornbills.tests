// The forest is looked at between ticks, when a fig of the last five is still going down.
test "each parent who eats a fig is drawn swallowing for half a second, on its own perch" {
  var forest = Forest.new(1), totals = List<List<Int>>()
  forest.advance(0.05)
  for tick in 0..200 {
    totals.push(forest.ledger.eaten_on_perch)
    if tick >= 5 {
      var perches = List<Vec2>()
      for parent, bird in reverse forest.birds {
        if totals[tick][parent] > totals[tick - 5][parent] { perches.push(bird.home.at) }
      }

      expect parents(forest).filter(bird => bird.gulp is not none).map(bird => bird.pose.at)
        == perches
    }

    forest.advance(0.1)
  }

  expect totals[199].sum() > totals[0].sum() + 100
}
