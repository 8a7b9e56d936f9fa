import shading { vec2 }

const one_tree = [FigTree { terrace: 0, foot: vec2(500, 300), crown: vec2(500, 240), scale: 1 }]

// The tree's crop after each second.
fn crops_over(seconds: Int, edit orchard: Orchard, edit ledger: Ledger) -> List<Int> {
  var crops = List<Int>()
  for second in 0..seconds {
    orchard.bear_fruit(edit ledger)
    orchard.pass_second(one_tree, F64(second))
    crops.push(ledger.crops[0])
  }

  crops
}

test "a tree fruits again and again, and its figs rot if nobody picks them" (seed: u8) {
  var dice = Dice.new(seed), ledger = Ledger.new(1, [])
  var orchard = Orchard.new(1, edit dice)
  crops = crops_over(900, edit orchard, edit ledger)
  for third in crops.chunks(300) { expect third.any(crop => crop > 200) and third.has(0) }
}

test "a ripened tree stays full for a minute, and a stripped one stays bare" {
  var dice = Dice.new(1), ledger = Ledger.new(1, [])
  var orchard = Orchard.new(1, edit dice)
  orchard.ripen(0, edit ledger)
  expect crops_over(60, edit orchard, edit ledger).all(crop => crop == full_crop)
  orchard.strip(0, edit ledger)
  expect crops_over(60, edit orchard, edit ledger).all(crop => crop == 0)
}

test "a ripened tree makes up for what's picked" {
  var dice = Dice.new(1), ledger = Ledger.new(1, [])
  var orchard = Orchard.new(1, edit dice)
  orchard.ripen(0, edit ledger)
  ledger.shed(0, 40)
  expect crops_over(3, edit orchard, edit ledger) == [276, 292, full_crop]
}
