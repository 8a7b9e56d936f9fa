// Nothing is sown, and this many mothers have stayed.
pub fn after_stays(mothers: Int) -> Stranglers {
  var stranglers = Stranglers.new(30)
  for _ in 0..mothers { stranglers.count_stay() }
  stranglers
}

test "three seeds sow three trees, and pulling one up frees a seed for a fourth" {
  var stranglers = Stranglers.new(4)
  for nest in 0..3 { expect stranglers.sow(nest, 5.0) == :sown }
  before = copy stranglers
  expect stranglers.sow(3, 5.0) == :no_seed and stranglers == before
  expect stranglers.sow(1, 6.0) == :pulled_up and stranglers.seeds == 1
  expect stranglers.sow(3, 7.0) == :sown and stranglers.seeds == 0
  expect stranglers.plots == [:sapling(5.0), :empty, :sapling(5.0), :sapling(7.0)]
}

test "every 20th mother who stays earns a seed, until there have been 20" {
  states = [0, 19, 20, 339, 340, 400].map(after_stays)
  expect states.map(state => state.seeds) == [3, 3, 4, 19, 20, 20]
  expect states.map(state => state.stays_to_next_seed() else 0) == [20, 1, 20, 1, 0, 0]
}

test "once all 20 seeds are sown, no more come" {
  var stranglers = after_stays(400)
  for nest in 0..20 { expect stranglers.sow(nest, 0.0) == :sown }
  for _ in 0..100 { stranglers.count_stay() }
  expect stranglers.sow(20, 0.0) == :no_seed
}
