import ../rules/provider { Begging }

// The nest is at the origin, and the trees are in a row to its right.
const row: List<FigTree> = List.filled_by(6, k => {
  x = F32(k) * 150 + 150
  FigTree { terrace: 0, foot: vec2(x, 60), crown: vec2(x, 0), scale: 1 }
})

fn new_forager() -> Forager { Forager.new(Perch { at: vec2(0, 0), scale: 1 }, 1) }

data Trip { trees: List<Size> = [], figs: Int = 0, seconds: F64 = 0.0 }

// Follows a bird from the slit until it has listened there again.
fn trip_of(edit bird: Forager, heard: Begging, crops: [Crop]) -> Trip {
  var trip = Trip {}, beak = Provider { heard }
  start = max(bird.busy_until, bird.flight.end())
  bird.errand = :set_out
  loop {
    trip.seconds += 0.1
    match bird.act(start + trip.seconds, beak, Canopy { trees: row, crops }) else continue {
      :take_off => if bird.errand is :look_at(tree) { trip.trees.push(tree) }
      :pick(_) => beak.load += 1
      :hand_over => (beak.load, trip.figs) = (beak.load - 1, trip.figs + 1)
      :listen => return trip
    }
  }
}

test "louder begging brings more figs, and sooner" {
  var bird = new_forager()
  calm = trip_of(edit bird, :murmur, [99, 0, 0, 0, 0, 0])
  urgent = trip_of(edit bird, :screaming, [99, 0, 0, 0, 0, 0])
  expect (calm.figs, urgent.figs) == (3, 6) and urgent.seconds < calm.seconds
}

test "a bird that hears nothing stays at the nest" {
  var bird = new_forager()
  expect trip_of(edit bird, :silence, [99, 0, 0, 0, 0, 0]).trees.is_empty()
}

test "a heavy crop is seen from afar, but a light one has to be searched for" {
  var sighted = new_forager(), searcher = new_forager()
  expect trip_of(edit sighted, :calling, [0, 300, 0, 0, 0, 0]).trees == [1]
  expect trip_of(edit searcher, :calling, [0, 0, 10, 0, 0, 0]).trees == [0, 1, 2]
}

test "a bird goes back to a tree that it found, until it sees a nearer one" {
  var bird = new_forager()
  _ = trip_of(edit bird, :calling, [0, 0, 10, 0, 0, 0])
  expect trip_of(edit bird, :calling, [0, 0, 10, 0, 0, 0]).trees == [2]
  expect trip_of(edit bird, :calling, [300, 0, 10, 0, 0, 0]).trees == [0]
}

test "a bird that finds nothing comes home, and tries other trees the next time" {
  var bird = new_forager()
  first = trip_of(edit bird, :screaming, [0, 0, 0, 0, 0, 0])
  expect first.trees == [0, 1, 2, 3] and first.figs == 0
  expect trip_of(edit bird, :screaming, [0, 0, 0, 0, 0, 0]).trees[..2] == [4, 5]
}
