// The viewer's seeds, and the strangler figs that they become in the crowns of nest trees.
import ../rules/ledger { agree_but_for }
import ./flight { Perch }
import ./hillside { Hillside }

const first_seeds = 3
const most_seeds = 20
const mothers_to_a_seed = 20
const places_marked = 10

pub const growing_seconds = 60.0

pub type Plot = empty | sapling(sown_at: F64) | grown

pub fn Plot.is_due(self, now: F64) -> Bool {
  claim result == (self is :sapling(sown_at) and now >= sown_at + 60.0)

  self is :sapling(sown_at) and now >= sown_at + growing_seconds
}

// What comes of a touch with the Sow tool.
pub type Sowing = sown | pulled_up | already_grown | no_seed

// Each nest tree has one plot, so none can have two stranglers. `seeds` are those in hand.
pub type Stranglers {
  pub readonly plots: List<Plot>,
  pub readonly seeds: Int = first_seeds,
  pub readonly mothers_stayed: Int = 0,
}
  claim @seeds >= 0 and @mothers_stayed >= 0
  // No seed is made or lost. There are 3, and one for every 20th mother who has stayed, up to 20.
  claim @seeds + @plots.count(plot => plot != :empty) == min(3 + @mothers_stayed / 20, 20)
  claim every pub method { @plots.size == old @plots.size }

pub fn Stranglers.new(nest_count: Size) -> Stranglers {
  claim result.plots.size == nest_count and every plot in result.plots { plot == :empty }
  claim result.seeds == 3 and result.mothers_stayed == 0

  Stranglers { plots: List.filled(nest_count, Plot.empty) }
}

// How many more mothers have to stay for the next seed, or none if no more will come.
pub fn Stranglers.stays_to_next_seed(self) -> Int? {
  claim match result {
    none => @mothers_stayed >= 340
    some(more) => @mothers_stayed < 340 and 1 <= more <= 20 and (@mothers_stayed + more) % 20 == 0
  }

  if first_seeds + @mothers_stayed / mothers_to_a_seed >= most_seeds { return none }
  mothers_to_a_seed - @mothers_stayed % mothers_to_a_seed
}

pub fn Stranglers.count_stay(edit self) {
  claim @mothers_stayed == old @mothers_stayed + 1 and identical(@plots, old @plots)

  if @stays_to_next_seed() == 1 { @seeds += 1 }
  @mothers_stayed += 1
}

// Sows a seed in a nest tree, or pulls up the sapling that's there.
pub fn Stranglers.sow(edit self, nest: Size, now: F64) -> Sowing {
  claim result == match (old @plots)[nest] {
    :empty => if old @seeds > 0 { :sown } else { :no_seed }
    :sapling(_) => :pulled_up
    :grown => :already_grown
  }

  claim match result {
    :sown => identical(@plots[nest], :sapling(now)) and @seeds == old @seeds - 1
    :pulled_up => @plots[nest] == :empty and @seeds == old @seeds + 1
    else => identical(self, old self)
  }

  claim agree_but_for(nest, old @plots, @plots) and @mothers_stayed == old @mothers_stayed

  match @plots[nest] {
    :grown => :already_grown
    :empty if @seeds == 0 => :no_seed
    :empty => {
      (@plots[nest], @seeds) = (:sapling(now), @seeds - 1)
      :sown
    }
    :sapling(_) => {
      (@plots[nest], @seeds) = (:empty, @seeds + 1)
      :pulled_up
    }
  }
}

// The saplings whose time has come are grown. Returns the nests that they stand over.
pub fn Stranglers.grow(edit self, now: F64) -> List<Size> {
  claim result == nests_due(old @plots, now)
  claim every nest, plot in old @plots {
    identical(@plots[nest], if plot.is_due(now) { :grown } else { plot })
  }

  claim @seeds == old @seeds and @mothers_stayed == old @mothers_stayed

  due = nests_due(@plots, now)
  @plots = @plots.map(plot => if plot.is_due(now) { Plot.grown } else { plot })
  due
}

fn nests_due(plots: [Plot], now: F64) -> List<Size> {
  claim every nest, plot in plots {
    result.count(found => found == nest) == (if plot.is_due(now) { 1 } else { 0 })
  }

  var due = List<Size>()
  for nest, plot in plots {
    invariant every k, other in plots {
      due.count(found => found == k) == (if k < nest and other.is_due(now) { 1 } else { 0 })
    }

    if plot.is_due(now) { due.push(nest) }
  }

  due
}

// The nests whose hollows are farthest from any fig tree or sapling, with the farthest first.
pub fn Stranglers.places_to_sow(self, trees: Hillside) -> List<Size> {
  var crowns = trees.fig_trees.map(tree => Perch { at: tree.crown, scale: tree.scale })
  for nest, tree in trees.nest_trees {
    if @plots[nest] is :sapling(_) { crowns.push(Perch { at: tree.crown, scale: tree.scale }) }
  }

  distances = trees.nest_trees.map(tree => {
    hollow = Perch { at: tree.hollow, scale: tree.scale }
    crowns.map(crown => hollow.distance_to(crown)).min() else panic("there's no fig tree")
  })

  List.filled_by(distances.size, k => Size(k)).sorted_by(k => -distances[k])[..places_marked]
}
