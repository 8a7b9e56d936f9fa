// A parent's round, from the slit to a fig tree and back. Nothing here is given a Family, so all
// that a bird can know of its family is the begging that its Provider has heard.
import shading { vec2 }
import ../rules/ledger { Crop }
import ../rules/provider { Provider }
import ./dice { Dice }
import ./flight { Arc, Flight, Perch }
import ./hillside { FigTree }

const seconds_to_pick = 0.2
pub const seconds_to_hand_over = 0.5

// After this many bare trees a bird goes home empty, to hear how things are.
const most_bare_visits = 4
const bare_trees_remembered = 7

// A bird is on its way to the place that its errand names until its flight ends.
pub type Errand = look_at(tree: Size) | gather_at(tree: Size) | feed_family | set_out

// What a bird does that others can see.
pub type Deed = take_off | pick(tree: Size) | hand_over | listen

// What's there to be seen from the air.
pub data Canopy { trees: [FigTree], crops: [Crop] }

// Each bird has its own dice, so that not even its luck depends on what happens in a hollow.
pub type Forager {
  pub readonly home: Perch,
  pub readonly errand: Errand = :feed_family,
  pub readonly flight: Flight,
  pub readonly listened_at: F64 = 0.0,
  busy_until: F64 = 0.0,
  favorite_tree: Size? = none,
  bare_trees: List<Size> = [],
  bare_visits: Int = 0,
  dice: Dice,
}
  // A bird whose errand is at the nest has flown to its own perch, or is flying there.
  claim if @errand is :feed_family | :set_out { identical(@flight.arc.to, @home) }
  claim every method { identical(@home, old @home) }

pub fn Forager.new(home: Perch, seed: Int) -> Forager {
  Forager {
    home,
    flight: Flight { arc: Arc.new(home, home, 0), start: -1.0, seconds: 1 },
    dice: Dice.new(seed),
  }
}

pub fn Forager.is_flying(self, time: F64) -> Bool {
  claim result == (time < @flight.start + @flight.seconds)

  time < @flight.end()
}

pub fn Forager.is_home(self, time: F64) -> Bool {
  claim result == (not @is_flying(time) and @errand is not :look_at(_) | :gather_at(_))
  claim if result { identical(@flight.arc.to, @home) }

  @errand is :feed_family | :set_out and not @is_flying(time)
}

pub fn Forager.act(edit self, time: F64, beak: Provider, canopy: Canopy) -> Deed? {
  // It listens and hands over only on its own perch, and picks only in the tree that it flew to.
  claim if result is some(:listen | :hand_over) { old @is_home(time) and @is_home(time) }
  claim if result is some(:pick(tree)) { @errand == :gather_at(tree) and not @is_flying(time) }

  // It never sets out again without handing over all its figs, and then listening.
  claim if old @errand == :feed_family and @errand != :feed_family {
    @errand == :set_out and result == some(:listen) and beak.load == 0
  }

  claim if @errand == :set_out { old @errand is :feed_family | :set_out }

  if @is_flying(time) or time < @busy_until { return none }
  match @errand {
    :feed_family if beak.load > 0 => @spend(time, seconds_to_hand_over, :hand_over)
    :feed_family => {
      (@errand, @bare_visits) = (:set_out, 0)
      @listen(time, 0.3)
    }
    :set_out if beak.heard == :silence => @listen(time, 1.0)
    :set_out => @search(time, beak, canopy)
    :look_at(tree) | :gather_at(tree) if canopy.crops[tree] == 0 => {
      @remember_bare(tree)
      gives_up = beak.load > 0 or @bare_visits >= most_bare_visits
      if gives_up { @fly_home(time, beak) } else { @search(time, beak, canopy) }
    }
    :look_at(tree) => {
      (@errand, @favorite_tree) = (:gather_at(tree), tree)
      @busy_until = time + beak.heard.idle_seconds * @dice.between(0.6, 1.4)
      none
    }
    :gather_at(tree) if beak.load < beak.heard.figs_to_fetch =>
      @spend(time, seconds_to_pick, :pick(tree))
    :gather_at(_) => @fly_home(time, beak)
  }
}

fn Forager.spend(edit self, time: F64, seconds: F64, deed: Deed) -> Deed {
  @busy_until = time + seconds
  deed
}

fn Forager.listen(edit self, time: F64, seconds: F64) -> Deed {
  @listened_at = time
  @spend(time, seconds, :listen)
}

fn Forager.remember_bare(edit self, tree: Size) {
  if @favorite_tree == tree { @favorite_tree = none }
  @bare_visits += 1
  @bare_trees.push(tree)
  if @bare_trees.size > bare_trees_remembered { _ = @bare_trees.remove(0) }
}

fn Forager.search(edit self, time: F64, beak: Provider, canopy: Canopy) -> Deed {
  number = @best_tree_in_sight(canopy) else @favorite_tree else @tree_to_try(canopy)
  tree = canopy.trees[number]
  branch = tree.crown + (@dice.in_disc() * vec2(0.92, 0.8) * tree.crown_size()) * tree.scale
  @fly_to(Perch { at: branch, scale: tree.scale }, :look_at(number), time, beak)
}

fn Forager.fly_home(edit self, time: F64, beak: Provider) -> Deed {
  @fly_to(@home, :feed_family, time, beak)
}

fn Forager.fly_to(edit self, to: Perch, errand: Errand, time: F64, beak: Provider) -> Deed {
  proved require errand is :look_at(_) or identical(to, @home)

  from = @flight.arc.to
  seconds = 0.5 + from.distance_to(to) / beak.heard.speed
  @flight = Flight { arc: Arc.new(from, to, @dice.between(0.14, 0.3)), start: time, seconds }
  @errand = errand
  :take_off
}

// ## Choosing a tree

fn crown_of(tree: FigTree) -> Perch { Perch { at: tree.crown, scale: tree.scale } }

// A heavy crop shows from much farther away than a few figs do.
fn Forager.can_see_figs(self, tree: FigTree, crop: Crop) -> Bool {
  crop > 0 and @flight.arc.to.distance_to(crown_of(tree)) < 110 + F32(crop) * 1.1
}

// How far it is to the tree, and from there to the nest.
fn Forager.trip_by(self, tree: FigTree) -> F32 {
  @flight.arc.to.distance_to(crown_of(tree)) + @home.distance_to(crown_of(tree))
}

fn Forager.best_tree_in_sight(self, canopy: Canopy) -> Size? {
  @nearest_tree(canopy, k => @can_see_figs(canopy.trees[k], canopy.crops[k]))
}

fn Forager.tree_to_try(self, canopy: Canopy) -> Size {
  @nearest_tree(canopy, k => not @bare_trees.has(k)) else @bare_trees[0]
}

fn Forager.nearest_tree(self, canopy: Canopy, is_wanted: fn(Size) -> Bool) -> Size? {
  var nearest: Size? = none, shortest = F32.infinity()
  for k, tree in canopy.trees {
    if is_wanted(k) and @trip_by(tree) < shortest { (nearest, shortest) = (k, @trip_by(tree)) }
  }

  nearest
}

// ## For the forest's claims

// What the bird becomes by acting once, and what it does.
pub fn Forager.after_turn(
  self,
  time: F64,
  beak: Provider,
  trees: [FigTree],
  crops: [Crop],
) -> (Forager, Deed?) {
  var bird = self
  deed = bird.act(time, beak, Canopy { trees, crops })
  (bird, deed)
}

// Whether it would become `next` by acting once, on seeing some figs or others in the trees.
pub spec fn Forager.can_become(
  self,
  next: Forager,
  time: F64,
  beak: Provider,
  trees: [FigTree],
) -> Bool {
  opaque
  any crops: List<Crop> {
    crops.size == trees.size and identical(next, @after_turn(time, beak, trees, crops).0)
  }
}

pub proof fn acts_on(
  bird: Forager,
  time: F64,
  beak: Provider,
  trees: [FigTree],
  crops: List<Crop>,
) {
  require crops.size == trees.size

  claim if bird.after_turn(time, beak, trees, crops) returns turn {
    bird.can_become(turn.0, time, beak, trees)
  }
}
