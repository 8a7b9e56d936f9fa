// When each fig tree fruits. Trees keep their own time, so some are always ripe, but a slow wave of
// plenty also crosses the hillside, with a lean season behind it.
import math { tau }
import shading { sin }
import ../rules/ledger { Ledger, full_crop }
import ./dice { Dice }
import ./hillside { FigTree }

const year_seconds = 300.0
const figs_ripened_a_second = 16
const figs_rotted_a_second = 12

// A tree that the viewer has ripened goes on bearing for a while, or a flock would empty it at
// once. One that's been stripped stays bare for longer than it would by itself.
const gift_seconds = 35
const stripped_seconds = 110

pub type Phase = bare | ripening | ripe

// A bare tree's `seconds_left` runs down faster in a season of plenty, and slower in a lean one.
pub data Cycle { phase: Phase, seconds_left: F32 }

// The trees have their own dice, so that their luck doesn't depend on what happens in a hollow.
pub type Orchard { pub readonly cycles: List<Cycle>, dice: Dice }

pub fn Orchard.new(tree_count: Size, edit dice: Dice) -> Orchard {
  var cycles = List<Cycle>()
  for _ in 0..tree_count {
    cycles.push(Cycle { phase: :bare, seconds_left: dice.between(0, 90) })
  }

  Orchard { cycles, dice: Dice.new(dice.roll(0, 999_999)) }
}

// Each of these trees starts ripening at once.
pub fn Orchard.add_trees(edit self, count: Size) {
  for _ in 0..count { @cycles.push(next_cycle(:bare, edit @dice)) }
}

fn pace_of_season(x: F32, time: F64) -> F32 {
  1 + sin((F32((time / year_seconds).floor_mod(1.0)) - x / hillside.width * 0.6) * tau) * 0.6
}

// Ripens or rots one second's figs.
pub fn Orchard.bear_fruit(self, edit ledger: Ledger) {
  claim ledger.families == old ledger.families and ledger.parents == old ledger.parents
  claim ledger.crops.size == old ledger.crops.size

  // A crop follows its own tree's phase, and no family's need.
  claim every k, crop in old ledger.crops {
    ledger.crops[k] == (if k < @cycles.size { crop_after(@cycles[k].phase, crop) } else { crop })
  }

  for k, cycle in @cycles {
    if cycle.phase == :ripening { ledger.ripen(k, figs_ripened_a_second) }
    if cycle.phase == :bare { ledger.shed(k, figs_rotted_a_second) }
  }
}

spec fn crop_after(phase: Phase, crop: Int) -> Int {
  match phase {
    :ripening => min(crop + figs_ripened_a_second, full_crop)
    :ripe => crop
    :bare => max(crop - figs_rotted_a_second, 0)
  }
}

pub fn Orchard.pass_second(edit self, trees: [FigTree], time: F64) {
  for k, tree in trees {
    edit cycle = @cycles[k]
    cycle.seconds_left -= if cycle.phase == :bare { pace_of_season(tree.foot.x, time) } else { 1 }
    if cycle.seconds_left <= 0 { cycle = next_cycle(cycle.phase, edit @dice) }
  }
}

fn next_cycle(ended: Phase, edit dice: Dice) -> Cycle {
  match ended {
    :bare => Cycle { phase: :ripening, seconds_left: dice.between(14, 24) }
    :ripening => Cycle { phase: :ripe, seconds_left: 25 }
    :ripe => Cycle { phase: :bare, seconds_left: dice.between(35, 85) }
  }
}

pub fn Orchard.ripen(edit self, tree: Size, edit ledger: Ledger) {
  ledger.ripen(tree, full_crop)
  @cycles[tree] = Cycle { phase: :ripening, seconds_left: gift_seconds }
}

pub fn Orchard.strip(edit self, tree: Size, edit ledger: Ledger) {
  ledger.shed(tree, ledger.crops[tree])
  @cycles[tree] = Cycle { phase: :bare, seconds_left: stripped_seconds }
}
