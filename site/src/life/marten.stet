// A marten, which works its way along one terrace and tries the nests where it hears begging. It
// can't tell whether a mother is inside until it gets there.
import shading { abs, saturate }
import ../rules/family { Family }
import ./dice { Dice }
import ./hillside { NestTree }

const running_speed: F32 = 34
const hearing: F32 = 260

pub type Step = running(from_x: F32) | climbing | clawing | leaving(has_chick: Bool)

// It's at, or on its way to, the tree of `nest`. Its `step` began at `start`, and lasts `seconds`.
pub data Marten { nest: Size, step: Step = :leaving(false), start: F64 = 0.0, seconds: F32 = 1 }

pub fn Marten.progress(self, time: F64) -> F32 { saturate(F32(time - @start) / @seconds) }

pub fn Marten.begin(edit self, step: Step, time: F64, seconds: F32) {
  (@step, @start, @seconds) = (step, time, seconds)
}

pub fn Marten.prowl(edit self, now: F64, trees: [NestTree], families: [Family], edit dice: Dice) {
  here = trees[@nest]
  @nest = @loudest_nest(trees, families, edit dice)
  distance = abs(trees[@nest].foot.x - here.foot.x) / here.scale
  @begin(:running(here.foot.x), now, 1 + distance / running_speed)
}

fn Marten.loudest_nest(self, trees: [NestTree], families: [Family], edit dice: Dice) -> Size {
  here = trees[@nest]
  var choice = @nest, loudest = -1
  for nest, tree in trees {
    is_near = tree.terrace == here.terrace and abs(tree.foot.x - here.foot.x) < hearing * here.scale
    if nest == @nest or not is_near { continue }
    loudness = families[nest].worst_hunger() + dice.roll(0, 40)
    if loudness > loudest { (choice, loudest) = (nest, loudness) }
  }

  choice
}
