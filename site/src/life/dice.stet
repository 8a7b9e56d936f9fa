// Random numbers that a seed repeats, as the F32s that places and shaders use.
import math { tau }
import random
import shading { Vec2, direction, mix, sqrt }

pub type Dice { rng: random.Rng }

pub fn Dice.new(seed: Int) -> Dice { Dice { rng: random.new(seed) } }

pub fn Dice.between(edit self, low: F32, high: F32) -> F32 { mix(low, high, F32(@rng.float())) }

// Both ends are included.
pub fn Dice.roll(edit self, low: Int, high: Int) -> Int {
  claim low <= result <= high

  low + @rng.below(high - low + 1)
}

pub fn Dice.chance(edit self, probability: F64) -> Bool { @rng.chance(probability) }

// A point that's no farther than 1.0 from the origin.
pub fn Dice.in_disc(edit self) -> Vec2 {
  angle = @between(0, tau)
  direction(angle) * sqrt(@between(0, 1))
}
