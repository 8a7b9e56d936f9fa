// How fast the forest's time passes.
import ./simulation

// How many of the forest's seconds pass in a real one.
pub var speed = 1
pub var is_paused = false

pub fn advance(seconds: F64) {
  if @is_paused {
    simulation.stand_still(seconds)
  } else {
    simulation.advance(seconds * F64(@speed))
  }
}

pub fn toggle_pause() { @is_paused = not @is_paused }

pub fn toggle_speed() {
  @speed = if @speed == 1 { 4 } else { 1 }
}
