// The forest that's on the page, and what the viewer is doing with it.
import shading { Vec2, vec2 }
import extra/gestures { Motion }
import ../life/forest { Forest }
import ./lookout { Lookout }

pub var forest = Forest.new(1)
pub var lookout = Lookout.new()

var pointers = gestures.Pointers.new()

pub fn advance(seconds: F64, window: Vec2) {
  @lookout.resize(window)
  @forest.advance(seconds)
}

// ## The pointer

pub fn press(event: PointerEvent) { @pointers.press(event) }

pub fn move(event: PointerEvent) {
  if @pointers.move(event) is some(motion) { follow(motion) }
}

pub fn lift(event: PointerEvent) { @pointers.lift(event) }

pub fn cancel(event: PointerEvent) { @pointers.cancel(event) }

pub fn follow(motion: Motion) {
  shift = vec2(F32(motion.dx), F32(motion.dy))
  @lookout.move(vec2(F32(motion.x), F32(motion.y)) - shift, F32(motion.scale), shift)
}

pub fn zoom_by(magnify: F64) { @lookout.zoom_by(F32(magnify)) }
