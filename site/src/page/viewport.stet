// The view of the forest that the window has now.
import shading { vec2 }
import extra/gestures { Motion }
import ../picture/effects { Ring }
import ./lookout { Lookout }
import ./panels
import ./spotlight

pub var lookout = Lookout.new()

pub fn fit_window() {
  (width, height) = Window.size()
  @lookout.resize(vec2(F32(width), F32(height)))
}

pub fn follow(motion: Motion) {
  shift = vec2(F32(motion.dx), F32(motion.dy))
  @lookout.move(vec2(F32(motion.x), F32(motion.y)) - shift, F32(motion.scale), shift)
}

pub fn zoom_by(magnify: F64) { @lookout.zoom_by(F32(magnify)) }

pub fn slide_to_show(marks: [Ring]) {
  fit_window()
  @lookout = spotlight.slid_to_show(marks, @lookout, panels.boxes())
}
