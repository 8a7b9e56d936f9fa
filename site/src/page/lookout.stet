// The part of the forest that the window shows. It never shows anything beyond the forest's edges.
import shading { Camera2d, Vec2, clamp, vec2 }
import ../life/hillside { NestTree }

pub const closest_zoom: F32 = 12

const forest_size = vec2(hillside.width, hillside.height)

// At a `zoom` of 1.0 the forest just covers the window. Places in the window are in CSS pixels.
// The first `center` is a little high, so that a wide window keeps some sky.
pub type Lookout {
  pub readonly zoom: F32 = 1,
  center: Vec2 = forest_size * vec2(0.5, 0.4),
  pub readonly window: Vec2 = forest_size,
}

pub fn Lookout.new() -> Lookout { Lookout {} }

// How much of the forest one of the window's pixels covers.
pub fn Lookout.pixel(self) -> F32 {
  min(forest_size.x / @window.x, forest_size.y / @window.y) / @zoom
}

pub fn Lookout.camera(self) -> Camera2d {
  size = @window * @pixel()
  Camera2d { top_left: @center - size / 2, size }
}

pub fn Lookout.place_under(self, in_window: Vec2) -> Vec2 {
  @camera().top_left + in_window * @pixel()
}

pub fn Lookout.in_window(self, place: Vec2) -> Vec2 { (place - @camera().top_left) / @pixel() }

pub fn Lookout.resize(edit self, window: Vec2) {
  @window = window.max(vec2(1, 1))
  @center_on(@center)
}

// Zooms about a place in the window, and then slides the forest by `shift`.
pub fn Lookout.move(edit self, about: Vec2, magnify: F32, shift: Vec2 = Vec2.zero()) {
  held = @place_under(about)
  @zoom = clamp(@zoom * magnify, 1, closest_zoom)
  @center_on(held - (about + shift - @window / 2) * @pixel())
}

pub fn Lookout.zoom_by(edit self, magnify: F32) { @move(@window / 2, magnify) }

// The view with the forest moved this many pixels, or as far as its edges allow.
pub fn Lookout.slid_by(self, shift: Vec2) -> Lookout {
  var slid = self
  slid.center_on(@center - shift * @pixel())
  slid
}

pub fn Lookout.center_on(edit self, place: Vec2) {
  half = @camera().size / 2
  @center = place.max(half).min(forest_size - half)
}

// A view of one hollow and its perch, whose width is `aspect` times its height.
pub fn close_up_of(tree: NestTree, aspect: F32) -> Camera2d {
  size = vec2(aspect, 1) * max(42, 58 / max(aspect, 0.1)) * tree.scale
  Camera2d { top_left: tree.place(10, 0) - size / 2, size }
}
