// Tools for painting a figure in a shader. A shape is the distance to its outline, which is
// negative inside it, and later shapes cover earlier ones.
import shading { Quad, Rgb, Rgba, Vec2, direction, mix, saturate, transparent, vec2 }
import ./light { Light }

// Where a figure is. It's drawn in its own units, looking right, and `facing` is -1.0 to mirror it.
pub data Pose { at: Vec2, scale: F32, facing: F32 = 1, tilt: F32 = 0 }

pub fn Pose.quad(self, reach: F32) -> Quad { Quad.square(@at, reach * @scale) }

// A place in the forest, in the figure's own units.
pub fn Pose.own(self, at: Vec2) -> Vec2 { turned((at - @at) * vec2(@facing, 1) / @scale, @tilt) }

pub fn Pose.brush(self, light: Light) -> Brush { Brush { pixel: light.pixel / @scale } }

// `color` is all that's been painted on one pixel, and is premultiplied.
pub data Brush { pixel: F32, color: Rgba = transparent }

pub fn Brush.coverage(self, shape: F32) -> F32 { saturate(0.5 - shape / @pixel) }

pub fn Brush.fill(edit self, shape: F32, color: Rgb) {
  @color = @color.mix(color.opaque(), @coverage(shape))
}

// Fills a shape, with a line of another color around it.
pub fn Brush.outline(edit self, shape: F32, color: Rgb, line: Rgb) {
  @fill(shape - 0.2, line)
  @fill(shape, color)
}

// One color inside a shape, and another outside it.
pub fn Brush.pattern(self, shape: F32, inside: Rgb, outside: Rgb) -> Rgb {
  outside.mix(inside, @coverage(shape))
}

// A point as it's seen by a part that's turned clockwise by this angle.
pub fn turned(at: Vec2, angle: F32) -> Vec2 { at.rotate(direction(-angle)) }

pub fn circle(at: Vec2, center: Vec2, radius: F32) -> F32 { (at - center).length() - radius }

// This is near enough to the true distance for an oval that isn't very thin.
pub fn oval(at: Vec2, center: Vec2, size: Vec2) -> F32 {
  (((at - center) / size).length() - 1) * min(size.x, size.y)
}

// A stroke with round ends, whose radius changes evenly along it.
pub fn stroke(at: Vec2, from: Vec2, to: Vec2, from_radius: F32, to_radius: F32) -> F32 {
  along = saturate((at - from).dot(to - from) / max((to - from).length_squared(), 0.0001))
  circle(at, from.mix(to, along), mix(from_radius, to_radius, along))
}
