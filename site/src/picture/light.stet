// The light that everything is seen by. The sun never climbs high: it skims the mountains, sinks
// behind them for a short blue night, and comes round again in about five minutes.
import math { pi }
import shading { Rgb, Vec2, direction, exp, rgb, saturate, smoothstep, vec2 }

// A shader's F32 would grow coarse after some hours, so its clock starts again after this many
// seconds. That's a whole number of turns for the sun, and for everything that sways.
const period = 200.0 * pi

// `time` is in seconds, and `pixel` is the size of one of the picture's pixels in the forest.
// `night` runs from 0.0 to 1.0.
pub data Light { time: F32, pixel: F32, sun: Vec2, night: F32 }

pub fn Light.new(forest_time: F64, pixel: F32) -> Light {
  time = F32(forest_time.floor_mod(period))
  orbit = direction(time * 0.02 - 1.7)
  sun = vec2(1080, 190) - orbit * vec2(430, 95)
  night = smoothstep(0.15, -0.75, orbit.y)
  Light { time, pixel, sun: sun + vec2(0, night * 90), night }
}

pub fn Light.sunlight(self) -> Rgb { rgb(1.0, 0.5, 0.24).mix(rgb(0.07, 0.14, 0.3), @night) }

// The color of the air in front of something at this depth. It's brighter toward the sun.
pub fn Light.haze(self, at: Vec2, depth: F32) -> Rgb {
  near = rgb(0.004, 0.024, 0.04)
  far = rgb(0.04, 0.05, 0.135).mix(rgb(0.01, 0.028, 0.08), @night)
  glare = exp(((at - @sun) / vec2(620, 140)).length() * -1.4)
  near.mix(far, depth * depth) + @sunlight() * (glare * 0.5 * depth)
}

// How a surface of this color looks through the air.
pub fn Light.through_air(self, color: Rgb, at: Vec2, depth: F32) -> Rgb {
  lit = color * rgb(1, 1, 1).mix(rgb(0.4, 0.55, 0.85), @night)
  lit.mix(@haze(at, depth), 0.05 + depth * depth * 0.6)
}

// How much of a pixel is covered by a shape whose outline is this far away.
pub fn Light.coverage(self, distance: F32) -> F32 { saturate(0.5 - distance / @pixel) }
