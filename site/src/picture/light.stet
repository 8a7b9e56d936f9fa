// The dusk that everything is seen by: the sky, and the mist that lies between the terraces.
import shading { Rgb, Vec2, exp, mix, noise, rgb, saturate, sin, smoothstep, vec2 }

const horizon: F32 = 265
pub const sun = vec2(1370, 150)

// `time` is in seconds, and `pixel` is the size of one of the picture's pixels in the forest.
pub data Light { time: F32, pixel: F32 }

pub fn Light.sunlight(self) -> Rgb { rgb(1.0, 0.5, 0.24) }

// The color of the air in front of something at this depth. It's warmer toward the sun.
pub fn Light.haze(self, at: Vec2, depth: F32) -> Rgb {
  near = rgb(0.004, 0.024, 0.04)
  far = rgb(0.04, 0.05, 0.135)
  glare = exp(((at - sun) / vec2(620, 140)).length() * -1.4)
  near.mix(far, depth * depth) + @sunlight() * (glare * 0.5 * depth)
}

// How a surface of this color looks through the air.
pub fn Light.through_air(self, color: Rgb, at: Vec2, depth: F32) -> Rgb {
  color.mix(@haze(at, depth), 0.05 + depth * depth * 0.6)
}

// How much of a pixel is covered by a shape whose outline is this far away.
pub fn Light.coverage(self, distance: F32) -> F32 { saturate(0.5 - distance / @pixel) }

pub fn Light.sky(self, at: Vec2) -> Rgb {
  height = saturate(1 - at.y / horizon)
  from_sun = (at - sun).length()
  var color = rgb(0.62, 0.24, 0.2).mix(rgb(0.045, 0.05, 0.17), smoothstep(0.1, 1.05, height))
    + @sunlight() * (exp(from_sun / -230) * 0.8)
  color = color.mix(rgb(2.6, 1.7, 0.8), @coverage(from_sun - 38))

  drift = sin(@time * 0.01) * 4
  streaks = noise(vec2(at.x / 330 + drift, at.y / 19)) * noise(vec2(at.x / 90, at.y / 9 + drift))
  cloud = rgb(0.2, 0.1, 0.2) + @sunlight() * exp(from_sun / -380)
  color = color.mix(cloud, smoothstep(0.25, 0.7, streaks) * 0.55)

  for range in 0..3 {
    nearness = F32(range)
    peak = 128 + nearness * 42 + mountains(at.x / (310 - nearness * 60) + nearness * 7.3) * 78
    slope = @haze(at, 1.5 - nearness * 0.2) * mix(0.85, 1.2, saturate((at.y - peak) / 70))
    color = color.mix(slope, @coverage(peak - at.y))
  }

  color
}

fn mountains(x: F32) -> F32 {
  noise(vec2(x, 0)) * 0.72 + noise(vec2(x * 3.1, 5)) * 0.22 + noise(vec2(x * 11, 9)) * 0.06
}
