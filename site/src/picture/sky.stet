// Everything that's behind the forest: the sun, the stars, the clouds and the mountains.
import shading { Rgb, Vec2, exp, floor, mix, noise, rgb, saturate, sin, smoothstep, vec2 }
import ./light { Light }

const horizon: F32 = 265
const sun_radius: F32 = 38
const star_spacing: F32 = 22

pub fn color(at: Vec2, light: Light) -> Rgb {
  var color = open_sky(at, light)
  from_sun = (at - light.sun).length()
  drift = sin(light.time * 0.01) * 4
  streaks = noise(vec2(at.x / 330 + drift, at.y / 19)) * noise(vec2(at.x / 90, at.y / 9 + drift))
  cloud = light.haze(at, 1.4) + light.sunlight() * (0.1 + exp(from_sun / -380) * 0.6)
  color = color.mix(cloud, smoothstep(0.25, 0.7, streaks) * 0.55)

  for range in 0..3 {
    nearness = F32(range)
    peak = 128 + nearness * 42 + mountains(at.x / (310 - nearness * 60) + nearness * 7.3) * 78
    slope = light.haze(at, 1.5 - nearness * 0.2) * mix(0.85, 1.2, saturate((at.y - peak) / 70))
    color = color.mix(slope, light.coverage(peak - at.y))
  }

  color
}

fn open_sky(at: Vec2, light: Light) -> Rgb {
  low = rgb(0.62, 0.24, 0.2).mix(rgb(0.05, 0.11, 0.24), light.night)
  high = rgb(0.045, 0.05, 0.17).mix(rgb(0.005, 0.009, 0.04), light.night)
  from_sun = (at - light.sun).length()
  air = low.mix(high, smoothstep(0.1, 1.05, 1 - at.y / horizon))
    + light.sunlight() * (exp(from_sun / -230) * 0.8)
    + star_at(at, light) * light.night.powi(2)
  air.mix(rgb(2.6, 1.7, 0.8), light.coverage(from_sun - sun_radius))
}

// The sky is cut into squares, and each has one star. Most are too faint to see.
fn star_at(at: Vec2, light: Light) -> Rgb {
  cell = (at / star_spacing).map(floor)
  scatter = vec2(noise(cell), noise(cell + 71))
  star = (cell + 0.15 + scatter * 0.7) * star_spacing
  twinkle = 0.8 + sin(light.time * 2 + scatter.x * 90) * 0.2
  rgb(1.5, 1.6, 2)
    * (light.coverage((at - star).length() - 0.8) * noise(cell + 37).powi(5) * twinkle)
}

fn mountains(x: F32) -> F32 {
  noise(vec2(x, 0)) * 0.72 + noise(vec2(x * 3.1, 5)) * 0.22 + noise(vec2(x * 11, 9)) * 0.06
}
