// A terrace's ground. It's dark along the top, where the trees stand, and fades down into the mist
// that the next terrace's trunks are seen against.
import shading { Quad, Rgba, Vec2, noise, rgb, sin, smoothstep, vec2 }
import ../life/hillside { Terrace }
import ./light { Light }

pub fn quad(terrace: Terrace) -> Quad {
  (top, bottom) = (terrace.level - 85, terrace.level + 75 + 125 * terrace.scale)
  center = vec2(hillside.width / 2, (top + bottom) / 2)
  Quad.rectangle(center, vec2(hillside.width, bottom - top), 0)
}

pub fn color(terrace: Terrace, at: Vec2, light: Light) -> Rgba? {
  across = at.x / terrace.scale + terrace.depth * 900
  below = (at.y - terrace.ground_at(at.x)) / terrace.scale + noise(vec2(across / 9, 0)) * 3
  if below < -2 { return none }

  earth = light.through_air(rgb(0.003, 0.014, 0.016), at, terrace.depth)
  wisps = noise(vec2(across / 150 + sin(light.time * 0.02) * 3, below / 34))
  mist = light.haze(at, terrace.depth) * (1 + wisps * 0.7) + rgb(0.004, 0.028, 0.034) * wisps

  // Trunks that are deeper in the forest show faintly through the mist.
  far_trunks = smoothstep(0.56, 0.62, noise(vec2(across / 6, below / 160)))
  thickness = smoothstep(4, 85, below) * (1 - far_trunks * 0.35)
  earth.mix(mist, thickness).with_alpha(light.coverage(-below * terrace.scale))
}
