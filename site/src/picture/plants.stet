// The two shapes that every tree and fern is built of.
import math { pi }
import shading { Quad, Rgb, Rgba, Vec2, abs, exp, mix, noise, rgb, saturate, sin, smoothstep, vec2 }
import ./light { Light }

// A trunk, a branch or a root. Its radius tapers from `base_radius` to `tip_radius`, and it bows
// sideways by `bend`. A nest tree's trunk also swells around the hollow, `swelling_at` along it.
pub data Limb {
  base: Vec2,
  tip: Vec2,
  base_radius: F32,
  tip_radius: F32,
  bend: F32 = 0,
  swelling: F32 = 0,
  swelling_at: F32 = 0,
  bark: Rgb,
}

pub fn Limb.quad(self, light: Light) -> Quad {
  Quad.stroke(@base, @tip, @base_radius * 1.6 + @swelling + abs(@bend) + light.pixel)
}

pub fn Limb.color_at(self, at: Vec2, depth: F32, light: Light) -> Rgba? {
  span = @tip - @base
  reach = (at - @base).dot(span) / span.length_squared()
  along = saturate(reach)
  aside = (at - @base).dot(span.normalize_or_zero().perpendicular()) - @bend * sin(along * pi)
  radius = mix(@base_radius, @tip_radius, along) * (1 + exp(along * -11) * 0.55)
    + @swelling * exp(-((along - @swelling_at) / 0.24).powi(2))
  beyond = (reach - along) * span.length()
  coverage = light.coverage(vec2(aside, beyond * 5).length() - radius)
  if coverage == 0 { return none }

  // The grain follows the limb's outline, so it parts around a hollow.
  around = aside / radius
  grain = noise(vec2(around * 7 + @base.x, along * 6)) * 0.7
    + noise(vec2(around * 23 + @base.x, along * 19)) * 0.3
  rim = smoothstep(0.55, 1.15, around) * (0.3 + grain)
  color = @bark * (0.35 + grain * 1.1 + around * 0.35) + light.sunlight() * (rim * 0.05)
  light.through_air(color, at, depth).with_alpha(coverage)
}

// `span` goes from the stalk to the point, and `width` is a share of that length. `sunlit` is how
// much of the low sun the leaf catches.
pub data Leaf { stalk: Vec2, span: Vec2, width: F32, green: Rgb, sunlit: F32 = 0 }

// Gusts cross the forest from left to right, and each leaf flutters in them at its own pace.
pub fn Leaf.quad(self, light: Light) -> Quad {
  gust = 0.6 + sin(light.time * 0.5 - @stalk.x / 170) * 0.4
  flutter = sin(light.time * 1.7 + @stalk.x * 0.9 + @stalk.y * 1.3) * gust * 0.13 * (1 - @width)
  half = (@span + @span.perpendicular() * flutter) / 2
  Quad { center: @stalk + half, across: half, down: half.perpendicular() * (@width * 1.25) }
}

pub fn Leaf.color_at(self, uv: Vec2, depth: F32, light: Light) -> Rgba? {
  (along, across) = (uv.x, (uv.y * 2 - 1) * 1.25)
  outline = sin(saturate(along).pow(0.8) * pi)
  half_width = @span.length() * @width / 2
  coverage = light.coverage((abs(across) - outline) * half_width)
  if coverage == 0 { return none }

  // The leaf is folded along its rib, so one half is paler than the other.
  fold = mix(0.82, 1.12, light.coverage(across * half_width))
  color = @green * (fold * (0.75 + along * 0.5))
    + light.sunlight() * rgb(0.3, 0.42, 0.2) * (@sunlit * along)
  light.through_air(color, @stalk, depth).with_alpha(coverage)
}
