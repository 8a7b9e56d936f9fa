// A small, shiny ball, which is how a fig or a lump of mud is drawn.
import shading { Quad, Rgb, Rgba, Vec2, rgb, smoothstep, vec2 }
import ./light { Light }

pub data Ball { at: Vec2, radius: F32, color: Rgb }

pub fn Ball.quad(self, light: Light) -> Quad { Quad.square(@at, @radius + light.pixel) }

pub fn Ball.color_at(self, at: Vec2, light: Light) -> Rgba {
  offset = (at - @at) / @radius
  shine = smoothstep(1.3, 0, (offset - vec2(0.3, -0.4)).length())
  (@color * (0.4 + shine) + rgb(0.9, 0.7, 0.3) * shine.powi(5)).with_alpha(
    light.coverage((offset.length() - 1) * @radius)
  )
}
