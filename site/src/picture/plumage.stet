// The colors and the head that all the hornbills share.
import shading { Rgb, Vec2, rgb, saturate, smoothstep, vec2 }
import ./paint { Brush, circle, stroke }

pub const sable = rgb(0.008, 0.008, 0.016)
pub const cream = rgb(1.25, 1.0, 0.55)
pub const ivory = rgb(1.3, 1.25, 1.15)
pub const umber = rgb(0.07, 0.02, 0.015)

const horn = rgb(1.7, 0.85, 0.05)
const horn_tip = rgb(1.5, 0.25, 0.02)

// As in the great hornbill, a father's eye is red and a mother's is white.
pub const father_eye = rgb(1.5, 0.05, 0.02)
pub const mother_eye = rgb(1.2, 1.4, 1.6)

// The head is centered on the origin, and the bill's tip is near (7.5, 2).
pub fn paint_head(edit brush: Brush, at: Vec2, eye: Rgb) {
  brush.fill(circle(at, vec2(-0.3, 0), 1.9), cream)
  brush.fill(circle(at, vec2(0.5, 0.2), 1.65), sable)

  // A straight bill is bent downward by looking it up higher toward the tip.
  curved = vec2(at.x, at.y - at.x * at.x * 0.034)
  lower = stroke(curved, vec2(1.6, 0.8), vec2(7.1, 0.25), 0.7, 0.08)
  brush.outline(lower, cream * 0.9, umber)
  upper = stroke(curved, vec2(1.8, -0.25), vec2(7.7, 0), 0.85, 0.08)
  brush.outline(upper, horn.mix(horn_tip, smoothstep(4, 7.5, at.x)), umber)
  casque = stroke(curved, vec2(0.2, -1.85), vec2(3.9, -1.85), 0.75, 0.6)
  brush.outline(casque, horn.mix(horn_tip, saturate(at.x * 0.25 - 0.45)), umber)

  brush.fill(circle(at, vec2(0.35, -0.2), 0.45), eye)
  brush.fill(circle(at, vec2(0.4, -0.2), 0.22), sable)
}

// A white tail with one black band.
pub fn paint_tail(edit brush: Brush, at: Vec2, root: Vec2, tip: Vec2) {
  along = (at - root).dot(tip - root) / (tip - root).length_squared()
  band = ((along - 0.68).abs() - 0.1) * (tip - root).length()
  brush.outline(stroke(at, root, tip, 1.1, 1.5), brush.pattern(band, sable, ivory), umber)
}
