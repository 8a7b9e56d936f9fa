// Hornbills in the open, on the wing or perched.
import math { pi }
import shading { Quad, Rgba, Vec2, abs, clamp, mix, rgb, sin, smoothstep, vec2 }
import ../life/flight { Flight }
import ../life/forest { Forest }
import ../rules/ledger { mother_of, nest_of }
import ./figs { dark_fig_color }
import ./light { Light }
import ./paint { Brush, Pose, circle, oval, stroke, turned }
import ./plumage { cream, ivory, sable, umber }

// The last of the sun along a black bird's edge keeps it from vanishing among the leaves.
const sunlit_edge = rgb(0.75, 0.42, 0.22)

// `wings` runs from -1.0 at the bottom of a beat to 1.0 at the top, and `nod` bows the head.
// `gulp` runs from 0.0 to 1.0 as it swallows a fig.
pub data Hornbill {
  pose: Pose,
  is_flying: Bool = false,
  wings: F32 = 0,
  nod: F32 = 0,
  is_mother: Bool = false,
  has_fig: Bool = false,
  gulp: F32? = none,
}

pub fn parents(forest: Forest) -> List<Hornbill> {
  var birds = List<Hornbill>()
  for parent in reverse 0..forest.birds.size {
    if not forest.is_outside(parent) { continue }
    bird = forest.birds[parent]
    figure = if bird.is_flying(forest.time) {
      in_flight(bird.flight, forest.time)
    } else {
      perched(forest, parent)
    }

    birds.push(Hornbill {
      ..figure,
      is_mother: parent == mother_of(nest_of(parent)),
      has_fig: forest.ledger.parents[parent].load > 0,
    })
  }

  birds
}

// A hornbill beats its wings to climb, and glides the last part of the way.
pub fn in_flight(flight: Flight, time: F64) -> Hornbill {
  progress = flight.progress(time)
  heading = flight.arc.heading(progress)
  pose = Pose {
    at: flight.arc.point(progress),
    scale: flight.arc.scale(progress) * 0.85,
    facing: facing_of(flight),
    tilt: clamp(heading.y, -0.75, 0.75),
  }

  beat = sin(F32(time - flight.start) * 13)
  Hornbill { pose, is_flying: true, wings: mix(beat, 0.65, smoothstep(0.6, 0.75, progress)) }
}

fn facing_of(flight: Flight) -> F32 {
  if flight.arc.to.at.x < flight.arc.from.at.x { -1 } else { 1 }
}

fn perched(forest: Forest, parent: Size) -> Hornbill {
  bird = forest.birds[parent]
  perch = bird.flight.arc.to
  sway = sin(F32(forest.time - bird.flight.end()) * 7)
  if not bird.is_home(forest.time) {
    pose = Pose { at: perch.at, scale: perch.scale * 0.72, facing: facing_of(bird.flight) }
    return Hornbill { pose, nod: max(sway, 0) * 0.6 }
  }

  facing = -forest.hillside.nest_trees[nest_of(parent)].facing
  pose = Pose { at: perch.at, scale: perch.scale, facing }

  // It tosses its head back to swallow.
  if forest.swallowing(parent) is some(gulp) {
    return Hornbill { pose, nod: -0.5 - sin(gulp * pi) * 0.6, gulp }
  }

  nod = if forest.ledger.parents[parent].load > 0 { sway * 0.12 - 0.2 } else { -0.1 }
  Hornbill { pose, nod }
}

pub fn Hornbill.quad(self) -> Quad { @pose.quad(17) }

pub fn Hornbill.color_at(self, place: Vec2, light: Light) -> Rgba {
  at = @pose.own(place)
  var brush = @pose.brush(light)
  if @is_flying { @paint_flying(edit brush, at) } else { paint_perched(edit brush, at) }

  face = turned(at - head_of(@is_flying), @nod)
  if @has_fig and @gulp is none {
    brush.fill(circle(face, vec2(7, 2.2), 1.25), dark_fig_color * 1.5)
  }

  plumage.paint_head(
    edit brush,
    face,
    if @is_mother { plumage.mother_eye } else { plumage.father_eye },
  )
  if @gulp is some(gulp) {
    brush.outline(swallowed_fig(face, gulp), dark_fig_color, umber)
  }

  brush.color
}

// It rolls from the tip of the bill to the gape, and dwindles down the throat.
fn swallowed_fig(face: Vec2, gulp: F32) -> F32 {
  circle(face, vec2(7, 2.2).mix(vec2(1.2, 0.5), gulp), mix(1.25, 0, smoothstep(0.7, 1, gulp)))
}

fn head_of(is_flying: Bool) -> Vec2 {
  if is_flying { vec2(7.3, -1) } else { vec2(3.4, -6) }
}

fn Hornbill.paint_flying(self, edit brush: Brush, at: Vec2) {
  paint_wing(edit brush, at - vec2(1.8, -0.6), @wings * 0.8 + 0.12)
  plumage.paint_tail(edit brush, at, vec2(-4, 0), vec2(-13.5, 0.4))
  brush.fill(stroke(at, vec2(2, -0.2), head_of(true), 2, 1.6), cream)
  brush.outline(oval(at, vec2(-1, 0), vec2(5.4, 2.6)), sable, sunlit_edge)
  paint_wing(edit brush, at - vec2(0, -0.5), @wings)
}

// The wing is drawn as if it were straight up, and squashed or flipped by its `lift`. It's black,
// with a cream bar and a white trailing edge.
fn paint_wing(edit brush: Brush, at: Vec2, lift: F32) {
  height = if lift < 0 { min(lift, -0.15) } else { max(lift, 0.15) }
  out = -at.y / height
  swept = vec2(at.x + out * out * 0.014, out)
  fingers = abs(sin(swept.x * 2.4)) * smoothstep(7, 12, out) * 0.9
  wing = max(oval(swept, vec2(-0.6, 5), vec2(3.9, 8)) + fingers, -out) * abs(height).sqrt()
  barred = brush.pattern(abs(swept.x + 0.2) - 0.4, cream * 0.8, sable)
  brush.outline(wing, brush.pattern(swept.x + 3, ivory, barred), sunlit_edge)
}

fn paint_perched(edit brush: Brush, at: Vec2) {
  plumage.paint_tail(edit brush, at, vec2(-2.6, 3), vec2(-6.2, 13))
  brush.fill(stroke(at, vec2(0.2, 3), vec2(0.9, 6), 0.8, 0.3), cream * 0.45)
  brush.fill(stroke(at, vec2(1.2, -1.5), head_of(false) - vec2(0.3, 0), 2.1, 1.7), cream)
  leaning = turned(at - vec2(-0.4, 0.8), -0.95)
  brush.outline(oval(leaning, Vec2.zero(), vec2(5.2, 3.1)), sable, sunlit_edge)
  brush.fill(stroke(leaning, vec2(-0.4, -1.9), vec2(-1, 1.2), 0.35, 0.25), cream * 0.8)
  brush.fill(stroke(leaning, vec2(-3.4, -1.5), vec2(-4, 0.8), 0.55, 0.4), ivory)
}
