// Those who are inside the hollows: mothers, eggs and chicks, and the figs on their way to them.
import math { pi }
import shading { Quad, Rgba, Vec2, abs, direction, mix, rgb, saturate, sin, smoothstep, vec2 }
import ../life/forest { Forest }
import ../rules/chick { full_growth }
import ../rules/family { Eater }
import ../rules/mother { full_feathers }
import ./balls { Ball }
import ./figs { dark_fig_color }
import ./hollows
import ./light { Light }
import ./paint { Brush, Pose, circle, oval, stroke, turned }
import ./plumage { cream, ivory, sable, umber }

const mothers_head = vec2(1.2, -5.2)

// Where each chick sits in the chamber, eldest first.
const seats: [Vec2; 4] = [vec2(6.2, 9.8), vec2(2, 11.6), vec2(-2.4, 11.9), vec2(-6.2, 10.4)]

pub fn figs_being_eaten(forest: Forest) -> List<Ball> {
  var figs = List<Ball>()
  for nest, tree in forest.hillside.nest_trees {
    for meal in forest.nests[nest].meals {
      :inside(eater) = meal.eater else continue
      at = place_of(eater, meal.progress(forest.time) else continue)
      figs.push(Ball {
        at: tree.place(at.x, at.y),
        radius: 1.15 * tree.scale,
        color: dark_fig_color,
      })
    }
  }

  figs
}

// A fig goes in through the slit, and then to a mouth.
fn place_of(eater: Eater, progress: F32) -> Vec2 {
  mouth = match eater {
    :mother => mothers_head + vec2(2.5, 0.8)
    :chick(k) => seats[k] + vec2(0.8, -4.5)
  }

  (hollows.slit + vec2(2, 0))
    .mix(hollows.slit - vec2(6, 0), saturate(progress * 2.5))
    .mix(mouth, smoothstep(0.35, 0.9, progress))
}

// ## Mothers

// `feathers` runs from 0.0 to 1.0, and `nod` is how far her head is bowed, in radians.
pub data Sitter { pose: Pose, feathers: F32, nod: F32 }

pub fn sitters(forest: Forest) -> List<Sitter> {
  var sitters = List<Sitter>()
  for nest, family in forest.ledger.families {
    if not family.is_mother_inside() { continue }
    sitters.push(Sitter {
      pose: hollows.pose_of(forest.hillside.nest_trees[nest]),
      feathers: F32(family.mother.feathers) / full_feathers,
      nod: nod_in(forest, nest),
    })
  }

  sitters
}

// She hammers at the wall to break out, and bows to feed a chick.
fn nod_in(forest: Forest, nest: Size) -> F32 {
  time = F32(forest.time.floor_mod(1000.0))
  if forest.ledger.families[nest].stage == :breaking_out { return sin(time * 19) * 0.3 }
  if forest.nests[nest].meals.last() is some(meal) and meal.eater is :inside(:chick(_)) {
    if meal.progress(forest.time) is some(progress) { return sin(progress.powi(2) * pi) }
  }

  sin(time * 0.8 + F32(nest)) * 0.08
}

pub fn Sitter.quad(self) -> Quad { @pose.quad(13) }

pub fn Sitter.color_at(self, place: Vec2, light: Light) -> Rgba {
  at = @pose.own(place)
  var brush = @pose.brush(light)

  // There's no room for her tail, so she folds it straight up the back wall.
  plumage.paint_tail(edit brush, at, vec2(-7.4, 4), vec2(-8, 1.5).mix(vec2(-5.6, -9), @feathers))
  neck = stroke(at, vec2(-0.6, 2), mothers_head + vec2(-0.35, 0), 2.2, 1.85)
  brush.outline(neck, cream, umber)
  brush.fill(oval(turned(at - vec2(-3, 4.4), -0.3), Vec2.zero(), vec2(5.4, 4.2)), sable)
  @paint_flight_feathers(edit brush, at)
  plumage.paint_head(edit brush, turned(at - mothers_head, @nod), plumage.mother_eye)
  brush.color
}

// They start as pink quills, and get their white tips as they lengthen.
fn Sitter.paint_flight_feathers(self, edit brush: Brush, at: Vec2) {
  for k in 0..4 {
    root = vec2(0.2, 3.6) + vec2(-0.3, 0.5) * F32(k)
    length = mix(1.6, 8.2, @feathers) * (1 - F32(k) * 0.07)
    quill = stroke(
      at,
      root,
      root + direction(3.3 - F32(k) * 0.19) * length,
      0.45,
      mix(0.25, 0.7, @feathers),
    )
    tip = rgb(0.8, 0.3, 0.25).mix(ivory, smoothstep(0.2, 0.7, @feathers))
    brush.fill(quill - 0.14, sable)
    brush.fill(
      quill,
      brush.pattern(length * 0.72 - (at - root).length(), tip, rgb(0.05, 0.05, 0.08)),
    )
  }
}

// ## Eggs and chicks

// `growth` and `begging` run from 0.0 to 1.0.
pub data Hatchling { pose: Pose, is_egg: Bool, growth: F32, begging: F32 }

pub fn hatchlings(forest: Forest) -> List<Hatchling> {
  var hatchlings = List<Hatchling>()
  for nest, tree in forest.hillside.nest_trees {
    for k, chick in forest.ledger.families[nest].chicks {
      if not chick.is_in_nest() { continue }
      growth = F32(chick.growth) / full_growth
      at = tree.place(seats[k].x, seats[k].y)
      hatchlings.push(Hatchling {
        pose: Pose { at, scale: tree.scale * mix(0.68, 1.12, growth), facing: tree.facing },
        is_egg: not chick.is_nestling(),
        growth,
        begging: smoothstep(8, 65, F32(chick.hunger)),
      })
    }
  }

  hatchlings
}

pub fn Hatchling.quad(self) -> Quad {
  Quad.square(@pose.at - vec2(0, 4 * @pose.scale), 6.5 * @pose.scale)
}

pub fn Hatchling.color_at(self, place: Vec2, light: Light) -> Rgba {
  at = @pose.own(place)
  var brush = @pose.brush(light)
  if @is_egg {
    shell = oval(at, vec2(0, -1.8), vec2(2.2, 2.9))
    brush.outline(shell, ivory * (0.75 - at.y * 0.22 + at.x * 0.15), umber)
  } else {
    @paint_chick(edit brush, at, light.time)
  }

  brush.color
}

// A chick hatches naked and pink. The hungrier it is, the higher it stretches and the wider it
// gapes.
fn Hatchling.paint_chick(self, edit brush: Brush, at: Vec2, time: F32) {
  effort = @begging * (0.8 + sin(time * 9 + @pose.at.x * 3) * 0.2)
  head = vec2(0.6, -4 - effort * 2.2)
  (skin, fledging) = (rgb(0.62, 0.17, 0.15), smoothstep(0.25, 0.75, @growth))
  body = oval(at, vec2(0, -1.5), vec2(2.3, 2))
  neck = min(stroke(at, vec2(0.3, -2), head, 0.95, 0.7), circle(at, head, 1.25))
  brush.fill(min(body, neck) - 0.2, umber)
  brush.fill(neck, skin.mix(cream * 0.8, fledging))
  brush.fill(body, skin.mix(sable * 3, fledging) * (0.8 - at.y * 0.15))
  brush.fill(stroke(at, vec2(-1.5, -0.9), vec2(0.4, -1.4), 0.2, 0.3), skin.mix(ivory, fledging))

  face = turned(at - head, 0.2 - effort * 1.3)
  jaw = turned(vec2(face.x, abs(face.y)), effort * 0.42)
  bill = stroke(jaw, vec2(0.9, 0.1), vec2(2.6 + @growth, 0), 0.5, 0.06)
  brush.fill(max(bill - 0.15, 1 - face.x), umber)
  brush.fill(bill, rgb(1.6, 1.0, 0.2))
  brush.fill(circle(face, vec2(0.05, -0.35), 0.3), sable)
}
