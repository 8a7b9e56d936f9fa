// What marks an event for a few seconds. Effects have no state, since an event's age says where
// each part of its effect is.
import gpu { Buffer }
import graphics { RenderPass }
import shading { Quad, Rgb, Rgba, Vec2, abs, mix, random, rgb, saturate, smoothstep, sqrt, vec2 }
import ../life/chronicle { Happening }
import ../life/flight { Arc, Flight, Perch }
import ../life/forest { Forest }
import ../life/hillside { Hillside, NestTree }
import ./balls { Ball }
import ./figs { Glow }
import ./hollows
import ./hornbills { Hornbill }
import ./light { Light }
import ./openings { Openings }

pub const ripen_color = rgb(1.4, 0.7, 0.12)
pub const strip_color = rgb(0.75, 0.45, 1.3)
const feed_color = rgb(1.8, 1.5, 0.9)

// A thin circle of light, which stays a few pixels wide at any zoom.
pub data Ring { at: Vec2, radius: F32, color: Rgb }

pub fn Ring.quad(self, light: Light) -> Quad { Quad.square(@at, @radius + light.pixel * 3) }

pub fn Ring.color_at(self, at: Vec2, light: Light) -> Rgba {
  @color.with_alpha(saturate(1.2 - abs((at - @at).length() - @radius) / light.pixel / 1.6))
}

pub fn draw_rings(edit pass: RenderPass, rings: Buffer<Ring>, light: Light) {
  pass.draw_quads(
    rings,
    :add,
    ring => ring.quad(light),
    (pixel, ring) => ring.color_at(pixel.position_2d(), light),
  )
}

pub data Effects {
  rings: List<Ring> = [],
  glows: List<Glow> = [],
  balls: List<Ball> = [],
  fledglings: List<Hornbill> = [],
}

pub fn Effects.of(forest: Forest) -> Effects {
  var effects = Effects {}
  for happening in forest.chronicle.happenings {
    effects.add(happening, forest.hillside, forest.time)
  }

  effects
}

fn Effects.add(edit self, happening: Happening, trees: Hillside, now: F64) {
  age = max(F32(now - happening.time), 0)
  match happening.event {
    :ripened(number) => {
      tree = trees.fig_trees[number]
      @add_ripple(tree.crown, 260 * tree.scale, ripen_color, age)
    }
    :stripped(number, crop) => {
      tree = trees.fig_trees[number]
      @add_ripple(tree.crown, 130 * tree.scale, strip_color, age)
      @add_windfall(trees, number, crop, age)
    }
    :fed(nest, number) => {
      (tree, home) = (trees.fig_trees[number], trees.nest_trees[nest])
      @add_ripple(tree.crown, 130 * tree.scale, feed_color, age)
      @add_ripple(home.hollow, 55 * home.scale, feed_color, age)
    }
    :broke_out(nest) => {
      tree = trees.nest_trees[nest]
      @add_ripple(tree.hollow, 42 * tree.scale, hollows.unguarded_glow, age)
      @add_rubble(tree, age)
    }
    :lost_chick(nest) => {
      tree = trees.nest_trees[nest]
      @add_ripple(tree.hollow, 55 * tree.scale, hollows.starving_glow * 2, age)
    }
    :fledged(nest) => {
      flight = first_flight(trees.nest_trees[nest], happening.time)
      if now < flight.end() { @fledglings.push(fledgling_on(flight, now)) }
    }
  }
}

// A flash, and a ring that spreads from it.
fn Effects.add_ripple(edit self, at: Vec2, reach: F32, color: Rgb, age: F32) {
  progress = age / 1.6
  if progress >= 1 { return }
  @rings.push(Ring {
    at,
    radius: reach * (0.2 + sqrt(progress) * 0.8),
    color: color * (1 - progress).powi(2),
  })

  @glows.push(Glow { at, radius: reach * 0.6, color: color * ((1 - progress).powi(3) * 0.6) })
}

// The figs of a stripped tree drop one after another, and shrivel on the ground. A strangler's fall
// behind the hollow.
fn Effects.add_windfall(edit self, trees: Hillside, number: Size, crop: Int, age: F32) {
  tree = trees.fig_trees[number]
  radius = saturate(3.5 - age) * 2 * tree.scale
  if radius == 0 { return }
  openings = Openings.around(tree, trees)
  for dot in 0..crop.ceil_div(figs.figs_to_a_dot) {
    start = figs.place_on(tree, number, dot)
    drop = max(age - random(dot) * 0.7, 0).powi(2) * 110 * tree.scale
    ground = tree.foot.y + random(dot + 99) * 7 * tree.scale
    at = vec2(start.x, min(start.y + drop, ground))
    if openings.room_at(at) > radius {
      @balls.push(Ball { at, radius, color: figs.color_of(number, dot) })
    }
  }
}

// Lumps of the wall tumble from the slit as the mother squeezes out.
fn Effects.add_rubble(edit self, tree: NestTree, age: F32) {
  if age >= 1 { return }
  for lump in 0..8 {
    thrown = vec2(4 + random(lump) * 18, random(lump + 50) * -22 + age * 55) * age
    at = tree.place(hollows.slit.x + thrown.x, hollows.slit.y + thrown.y)
    @balls.push(Ball { at, radius: (1 - age * age) * 1.1 * tree.scale + 0.01, color: hollows.mud })
  }
}

// A young bird climbs away toward the mountains.
fn first_flight(tree: NestTree, start: F64) -> Flight {
  scatter = random(start.to_int_clamped() + tree.hollow.x.to_int_clamped())
  from = Perch { at: tree.place(hollows.slit.x + 5, hollows.slit.y), scale: tree.scale * 0.7 }
  to = Perch {
    at: vec2(mix(tree.hollow.x, hillside.width * 0.6, 0.35 + scatter * 0.3), 30 + scatter * 100),
    scale: 0.32,
  }

  Flight { arc: Arc.new(from, to, 0.12), start, seconds: chronicle.remembered_seconds }
}

// At the end of its flight it dwindles until it's too small to see.
fn fledgling_on(flight: Flight, now: F64) -> Hornbill {
  var bird = hornbills.in_flight(flight, now)
  bird.pose.scale *= mix(1, 0.05, smoothstep(0.85, 1, flight.progress(now)))
  bird
}
