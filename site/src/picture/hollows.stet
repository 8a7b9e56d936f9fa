// The cutaway of each nest: the glowing chamber, the slit and its wall of mud, and the cries that
// come out. x runs from the chamber's center toward the slit.
import shading {
  Quad, Rgb, Rgba, Vec2, abs, fract, mix, noise, rgb, saturate, sin, smoothstep, vec2,
}
import ../life/forest { Forest }
import ../life/hillside { NestTree, hollow_size }
import ../rules/family { Family, full_wall }
import ../rules/hunger
import ./light { Light }
import ./paint { Brush, Pose, oval }

pub const slit = vec2(13.5, -3.2)
pub const mud = rgb(0.3, 0.13, 0.06)

const guarded_glow = rgb(1.0, 0.31, 0.035)
pub const unguarded_glow = rgb(0.05, 0.42, 0.85)
pub const starving_glow = rgb(0.95, 0.022, 0.05)
const empty_glow = rgb(0.018, 0.013, 0.018)

// `wall` and `begging` run from 0.0 to 1.0.
pub data Hollow { pose: Pose, glow: Rgb, wall: F32, begging: F32 }

pub fn pose_of(tree: NestTree) -> Pose {
  Pose { at: tree.hollow, scale: tree.scale, facing: tree.facing }
}

pub fn all(forest: Forest) -> List<Hollow> {
  List.filled_by(forest.nests.size, nest => {
    family = forest.ledger.families[nest]
    Hollow {
      pose: pose_of(forest.hillside.nest_trees[nest]),
      glow: glow_of(family),
      wall: F32(family.wall) / full_wall,
      begging: smoothstep(15, 80, F32(family.worst_hunger())),
    }
  })
}

// A hollow is amber while the mother is in it and blue once she's out, and hunger turns either red.
fn glow_of(family: Family) -> Rgb {
  wall = F32(family.wall) / full_wall
  calm = match family.stage {
    :courting => empty_glow
    :sealed => empty_glow.mix(guarded_glow, wall)
    :breaking_out => guarded_glow
    :helping => unguarded_glow
  }

  calm.mix(
    starving_glow,
    smoothstep(hunger.underfed + 10, hunger.starving, F32(family.worst_hunger())),
  )
}

pub fn Hollow.quad(self) -> Quad { @pose.quad(19) }

pub fn Hollow.color_at(self, place: Vec2, light: Light) -> Rgba {
  at = @pose.own(place)
  var brush = @pose.brush(light)
  rough = noise(at * 0.35 + @pose.at) - 0.5
  chamber = oval(at * vec2(1 - at.y * 0.011, 1), Vec2.zero(), hollow_size) + rough * 0.9
  passage = max(abs(at.y - slit.y) - 3.4 + rough, abs(at.x - 11.5) - 4.2)

  // The cut face of the wood shows its growth rings.
  rings = 0.8 + sin(chamber * 9) * 0.2 * smoothstep(0.7, 0.2, brush.pixel)
  brush.fill(min(chamber - 1.7, passage - 0.7), (rgb(0.05, 0.025, 0.015) + @glow * 0.14) * rings)

  flicker = 1 + sin(light.time * mix(1.3, 6, @begging.powi(4).round()) + @pose.at.x) * 0.09
  depth = 0.3 + smoothstep(0.5, -8, chamber) * 1.15 + smoothstep(-14, 12, at.y) * 0.4
  fibers = 0.88 + noise(vec2(at.x * 1.6, at.y * 0.16) + @pose.at) * 0.24
  brush.fill(min(chamber, passage), @glow * (depth * flicker * fibers))

  litter = noise(at * vec2(1.1, 2.4) + @pose.at)
  brush.fill(
    max(chamber, 11.6 - litter * 1.2 - at.y),
    @glow * (0.1 + litter * 0.25) + rgb(0.03, 0.012, 0),
  )
  @paint_wall(edit brush, at)
  brush.color
}

// Mud closes the opening from above and below, and always leaves the slit.
fn Hollow.paint_wall(self, edit brush: Brush, at: Vec2) {
  lumps = noise(at * 1.3 + @pose.at)
  plug = oval(at, slit, vec2(3.1, 5.2)) + (lumps - 0.5) * 0.8
  gap = mix(5.6, 0.75, @wall) - abs(at.y - slit.y) + (lumps - 0.5) * 0.4
  brush.fill(max(plug, gap), (mud + @glow * 0.08) * (0.55 + lumps * 0.7))
}

pub fn Hollow.halo_quad(self) -> Quad { @pose.quad(46) }

// The light that spills around the trunk, and the rings of begging that spread from the slit.
pub fn Hollow.halo_at(self, place: Vec2, light: Light) -> Rgba {
  at = @pose.own(place)
  spill = saturate(1 - at.length() / 46).powi(4) * 0.3

  outward = at - slit
  reach = outward.length()
  ring = smoothstep(0.13, 0.02, abs(fract(reach / 7 - light.time * 1.4) - 0.5))
  cone = smoothstep(0.62, 0.9, outward.x / max(reach, 0.01)) * smoothstep(2, 5, reach)
  @glow.with_alpha(spill + ring * cone * smoothstep(10 + @begging * 20, 4, reach) * @begging * 0.8)
}
