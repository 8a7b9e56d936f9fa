// Yellow-throated martens, which bound along the ground and climb to the slits.
import math { pi }
import shading { Quad, Rgba, Vec2, mix, rgb, sin, smoothstep, vec2 }
import ../life/forest { Forest }
import ../life/marten { Marten }
import ./light { Light }
import ./paint { Brush, Pose, circle, oval, stroke }
import ./plumage { ivory }

const dark_fur = rgb(0.035, 0.016, 0.012)
const golden_fur = rgb(1.15, 0.62, 0.06)
const sunlit_edge = rgb(0.9, 0.42, 0.16)

// `stride` is the angle that its legs have reached in their cycle.
pub data Prowler { pose: Pose, stride: F32, has_chick: Bool }

pub fn all(forest: Forest) -> List<Prowler> {
  forest.martens.map(marten => Prowler {
    pose: pose_of(marten, forest),
    stride: F32(forest.time - marten.start) * (if marten.step == :clawing { 22 } else { 11 }),
    has_chick: marten.step == :leaving(true),
  })
}

pub fn pose_of(marten: Marten, forest: Forest) -> Pose {
  tree = forest.hillside.nest_trees[marten.nest]
  progress = smoothstep(0, 1, marten.progress(forest.time))
  (bottom, top) = (vec2(tree.place(16, 0).x, tree.foot.y - 5 * tree.scale), tree.place(18.5, 8))
  on_trunk = Pose { at: top, scale: tree.scale, facing: -tree.facing, tilt: -pi / 2 }
  match marten.step {
    :running(from_x) => {
      x = mix(from_x, bottom.x, progress)
      ground = forest.hillside.terraces[tree.terrace].ground_at(x)
      facing: F32 = if bottom.x < from_x { -1 } else { 1 }
      Pose { at: vec2(x, ground - 5 * tree.scale), scale: tree.scale, facing }
    }
    :climbing => Pose { ..on_trunk, at: bottom.mix(top, progress) }
    :clawing => on_trunk
    :leaving(_) => Pose {
      ..on_trunk,
      at: top.mix(bottom, progress),
      facing: tree.facing,
      tilt: pi / 2,
    }
  }
}

pub fn Prowler.quad(self) -> Quad { @pose.quad(20) }

pub fn Prowler.color_at(self, place: Vec2, light: Light) -> Rgba {
  straight = @pose.own(place)
  var brush = @pose.brush(light)

  // A wave runs down its back as it bounds.
  at = straight + vec2(0, sin(straight.x * 0.3 + @stride) * smoothstep(9, 2, straight.x) * 0.8)
  var shape = min(
    stroke(at, vec2(-6, 0), vec2(7, -0.4), 2.3, 1.7),
    stroke(at, vec2(-8, -0.5), vec2(-17, -2), 0.9, 1.4),
  )
  for leg in 0..4 {
    hip = vec2(if leg < 2 { -5.5 } else { 4 }, 1)
    shape =
      min(shape, stroke(at, hip, hip + vec2(sin(@stride + F32(leg) * 1.3) * 2.6, 3.4), 1, 0.55))
  }

  shape = min(
    shape,
    min(stroke(at, vec2(8.4, -0.7), vec2(11.2, 0), 1.8, 0.65), circle(at, vec2(7.6, -2.5), 0.8)),
  )
  if @has_chick {
    brush.fill(oval(at, vec2(11.8, 1.2), vec2(1.8, 1.4)), rgb(0.62, 0.17, 0.15))
  }

  coat = dark_fur.mix(golden_fur, smoothstep(-6, 3, at.x) * smoothstep(3, 1.6, at.y))
  throat = golden_fur.mix(ivory, smoothstep(7, 9, at.x))
  brush.outline(
    shape,
    brush.pattern(6.6 - at.x, brush.pattern(at.y - 0.2, dark_fur, throat), coat),
    sunlit_edge,
  )
  brush.fill(circle(at, vec2(9.3, -0.9), 0.36), rgb(1.2, 2.5, 0.8))
  brush.color
}
