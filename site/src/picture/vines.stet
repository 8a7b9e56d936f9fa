// The stranglers' leaves and roots. A strangler's age says how far each part has got, so they're
// grown afresh for each frame.
import shading { Vec2, abs, cos, direction, exp, mix, random, rgb, saturate, sqrt, vec2 }
import ../life/forest { Forest }
import ../life/hillside { Hillside, NestTree, nest_crown_size }
import ../life/stranglers { growing_seconds }
import ./openings { Openings }
import ./plants { Leaf, Limb }

// No other tree is jade green, so a strangler stands out from far away.
const jade = rgb(0.025, 0.36, 0.28)
const ivory = rgb(0.27, 0.25, 0.18)

// A sapling has a few leaves at once, so that the viewer can see where it's been sown.
const first_leaves = 10
const most_leaves = 70
const joints_in_a_root = 20

// All the stranglers on one terrace.
pub data Vines { roots: List<Limb> = [], leaves: List<Leaf> = [] }

pub fn by_terrace(forest: Forest) -> List<Vines> {
  var terraces = List.filled(forest.hillside.terraces.size, Vines {})
  for nest, plot in forest.stranglers.plots {
    growth: F32 = match plot {
      :empty => continue
      :sapling(sown_at) => saturate(F32((forest.time - sown_at) / growing_seconds))
      :grown => 1
    }

    terraces[forest.hillside.nest_trees[nest].terrace].add(forest.hillside, nest, growth)
  }

  terraces
}

// `growth` runs from 0.0 to 1.0.
fn Vines.add(edit self, trees: Hillside, nest: Size, growth: F32) {
  openings = Openings.around(trees.strangler_over(nest), trees)
  @add_leaves(trees.nest_trees[nest], nest, growth, openings)
  for root in 0..4 { @add_root(trees.nest_trees[nest], root, growth, openings) }
}

// Leaves unfold one after another, from the middle of the crown to its edge. The inner ones are
// in front.
fn Vines.add_leaves(edit self, host: NestTree, nest: Size, growth: F32, openings: Openings) {
  for k in reverse 0..most_leaves {
    unfolded = saturate((mix(first_leaves, most_leaves, growth) + 2 - F32(k)) / 3)
    if unfolded == 0 { continue }
    outward = direction(F32(k) * 2.4 + F32(nest))
    offset = vec2(outward.x, min(outward.y, 0.5)) * sqrt(F32(k) / most_leaves) * 0.78
    stalk = host.crown + offset * nest_crown_size * host.scale
    luck = random(nest * most_leaves + k)
    span = (outward - vec2(0, 0.35)).normalize_or_zero() * (mix(8, 11, luck) * host.scale)
    if openings.room_at(stalk + span / 2) < span.length() * 0.6 { continue }
    green = jade * (0.4 + luck * 0.8 - offset.y * 0.5)
    @leaves.push(Leaf { stalk, span: span * unfolded, width: 0.55, green, sunlit: luck * 0.3 })
  }
}

// A root creeps from the crown to the ground. It thins as it nears a slit or a perch, and passes
// them behind the trunk.
fn Vines.add_root(edit self, host: NestTree, root: Int, growth: F32, openings: Openings) {
  thickest = mix(0.6, 1.3, growth) * host.scale
  for joint in 0..joints_in_a_root {
    crept = saturate(growth * joints_in_a_root - F32(joint))
    if crept < 0.05 { return }
    (base, end) = (joint_of(host, root, joint), joint_of(host, root, joint + 1))
    (room_above, room_below) = (openings.room_at(base), openings.room_at(end))
    if min(room_above, room_below) < (end - base).length() / 3 { continue }

    // A limb flares at its base, which would make a thorn at each joint.
    @roots.push(Limb {
      base,
      tip: base.mix(end, crept),
      base_radius: min(thickest, room_above / 4) * 0.7,
      tip_radius: min(thickest, room_below / 4) * mix(0.3, 1, crept),
      bark: ivory,
    })
  }
}

// The roots cross each other above and below the hollow, and part around it.
fn joint_of(host: NestTree, root: Int, joint: Int) -> Vec2 {
  along = F32(joint) / joints_in_a_root
  y = mix(host.crown.y, host.foot.y + 3 * host.scale, along)
  below = (y - host.hollow.y) / host.scale
  half_width = mix(4, 12, along) + 9 * exp(-(below / 22).powi(2))
  (side, is_outer) = (F32(root % 2 * 2 - 1), root >= 2)
  weave = cos(max(abs(below) - 12, 0) * (if is_outer { 0.035 } else { 0.11 }))
  vec2(host.foot.x + side * (half_width + (if is_outer { 1.5 } else { 0 })) * weave * host.scale, y)
}
