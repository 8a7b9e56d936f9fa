// Grows the limbs and leaves of one terrace's trees and ferns. This is done once, on the CPU.
import math { pi }
import shading { Rgb, Vec2, direction, rgb, saturate, vec2 }
import ../life/dice { Dice }
import ../life/hillside { FigTree, Hillside, NestTree, Terrace }
import ./plants { Leaf, Limb }

const nest_greens: [Rgb; _] = [
  rgb(0.006, 0.055, 0.05),
  rgb(0.006, 0.038, 0.058),
  rgb(0.01, 0.06, 0.04),
  rgb(0.014, 0.034, 0.05),
]

const fig_green = rgb(0.04, 0.095, 0.022)
const thicket_green = rgb(0.003, 0.026, 0.036)
const fern_green = rgb(0.005, 0.042, 0.04)
const dark_bark = rgb(0.022, 0.016, 0.018)
const pale_bark = rgb(0.06, 0.055, 0.055)

// The `thicket` is behind the limbs, and the `leaves` are in front of them.
pub type Grove {
  pub readonly thicket: List<Leaf> = [],
  pub readonly limbs: List<Limb> = [],
  pub readonly leaves: List<Leaf> = [],
  dice: Dice,
  scale: F32,
}

pub fn Grove.new(hillside: Hillside, number: Size) -> Grove {
  terrace = hillside.terraces[number]
  var grove = Grove { dice: Dice.new(number), scale: terrace.scale }
  for tree in hillside.nest_trees {
    if tree.terrace == number { grove.add_nest_tree(tree) }
  }

  for tree in hillside.fig_trees {
    if tree.terrace == number and tree.host is none { grove.add_fig_tree(tree) }
  }

  grove.add_thicket(terrace)
  grove.add_undergrowth(terrace)
  grove
}

fn Grove.add_nest_tree(edit self, tree: NestTree) {
  green = nest_greens[@dice.roll(0, nest_greens.size - 1)]
  bark = dark_bark * @dice.between(0.7, 1.3)
  for k in 0..7 {
    clump = tree.crown + @place_in_dome(k, 7) * hillside.nest_crown_size * @scale
    side = (clump.x - tree.foot.x) / (hillside.nest_crown_size.x * @scale)
    if k < 5 {
      @add_limb(tree.place(0, -14), clump, 3.4, 1, bark, bend: side * -4)
    }

    @add_clump(clump, vec2(14, 8.5), green)
  }

  // This stub is where a parent stands to reach the slit.
  @add_limb(tree.place(8, 12), tree.place(36, 7), 1.7, 0.6, bark, bend: tree.facing * -1.3)
  (base, top) = (tree.foot + vec2(0, 4) * @scale, vec2(tree.foot.x, tree.crown.y))
  @limbs.push(Limb {
    base,
    tip: top,
    base_radius: 13.5 * tree.scale,
    tip_radius: 4 * tree.scale,
    swelling: 6.5 * tree.scale,
    swelling_at: (base.y - tree.hollow.y) / (base.y - top.y),
    bark,
  })
}

// Spreads a crown's clumps from its edge to its middle, in a disc whose underside is flattened.
fn Grove.place_in_dome(edit self, number: Int, count: Int) -> Vec2 {
  around = direction(F32(number) * 2.4 + 0.3) * (1 - F32(number) / F32(count)).sqrt() * 0.72
  vec2(around.x, min(around.y, 0.38)) + @dice.in_disc() * 0.13
}

// A wild fig tree has a knot of stems for a trunk, and roots that hang from its boughs.
fn Grove.add_fig_tree(edit self, tree: FigTree) {
  size = hillside.fig_crown_size * @scale
  for _ in 0..12 {
    bough = tree.crown + vec2(@dice.between(-0.8, 0.8) * size.x, 0)
    end = vec2(bough.x, tree.foot.y - @dice.between(-5, 25) * @scale)
    @add_limb(bough, end, 0.7, 0.25, pale_bark * 0.6, bend: @dice.between(-1.5, 1.5))
  }

  for k in 0..7 {
    side = F32(k * 3 % 7) / 3 - 1
    root = tree.foot + vec2(@dice.between(-8, 8) + side * 5, 4) * @scale
    @add_limb(root, tree.crown + size * vec2(side * 0.62, 0.1), 3, 1.4, pale_bark, bend: side * -9)
  }

  for k in 0..15 {
    offset = @place_in_dome(k, 15)
    @add_clump(tree.crown + offset * size, vec2(15, 9), fig_green * (0.8 - offset.y * 0.45))
  }
}

fn Grove.add_limb(
  edit self,
  base: Vec2,
  tip: Vec2,
  base_radius: F32,
  tip_radius: F32,
  bark: Rgb,
  bend: F32 = 0,
) {
  @limbs.push(Limb {
    base,
    tip,
    base_radius: base_radius * @scale,
    tip_radius: tip_radius * @scale,
    bend: bend * @scale,
    bark,
  })
}

// One broad dark leaf stands for the shade inside a clump, and the rest get brighter toward its
// top.
fn Grove.add_clump(edit self, center: Vec2, own_size: Vec2, green: Rgb) {
  size = own_size * @scale
  @leaves.push(Leaf {
    stalk: center - vec2(size.x * 0.8, 0),
    span: vec2(size.x * 1.6, 0),
    width: size.y / size.x,
    green: green * 0.3,
  })

  for k in 0..24 {
    height = F32(k) / 12 - 1
    offset = vec2(@dice.between(-0.9, 0.9) * (1.1 - height * height).sqrt(), height * -0.8)
    heading = (offset + vec2(0, 0.15) + @dice.in_disc() * 0.5).normalize_or_zero()
    @leaves.push(Leaf {
      stalk: center + offset * size,
      span: heading * (@dice.between(6, 9) * @scale),
      width: 0.46,
      green: green * (@dice.between(0.7, 1.15) + height * 0.45),
      sunlit: saturate(height + offset.x * 0.4) * @dice.between(0, 1).powi(2),
    })
  }
}

// Fan palms of all heights fill the gaps between the trunks.
fn Grove.add_thicket(edit self, terrace: Terrace) {
  var x: F32 = 0
  while x < hillside.width {
    root = vec2(x, terrace.ground_at(x) + 3 * @scale)
    head = root + vec2(@dice.between(-14, 14), @dice.between(0, 1).powi(2) * -85 - 4) * @scale
    length = @dice.between(15, 27) * @scale
    green = thicket_green * @dice.between(0.5, 1.3)
    @thicket.push(Leaf { stalk: root, span: (head - root) * 1.1, width: 0.03, green: green * 0.7 })
    for k in 0..13 {
      heading = direction(-pi / 2 + (F32(k) - 6) * 0.33 + @dice.between(-0.08, 0.08))
      @thicket.push(Leaf { stalk: head, span: heading * length, width: 0.2, green })
    }

    x += @dice.between(10, 30) * @scale
  }
}

fn Grove.add_undergrowth(edit self, terrace: Terrace) {
  var x: F32 = 0
  while x < hillside.width {
    root = vec2(x, terrace.ground_at(x) + @dice.between(6, 13) * @scale)
    length = @dice.between(8, 19) * @scale
    green = fern_green * @dice.between(0.35, 1.1)
    for k in 0..7 {
      heading = direction(-pi / 2 + (F32(k) - 3) * 0.42 + @dice.between(-0.15, 0.15))
      sunlit = @dice.between(0, 0.5).powi(2)
      @leaves.push(Leaf { stalk: root, span: heading * length, width: 0.2, green, sunlit })
    }

    x += @dice.between(7, 18) * @scale
  }
}
