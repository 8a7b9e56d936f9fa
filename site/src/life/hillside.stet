// Where the trees stand. The forest is seen from the side, on terraces that climb away from the
// viewer. x runs right and y runs down. A tree's parts are measured in its own units, which its
// `scale` makes smaller with distance.
import shading { Vec2, clamp, mix, sin, vec2 }
import ./dice { Dice }

pub const width: F32 = 2000
pub const height: F32 = 1250
pub const terrace_count = 10

const nest_tree_room: F32 = 64
const fig_tree_room: F32 = 104

// The half widths and half heights of a hollow, and of the two kinds of crown.
pub const hollow_size = vec2(11, 14.5)
pub const nest_crown_size = vec2(37, 19)
pub const fig_crown_size = vec2(50, 27)

// `depth` runs from 0.0 for the nearest terrace to 1.0 for the farthest.
pub data Terrace { level: F32, scale: F32, depth: F32 }

pub fn Terrace.ground_at(self, x: F32) -> F32 {
  hills = sin(x / 290 + @depth * 2.6 + 0.6) * 40 * (0.35 + @depth)
  @level + hills + sin(x / 131 + @depth * 11) * 9 * @scale
}

// `facing` is 1.0 if the slit is on the right of the trunk, and -1.0 if it's on the left.
pub data NestTree { terrace: Size, foot: Vec2, hollow: Vec2, crown: Vec2, scale: F32, facing: F32 }

// The place that's this far from the hollow's center, with x running toward the slit.
pub fn NestTree.place(self, x: F32, y: F32) -> Vec2 { @hollow + vec2(x * @facing, y) * @scale }

// A strangler grows in the crown of the nest tree that's its `host`. A wild fig tree has none.
pub data FigTree { terrace: Size, foot: Vec2, crown: Vec2, scale: F32, host: Size? = none }

pub fn FigTree.crown_size(self) -> Vec2 {
  if @host is none { fig_crown_size } else { nest_crown_size }
}

// Terraces and trees are listed from far to near. Stranglers follow the wild fig trees, in the
// order that they grew up.
pub type Hillside {
  pub readonly terraces: List<Terrace> = [],
  pub readonly nest_trees: List<NestTree> = [],
  pub readonly fig_trees: List<FigTree> = [],
}

pub fn Hillside.new(edit dice: Dice) -> Hillside {
  claim every tree in result.fig_trees { tree.host is none }

  var hillside = Hillside {}, level: F32 = 225
  for number in 0..terrace_count {
    depth = 1 - F32(number) / F32(terrace_count - 1)
    scale = mix(0.56, 1.55, (1 - depth).pow(1.45))
    level += scale * 100
    hillside.terraces.push(Terrace { level, scale, depth })
    hillside.plant_terrace(number, edit dice)
  }

  hillside
}

// The fig tree that a sapling over this nest would become.
pub fn Hillside.strangler_over(self, nest: Size) -> FigTree {
  host = @nest_trees[nest]
  FigTree {
    terrace: host.terrace,
    foot: host.foot,
    crown: host.crown,
    scale: host.scale,
    host: nest,
  }
}

pub fn Hillside.add_stranglers(edit self, nests: [Size]) {
  @fig_trees += nests.map(nest => @strangler_over(nest))
}

// These four give the trees' numbers, nearest first.
pub fn Hillside.fig_trees_around(self, place: Vec2) -> List<Size> {
  nearest_first(@fig_trees.map(tree => tree.crown), place)
}

pub fn Hillside.fig_trees_near(self, nest: Size) -> List<Size> {
  @fig_trees_around(@nest_trees[nest].hollow)
}

pub fn Hillside.nests_around(self, place: Vec2) -> List<Size> {
  nearest_first(@nest_trees.map(tree => tree.hollow), place)
}

pub fn Hillside.nest_crowns_around(self, place: Vec2) -> List<Size> {
  nearest_first(@nest_trees.map(tree => tree.crown), place)
}

fn nearest_first(places: [Vec2], from: Vec2) -> List<Size> {
  List.filled_by(places.size, k => Size(k)).sorted_by(k => (places[k] - from).length())
}

fn Hillside.plant_terrace(edit self, number: Size, edit dice: Dice) {
  claim if every tree in old @fig_trees { tree.host is none } {
    every tree in @fig_trees { tree.host is none }
  }

  terrace = @terraces[number]
  scale = terrace.scale
  var left = dice.between(0, 25), nests_before_fig = dice.roll(0, 6)
  loop {
    room = (if nests_before_fig == 0 { fig_tree_room } else { nest_tree_room }) * scale
    if left + room * 0.8 > width { return }
    x = left + room / 2 + dice.between(-9, 9) * scale
    foot = vec2(x, terrace.ground_at(x))
    left += room
    if nests_before_fig == 0 {
      @fig_trees.push(FigTree { terrace: number, foot, crown: foot - vec2(0, 62) * scale, scale })
      nests_before_fig = dice.roll(4, 8)
    } else {
      @nest_trees.push(@nest_tree_at(foot, number, edit dice))
      nests_before_fig -= 1
    }
  }
}

// A tree stays low enough that its crown doesn't hide the hollows on the terrace behind it.
fn Hillside.nest_tree_at(self, foot: Vec2, terrace: Size, edit dice: Dice) -> NestTree {
  scale = @terraces[terrace].scale * dice.between(0.88, 1.06)
  headroom = if terrace == 0 {
    110
  } else {
    (foot.y - @terraces[terrace - 1].ground_at(foot.x)) / scale
  }

  hollow = foot - vec2(0, dice.between(27, clamp(headroom - 50, 27, 62))) * scale
  crown = hollow - vec2(dice.between(-7, 7), dice.between(36, 44)) * scale
  NestTree { terrace, foot, hollow, crown, scale, facing: if dice.chance(0.5) { 1 } else { -1 } }
}
