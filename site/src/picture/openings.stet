// The hollows, slits and perches around a strangler, which no part of it may hide.
import shading { Vec2, abs }
import ../life/hillside { FigTree, Hillside }
import ./hollows { slit }
import ./paint { stroke }

// No leaf, root or fig needs more room than this.
const ample_room: F32 = 12

// A stroke with round ends, which covers one hollow, slit or perch.
data Opening { from: Vec2, to: Vec2, radius: F32 }

// This quick test spares most of the measuring, which is done thousands of times in a frame.
fn Opening.is_far_from(self, at: Vec2) -> Bool {
  reach = @radius + ample_room
  at.x < min(@from.x, @to.x) - reach
    or at.x > max(@from.x, @to.x) + reach
    or at.y < min(@from.y, @to.y) - reach
    or at.y > max(@from.y, @to.y) + reach
}

pub type Openings { all: List<Opening> }

// A wild fig tree has room of its own, so it keeps clear of nothing.
pub fn Openings.around(tree: FigTree, trees: Hillside) -> Openings {
  var all = List<Opening>()
  if tree.host is none { return Openings { all } }
  for nest in trees.nest_trees {
    (at, reach) = (nest.hollow, 45 * (tree.scale + nest.scale))
    is_near = abs(at.x - tree.crown.x) < reach and tree.crown.y - reach < at.y < tree.foot.y + reach
    if not is_near { continue }
    mouth = nest.place(slit.x, slit.y)
    all.extend([
      Opening { from: nest.place(0, -3.5), to: nest.place(0, 3.5), radius: 13 * nest.scale },
      Opening { from: mouth, to: mouth, radius: 6 * nest.scale },
      Opening { from: nest.place(8, 12), to: nest.place(36, 7), radius: 3 * nest.scale },
    ])
  }

  Openings { all }
}

// The radius of the largest disc at this place that hides none of them, up to `ample_room`.
pub fn Openings.room_at(self, at: Vec2) -> F32 {
  var room = ample_room
  for opening in @all {
    if opening.is_far_from(at) { continue }
    room = min(room, stroke(at, opening.from, opening.to, opening.radius, opening.radius))
  }

  room
}
