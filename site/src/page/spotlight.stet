// Which family to follow next.
import page { Rect }
import shading { Vec2, vec2 }
import ../life/forest { Forest }
import ../life/hillside { NestTree, hollow_size }
import ../rules/family { Family }
import ../rules/mother { full_feathers }
import ./lookout { Lookout }

// This many pixels around a hollow leave room for its ring, and for the card to gain a few lines.
const elbow_room: F32 = 40

// All the nests, with the best to follow first. Those that can be seen come before any that can't,
// and then those that haven't been followed lately. `seen` has the last few, with the newest last.
pub fn best_first(forest: Forest, lookout: Lookout, panels: [Rect], seen: [Size]) -> List<Size> {
  camera = lookout.camera()
  nests = forest.hillside.nests_around(camera.top_left + camera.size * vec2(0.5, 0.6))
  nests.sorted_by(nest => {
    tree = forest.hillside.nest_trees[nest]
    (
      not is_clear(tree, lookout, panels, 0),
      seen.find_last_where(other => other == nest) else -1,
      not is_clear(tree, lookout, panels, elbow_room),
      not is_near_her_choice(forest.ledger.families[nest]),
    )
  })
}

// Whether the whole hollow, and a margin around it, is in the window and behind no panel.
fn is_clear(tree: NestTree, lookout: Lookout, panels: [Rect], margin: F32) -> Bool {
  middle = (tree.hollow - lookout.camera().top_left) / lookout.pixel()
  reach = hollow_size * (tree.scale / lookout.pixel()) + vec2(margin, margin)
  (first, last) = (middle - reach, middle + reach)
  is_in_view =
    min(first.x, first.y) >= 0 and last.x <= lookout.window.x and last.y <= lookout.window.y
  box = rect_of(first, reach * 2)
  is_in_view and not panels.any(panel => panel.overlaps(box))
}

fn rect_of(top_left: Vec2, size: Vec2) -> Rect {
  Rect { x: F64(top_left.x), y: F64(top_left.y), width: F64(size.x), height: F64(size.y) }
}

fn is_near_her_choice(family: Family) -> Bool {
  50 <= family.mother.feathers < full_feathers and family.chicks.any(chick => chick.is_nestling())
}
