// What can be seen past the panels: which family to follow next, and how to bring a mark into view.
import page { Rect }
import shading { Vec2, vec2 }
import ../life/forest { Forest }
import ../life/hillside { hollow_size }
import ../picture/effects { Ring }
import ../rules/family { Family }
import ../rules/mother { full_feathers }
import ./lookout { Lookout }

// This many pixels around a hollow leave room for its ring, and for the card to gain a few lines.
const elbow_room: F32 = 40

// A mark is put this many pixels past an edge, so that rounding can't leave it touching.
const hair: F32 = 0.1

// All the nests, with the best to follow first. Those that can be seen come before any that can't,
// and then those that haven't been followed lately. `seen` has the last few, with the newest last.
pub fn best_first(forest: Forest, lookout: Lookout, panels: [Rect], seen: [Size]) -> List<Size> {
  camera = lookout.camera()
  nests = forest.hillside.nests_around(camera.top_left + camera.size * vec2(0.5, 0.6))
  nests.sorted_by(nest => {
    tree = forest.hillside.nest_trees[nest]
    size = hollow_size * tree.scale
    (
      not is_clear(tree.hollow, size, lookout, panels, 0),
      seen.find_last_where(other => other == nest) else -1,
      not is_clear(tree.hollow, size, lookout, panels, elbow_room),
      not is_near_her_choice(forest.ledger.families[nest]),
    )
  })
}

// The view after the shortest slide that shows one of the marks, with as much elbow room as any can
// have. It's the same view if a mark shows already, or if no slide would show one.
pub fn slid_to_show(marks: [Ring], lookout: Lookout, panels: [Rect]) -> Lookout {
  if marks.any(mark => shows(mark, lookout, panels, 0)) { return lookout }
  corner = lookout.camera().top_left
  for margin in [elbow_room, 20, 10, 5, 0] {
    views = marks.flat_map(mark => views_of(mark, lookout, panels, margin))
    nearest = views.min_by(slid => (slid.camera().top_left - corner).length())
    if nearest is some(slid) { return slid }
  }

  lookout
}

// Views that show a mark, among which is the nearest. In each direction, the shortest slide either
// leaves the mark where it is, or takes it just past an edge of the window or of a panel.
fn views_of(mark: Ring, lookout: Lookout, panels: [Rect], margin: F32) -> List<Lookout> {
  at = lookout.in_window(mark.at)
  reach = mark.radius / lookout.pixel() + margin + hair
  var stops: List<Vec2> = [at, vec2(reach, reach), lookout.window - vec2(reach, reach)]
  for panel in panels {
    stops.push(vec2(F32(panel.x) - reach, F32(panel.y) - reach))
    stops.push(vec2(F32(panel.x + panel.width) + reach, F32(panel.y + panel.height) + reach))
  }

  stops
    .flat_map(across => stops.map(down => lookout.slid_by(vec2(across.x, down.y) - at)))
    .filter(slid => shows(mark, slid, panels, margin))
}

fn shows(mark: Ring, lookout: Lookout, panels: [Rect], margin: F32) -> Bool {
  is_clear(mark.at, vec2(mark.radius, mark.radius), lookout, panels, margin)
}

// Whether all that's within `half_size` of a place in the forest, and a margin of pixels around
// that, is in the window and behind no panel.
fn is_clear(place: Vec2, half_size: Vec2, lookout: Lookout, panels: [Rect], margin: F32) -> Bool {
  middle = lookout.in_window(place)
  reach = half_size / lookout.pixel() + vec2(margin, margin)
  (first, last) = (middle - reach, middle + reach)
  is_in_view =
    min(first.x, first.y) >= 0 and last.x <= lookout.window.x and last.y <= lookout.window.y
  box = rect_of(first, reach * 2)
  is_in_view and not panels.any(panel => panel.overlaps(box))
}

fn rect_of(top_left: Vec2, size: Vec2) -> Rect {
  Rect { x: F64(top_left.x), y: F64(top_left.y), width: F64(size.x), height: F64(size.y) }
}

fn is_near_her_choice(family: Family) -> Bool {
  50 <= family.mother.feathers < full_feathers and family.chicks.any(chick => chick.is_nestling())
}
