// What the mouse and fingers do on the forest.
import shading { Vec2, vec2 }
import extra/gestures
import ../picture/effects { Ring }
import ../picture/marks
import ./session
import ./targets { Target }

var pointers = gestures.Pointers.new()

// Where the mouse is in the window.
var hover: Vec2? = none

// A pinch, or a drag with any button but the main one, slides the forest whichever tool is chosen.
var is_sliding = false

// The last tree of this drag, so that lingering over one doesn't touch it again and again.
var last_touched: Size? = none

pub fn press(event: PointerEvent) {
  @pointers.press(event)
  (@is_sliding, @last_touched) = (event.button != 0 or @pointers.count() > 1, none)
}

pub fn move(event: PointerEvent) {
  @hover = if event.touch { none } else { position_of(event) }
  motion = @pointers.move(event) else return
  if @is_sliding or session.tool == :explore { return session.follow(motion) }

  to = session.lookout.place_under(position_of(event))
  from = to - vec2(F32(motion.dx), F32(motion.dy)) * session.lookout.pixel()
  for tree in targets.fig_trees_along(from, to, session.forest.hillside) {
    if replace(edit @last_touched, tree) != tree { session.touch(tree, session.tool) }
  }
}

pub fn lift(event: PointerEvent) {
  if not @pointers.lift(event) or @is_sliding { return }
  match target_at(position_of(event)) {
    :nest(nest) => session.watch(nest)
    :fig_tree(tree) => session.touch(tree, session.tool)
  }
}

pub fn cancel(event: PointerEvent) { @pointers.cancel(event) }

pub fn leave() { @hover = none }

// A ring around whatever a click would touch.
pub fn mark() -> Ring? {
  trees = session.forest.hillside
  match target_at(try @hover) {
    :nest(nest) => marks.around_nest(trees.nest_trees[nest])
    :fig_tree(tree) => marks.around_fig_tree(trees.fig_trees[tree], session.tool == :ripen)
  }
}

fn position_of(event: PointerEvent) -> Vec2 { vec2(F32(event.x), F32(event.y)) }

// There's nothing to do to a tree while exploring, so a click then follows the nearest family.
fn target_at(in_window: Vec2) -> Target {
  (place, trees) = (session.lookout.place_under(in_window), session.forest.hillside)
  if session.tool == :explore { return :nest(trees.nests_around(place)[0]) }
  targets.at(place, trees, session.lookout.pixel())
}
