// What the mouse, fingers and the keyboard's pointer do on the forest.
import browser
import shading { Vec2, vec2 }
import extra/gestures
import ../picture/effects { Ring }
import ../picture/marks
import ./following
import ./simulation
import ./targets { Target }
import ./tools
import ./viewport

// How many pixels one press of a key moves the keyboard's pointer.
const key_stride: F32 = 8

var pointers = gestures.Pointers.new()

// Where the mouse is in the window.
var hover: Vec2? = none

// Where the keyboard's pointer is in the window. It shows from its first use until the next press
// of the mouse or a finger.
var aim: Vec2? = none

// The place in the forest where the latest press began. A tap goes there, though the finger may
// roll or the view move before it lifts.
var pressed = Vec2.zero()

// A pinch, or a drag with any button but the main one, slides the forest whichever tool is chosen.
var is_sliding = false

// The last tree of this drag, so that lingering over one doesn't touch it again and again.
var last_touched: Size? = none

pub fn press(event: PointerEvent) {
  @pointers.press(event)
  @pressed = viewport.lookout.place_under(position_of(event))
  @aim = none
  (@is_sliding, @last_touched) = (event.button != 0 or @pointers.count() > 1, none)
}

pub fn move(event: PointerEvent) {
  @hover = if event.touch { none } else { position_of(event) }
  motion = @pointers.move(event) else return
  if @is_sliding or tools.chosen is :explore | :sow { return viewport.follow(motion) }

  to = viewport.lookout.place_under(position_of(event))
  from = to - vec2(F32(motion.dx), F32(motion.dy)) * viewport.lookout.pixel()
  for tree in targets.fig_trees_along(from, to, simulation.forest.hillside) {
    if replace(edit @last_touched, tree) != tree { tools.touch(tree, tools.chosen) }
  }
}

pub fn lift(event: PointerEvent) {
  if @pointers.lift(event) and not @is_sliding { click_at(@pressed) }
}

// After a tap the browser clicks whatever is under the finger by then, which may be a button that
// has only just come there. So only a touch that began on a button, or in Help, gets its click.
pub fn end_touch(event: BasicEvent) {
  began_on = browser.event_of(event.handle)?.target?.as<Element>()
  if began_on?.closest("button, dialog") is none { event.prevent_default() }
}

pub fn cancel(event: PointerEvent) { @pointers.cancel(event) }

pub fn leave() { @hover = none }

// The wheel also turns over the title and the census, whose corner isn't the window's.
pub fn turn_wheel(event: PointerEvent) {
  in_window = PointerEvent { ..event, x: event.client_x, y: event.client_y }
  viewport.follow(gestures.wheel(in_window, always_zooms: true))
}

pub fn steer(direction: Vec2) { @aim = aim_after(direction * key_stride) }

pub fn click_by_key() {
  at = aim_after(Vec2.zero())
  @aim = at
  click_at(viewport.lookout.place_under(at))
}

// The keyboard's pointer starts in the middle of the window, and stays inside it.
fn aim_after(shift: Vec2) -> Vec2 {
  window = viewport.lookout.window
  ((@aim else window / 2) + shift).max(Vec2.zero()).min(window)
}

// A ring around whatever each pointer would touch, and the keyboard's pointer itself.
pub fn rings() -> List<Ring> {
  var all = [@hover, @aim].filter_map(at => at.map(ring_around_target))
  if @aim is some(at) {
    all.push(marks.pointer_at(viewport.lookout.place_under(at), viewport.lookout.pixel()))
  }

  all
}

fn ring_around_target(in_window: Vec2) -> Ring {
  trees = simulation.forest.hillside
  match target_at(viewport.lookout.place_under(in_window)) {
    :nest(nest) => marks.around_nest(trees.nest_trees[nest])
    :fig_tree(tree) => marks.around_fig_tree(trees.fig_trees[tree], tools.chosen == :ripen)
    :crown(nest) => marks.around_crown(trees.nest_trees[nest])
  }
}

fn click_at(place: Vec2) {
  match target_at(place) {
    :nest(nest) => following.start(nest)
    :fig_tree(tree) => tools.touch(tree, tools.chosen)
    :crown(nest) => tools.sow(nest)
  }
}

fn position_of(event: PointerEvent) -> Vec2 { vec2(F32(event.x), F32(event.y)) }

// There's nothing to do to a tree while exploring, so a click then follows the nearest family.
fn target_at(place: Vec2) -> Target {
  trees = simulation.forest.hillside
  match tools.chosen {
    :ripen | :strip => targets.at(place, trees, viewport.lookout.pixel())
    :explore => :nest(trees.nests_around(place)[0])
    :sow => targets.for_sowing(place, trees, viewport.lookout.pixel())
  }
}
