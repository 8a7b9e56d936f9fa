// The forest that's on the page, and what the viewer is doing with it.
import shading { Vec2, vec2 }
import extra/gestures { Motion }
import ../life/forest { Forest }
import ../picture/effects { Ring }
import ./lookout { Lookout }

pub type Tool = ripen | strip | explore

pub var forest = Forest.new(1)
pub var lookout = Lookout.new()
pub var tool = Tool.ripen

// How many of the forest's seconds pass in a real one.
pub var speed = 1
pub var is_paused = false

var pointers = gestures.Pointers.new()

// Where the mouse is in the window.
var hover: Vec2? = none

// A press of any button but the main one slides the forest, whichever tool is chosen.
var is_main_button = true

// The last tree of this drag, so that lingering over one doesn't touch it again and again.
var last_touched: Size? = none

pub fn advance(seconds: F64, window: Vec2) {
  @lookout.resize(window)
  if not @is_paused { @forest.advance(seconds * F64(@speed)) }
}

pub fn choose(chosen: Tool) { @tool = chosen }

pub fn toggle_pause() { @is_paused = not @is_paused }

pub fn toggle_speed() {
  @speed = if @speed == 1 { 4 } else { 1 }
}

// A ring shows which tree a click would touch.
pub fn marks() -> List<Ring> {
  in_window = @hover else return []
  if @tool == :explore { return [] }
  tree = @forest.hillside.fig_trees[tree_nearest(in_window)]
  color = if @tool == :ripen { effects.ripen_color } else { effects.strip_color }
  [Ring { at: tree.crown, radius: 60 * tree.scale, color: color * 0.6 }]
}

// ## The pointer

fn position_of(event: PointerEvent) -> Vec2 { vec2(F32(event.x), F32(event.y)) }

fn tree_nearest(in_window: Vec2) -> Size {
  @forest.hillside.fig_tree_nearest(@lookout.place_under(in_window))
}

pub fn press(event: PointerEvent) {
  @pointers.press(event)
  (@is_main_button, @last_touched) = (event.button == 0, none)
}

pub fn move(event: PointerEvent) {
  @hover = if event.touch { none } else { position_of(event) }
  motion = @pointers.move(event) else return
  if @tool == :explore or not @is_main_button or motion.pointer_count > 1 {
    // A finger that's left over from a pinch goes on sliding the forest.
    @is_main_button = false
    follow(motion)
  } else {
    use_tool(position_of(event))
  }
}

pub fn lift(event: PointerEvent) {
  if @pointers.lift(event) and @is_main_button { use_tool(position_of(event)) }
}

pub fn cancel(event: PointerEvent) { @pointers.cancel(event) }

pub fn leave() { @hover = none }

fn use_tool(in_window: Vec2) {
  tree = tree_nearest(in_window)
  if replace(edit @last_touched, tree) == tree { return }
  match @tool {
    :ripen => @forest.ripen(tree)
    :strip => @forest.strip(tree)
    :explore => {}
  }
}

pub fn follow(motion: Motion) {
  shift = vec2(F32(motion.dx), F32(motion.dy))
  @lookout.move(vec2(F32(motion.x), F32(motion.y)) - shift, F32(motion.scale), shift)
}

pub fn zoom_by(magnify: F64) { @lookout.zoom_by(F32(magnify)) }
