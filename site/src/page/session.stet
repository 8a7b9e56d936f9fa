// The forest that's on the page, and what the viewer has chosen.
import ../life/forest { Forest }
import ../picture/marks
import ./following
import ./notice
import ./viewport

const trees_nearby = 5

pub type Tool = ripen | strip | explore | sow

pub var forest = Forest.new(1)
pub var tool = Tool.ripen

// How many of the forest's seconds pass in a real one.
pub var speed = 1
pub var is_paused = false

pub fn advance(seconds: F64) {
  if @is_paused { @forest.stand_still(seconds) } else { @forest.advance(seconds * F64(@speed)) }
}

pub fn toggle_pause() { @is_paused = not @is_paused }

pub fn toggle_speed() {
  @speed = if @speed == 1 { 4 } else { 1 }
}

// ## Touching trees

// Sow brings one of its marks into view, unless the viewer has zoomed in to sow somewhere. Its
// hint may move the panels, so they're drawn first.
pub action choose(chosen: Tool) {
  restart if running

  @tool = chosen
  if chosen != :sow or viewport.lookout.zoom > 1 { return }
  await next_draw()
  viewport.slide_to_show(marks.places_to_sow(@forest))
}

pub fn touch(tree: Size, with_tool: Tool) {
  match with_tool {
    :ripen => @forest.ripen(tree)
    :strip => @forest.strip(tree)
    :explore | :sow => {}
  }
}

pub fn sow(nest: Size) {
  match @forest.sow(nest) {
    :sown | :pulled_up => notice.clear()
    :already_grown => notice.show("This strangler is grown, and is here for good.")
    :no_seed => notice.show("You have no seed to sow.")
  }
}

pub fn touch_trees_near(nest: Size, with_tool: Tool) {
  for tree in @forest.hillside.fig_trees_near(nest)[..trees_nearby] { touch(tree, with_tool) }
}

pub fn feed_followed() {
  match @forest.feed(following.nest else return) {
    :fed => notice.clear()
    :no_figs => notice.show("No tree has a fig to give.")
    :nobody_inside => notice.show("Nobody is inside to feed.")
  }
}
