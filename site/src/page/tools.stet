// What the viewer does to the forest, with the toolbar's tools and the card's buttons.
import ../picture/marks
import ./following
import ./notice
import ./simulation
import ./viewport

const trees_nearby = 5

pub type Tool = ripen | strip | explore | sow

// The two that act on a fig tree.
pub type FigTool = Tool where it is :ripen | :strip

pub var chosen = Tool.ripen

// Sow brings one of its marks into view, unless the viewer has zoomed in to sow somewhere. Its
// hint may move the panels, so they're drawn first.
pub action choose(tool: Tool) {
  restart if running

  @chosen = tool
  if tool != :sow or viewport.lookout.zoom > 1 { return }
  await next_draw()
  viewport.slide_to_show(marks.places_to_sow(simulation.forest))
}

pub fn touch(tree: Size, tool: FigTool) {
  if tool == :ripen { simulation.ripen(tree) } else { simulation.strip(tree) }
}

pub fn touch_trees_near(nest: Size, tool: FigTool) {
  for tree in simulation.forest.hillside.fig_trees_near(nest)[..trees_nearby] { touch(tree, tool) }
}

pub fn sow(nest: Size) {
  match simulation.sow(nest) {
    :sown | :pulled_up => notice.clear()
    :already_grown => notice.show("This strangler is grown, and is here for good.")
    :no_seed => notice.show("You have no seed to sow.")
  }
}

pub fn feed_followed() {
  match simulation.feed(following.nest else return) {
    :fed => notice.clear()
    :no_figs => notice.show("No tree has a fig to give.")
    :nobody_inside => notice.show("Nobody is inside to feed.")
  }
}
