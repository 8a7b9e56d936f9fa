// The forest that's on the page, and what the viewer has chosen.
import page { Rect }
import shading { vec2 }
import extra/gestures { Motion }
import widgets/toasts
import ../life/forest { Forest }
import ../picture/marks
import ./lookout { Lookout }
import ./spotlight

const trees_nearby = 5
const nests_remembered = 12
const panel_selectors = [".title", ".census", ".family", ".toolbar", ".zoom > *"]

pub type Tool = ripen | strip | explore | sow

pub var forest = Forest.new(1)
pub var lookout = Lookout.new()
pub var tool = Tool.ripen

// How many of the forest's seconds pass in a real one.
pub var speed = 1
pub var is_paused = false

// The nest that the card follows, and the last few that it has followed.
pub var watched: Size? = none
var seen: List<Size> = []

pub fn advance(seconds: F64) {
  if @is_paused { @forest.stand_still(seconds) } else { @forest.advance(seconds * F64(@speed)) }
}

pub fn toggle_pause() { @is_paused = not @is_paused }

pub fn toggle_speed() {
  @speed = if @speed == 1 { 4 } else { 1 }
}

// ## Looking around

pub fn fit_window() {
  (width, height) = Window.size()
  @lookout.resize(vec2(F32(width), F32(height)))
}

fn panel_boxes() -> List<Rect> { panel_selectors.filter_map(selector => page.rect(selector)) }

pub fn follow(motion: Motion) {
  shift = vec2(F32(motion.dx), F32(motion.dy))
  @lookout.move(vec2(F32(motion.x), F32(motion.y)) - shift, F32(motion.scale), shift)
}

pub fn zoom_by(magnify: F64) { @lookout.zoom_by(F32(magnify)) }

// ## Touching trees

// Sow brings one of its marks into view, unless the viewer has zoomed in to sow somewhere. Its
// hint may move the panels, so they're drawn first.
pub action choose(chosen: Tool) {
  restart if running

  @tool = chosen
  if chosen != :sow or @lookout.zoom > 1 { return }
  await next_draw()
  fit_window()
  @lookout = spotlight.slid_to_show(marks.places_to_sow(@forest), @lookout, panel_boxes())
}

pub fn touch(tree: Size, with_tool: Tool) {
  match with_tool {
    :ripen => @forest.ripen(tree)
    :strip => @forest.strip(tree)
    :explore | :sow => {}
  }
}

pub fn sow(nest: Size) {
  match @forest.sow(nest) {
    :sown | :pulled_up => refuse.stop()
    :already_grown => refuse("This strangler is grown, and is here for good.")
    :no_seed => refuse("You have no seed to sow.")
  }
}

// A toast that's awaited goes when its action stops, so only the latest touch's reason shows.
action refuse(reason: Text) {
  restart if running

  _ = await toasts.show_with_button(reason, "OK", duration: 5s)
}

pub fn touch_trees_near(nest: Size, with_tool: Tool) {
  for tree in @forest.hillside.fig_trees_near(nest)[..trees_nearby] { touch(tree, with_tool) }
}

// ## Following a family

pub fn watch(nest: Size) {
  @watched = nest
  @seen.push(nest)
  if @seen.size > nests_remembered { _ = @seen.remove(0) }
}

pub fn stop_watching() { @watched = none }

pub fn feed_watched() {
  match @forest.feed(@watched else return) {
    :fed => refuse.stop()
    :no_figs => refuse("No tree has a fig to give.")
    :nobody_inside => refuse("Nobody is inside to feed.")
  }
}

// Moves on to another family, whose hollow is in view and clear of the panels if any is. A card's
// size depends on its family, so the choice is made again until drawing it shows no new box.
pub action watch_another() {
  restart if running

  fit_window()
  last = @watched
  var panels = List<Rect>()
  loop {
    nest = spotlight.best_first(@forest, @lookout, panels, @seen).filter(other => other != last)[0]
    @watched = nest
    await next_draw()
    boxes = panel_boxes()
    if boxes.all(box => panels.has(box)) { return watch(nest) }
    panels += boxes
  }
}
