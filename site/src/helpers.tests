// Steps and questions that the page's tests share.
import shading { Vec2, vec2 }
import test_tabs { BrowserTab, TestColor, css, open_blank_tab, wait }
import ./life/forest { Forest }
import ./life/hillside { Hillside }
import ./page/lookout { Lookout }
import ./picture/figs
import ./rules/family { Family }

pub const forest_canvas = css("#forest")
pub const whole_page = css("main")
pub const first_sun = vec2(1135, 96)

// ## Opening the page

pub type Device = mouse | touch_screen

// Time passes only on a page that has a GPU.
pub fn open_page(
  width: Int,
  height: Int,
  device: Device = :mouse,
  has_gpu: Bool = true,
) -> BrowserTab {
  tab = open_blank_tab(browser: device.name)
  if device == :touch_screen { tab.add_touch_screen() }
  if has_gpu {
    tab.add_gpu()
    tab.set_gpu_drawing(false)
  }

  tab.resize(width, height)
  tab.visit("/")
  tab
}

// The page is paused before its first tick, so its forest is the same as a new Forest.
pub fn open_paused(width: Int, height: Int, device: Device = :mouse) -> BrowserTab {
  tab = open_page(width, height, device: device)
  tab.click("Pause")
  tab
}

// At this size the whole forest shows, at half a pixel to each of its units.
pub fn open_forest(device: Device = :mouse) -> BrowserTab {
  tab = open_paused(1000, 625, device: device)
  tab.click("Close the card")
  tab
}

// The view that the page starts with in a window of this size.
pub fn lookout_of(width: Int, height: Int) -> Lookout {
  var lookout = Lookout.new()
  lookout.resize(vec2(F32(width), F32(height)))
  lookout
}

// Where a place in the forest is in `open_forest`'s window.
pub fn pixel_of(place: Vec2) -> Vec2 { place / 2 }

// ## Touching it

// Presses at the path's first pixel, moves through the rest, and lifts. The test fails if it
// begins on anything but `target`.
pub fn drag(tab: BrowserTab, path: [Vec2], device: Device = :mouse, target: Str = forest_canvas) {
  for k, at in path {
    (x, y) = (F64(at.x), F64(at.y))
    if device == :mouse {
      tab.point_at(target, x, y)
      if k == 0 { tab.pointer_down() }
    } else if k == 0 {
      tab.finger_down(target, x, y)
    } else {
      tab.finger_move(target, x, y)
    }
  }

  if device == :mouse { tab.pointer_up() } else { tab.finger_up() }
}

// Clicks or taps one of the window's pixels.
pub fn touch_at(tab: BrowserTab, at: Vec2, device: Device = :mouse, target: Str = forest_canvas) {
  drag(tab, [at], device: device, target: target)
}

pub fn open_card(tab: BrowserTab, world: Forest, nest: Size) {
  touch_at(tab, pixel_of(world.hillside.nest_trees[nest].hollow))
}

pub fn strip_every_tree(tab: BrowserTab, world: Forest) {
  tab.click("Strip")
  drag(tab, [vec2(500, 300)] + world.hillside.fig_trees.map(tree => pixel_of(tree.crown)))
}

// This takes the mouse's ring off the forest.
pub fn move_mouse_away(tab: BrowserTab) { tab.hover("Help") }

// Zooms in eight times, and brings `place` to the middle of the window in eight drags.
pub fn close_in_on(tab: BrowserTab, place: Vec2, tool: Str = "Explore") {
  tab.click(tool)
  for _ in 0..3 { tab.click("Zoom in") }
  end = vec2(500, 312) + (vec2(1000, 625) - place) / 2
  for _ in 0..8 { drag(tab, [vec2(500, 312), end]) }
  look(tab)
}

// ## Letting time pass

pub fn run_for(tab: BrowserTab, time: Duration) {
  tab.click("Pause")
  wait(time)
  tab.click("Pause")
}

// Lets this much of the forest's time pass, in as few frames as it can.
pub fn hurry(tab: BrowserTab, time: Duration) {
  tab.set_frame_rate(4)
  tab.click("Fast forward")
  run_for(tab, time / 4)
  tab.click("Fast forward")
  tab.set_frame_rate(60)
  wait(250ms)
}

// Waits for ripples to fade and figs to fall.
pub fn settle(tab: BrowserTab) {
  tab.set_frame_rate(4)
  wait(4s)
  tab.set_frame_rate(60)
  wait(250ms)
}

// ## Reading the panels

pub const sow_button = css(".segmented button:last-child")

pub fn seeds_shown(tab: BrowserTab) -> Int {
  tab.texts(sow_button)[0].strip_prefix("Sow ")?.to_int() else panic("no seeds show")
}

// The first sentence of each notice that shows.
pub fn notices(tab: BrowserTab) -> List<Text> {
  tab.texts(css(".toast")).map(text => text.cut('.').0)
}

// The card has a list of bars for each size of screen, and shows one of them.
pub table Bars | selector: Str {
  in_full      | ".signs"
  in_brief     | ".brief"
}

// The figure beside each bar: her feathers, then the figs, and then the chicks.
pub fn readings(tab: BrowserTab, bars: Bars) -> List<Text> {
  tab.texts(css("{bars.selector} .reading"))
}

// ## Reading the picture

// The GPU is drawn in software, so it's only turned on for the frames that a test looks at.
pub fn look(tab: BrowserTab) -> ignorable BrowserTab {
  tab.set_gpu_drawing(true)
  wait(34ms)
  tab.set_gpu_drawing(false)
  tab
}

// Looks at the forest with no ripple, falling fig or mouse's ring on it.
pub fn look_at_rest(tab: BrowserTab) -> ignorable BrowserTab {
  move_mouse_away(tab)
  settle(tab)
  look(tab)
}

pub fn color_at(tab: BrowserTab, pixel: Vec2) -> TestColor {
  tab.color_at(forest_canvas, F64(pixel.x), F64(pixel.y))
}

pub fn color_of(tab: BrowserTab, place: Vec2) -> TestColor { color_at(tab, pixel_of(place)) }

// The color at a place, once the window has closed in on `middle`.
pub fn color_near(tab: BrowserTab, middle: Vec2, at: Vec2) -> TestColor {
  color_at(tab, vec2(500, 312.5) + (at - middle) * 4)
}

// Whether a pixel's color can be read in this view's window.
pub fn is_in_window(pixel: Vec2, lookout: Lookout) -> Bool {
  0 < pixel.x < lookout.window.x - 1 and 0 < pixel.y < lookout.window.y - 1
}

pub fn brightness(color: TestColor) -> Int { color.r + color.g + color.b }

pub fn is_black(color: TestColor) -> Bool { brightness(color) < 150 }

pub fn is_white(color: TestColor) -> Bool { min(color.r, color.b) > 190 }

pub fn is_dark_fig(color: TestColor) -> Bool {
  color.r > 170 and color.g < 110 and color.b >= color.g
}

pub fn is_mark_green(color: TestColor) -> Bool {
  color.g > 190 and color.g > color.b + 30 and color.g > color.r
}

pub fn glow_in(tab: BrowserTab, world: Forest, is_wanted: fn(Family) -> Bool) -> TestColor {
  color_of(tab, world.hillside.nest_trees[nest_where(world, is_wanted)].place(2, -11))
}

pub fn count_red(tab: BrowserTab, places: [Vec2]) -> Int {
  places.map(at => color_of(tab, at)).count(color => color.r > 170 and max(color.g, color.b) < 90)
}

// How many of a tree's first twelve figs show where they would hang.
pub fn figs_seen_on(tab: BrowserTab, trees: Hillside, number: Size) -> Int {
  places = List.filled_by(12, dot => figs.place_on(trees.fig_trees[number], number, dot))
  places
    .map(at => color_of(tab, at))
    .count(color => color.r > 200 and color.r > color.b + 70 and color.g < 205)
}

// The colors of a few figs' places on each fig tree that's in view.
pub fn fig_colors(tab: BrowserTab) -> List<TestColor> {
  (window, trees) = (tab.bounding_box(forest_canvas), Forest.new(1).hillside.fig_trees)
  lookout = lookout_of(window.width.to_int_clamped(), window.height.to_int_clamped())
  look(tab)
  places = List.filled_by(trees.size * 2, k => figs.place_on(trees[k / 2], k / 2, k % 2))
  places
    .map(place => lookout.in_window(place))
    .filter(at => is_in_window(at, lookout))
    .map(at => color_at(tab, at))
}

// ## Finding a nest or a tree

pub fn nests_of(world: Forest) -> List<Size> { List.filled_by(world.nests.size, nest => nest) }

// Whether the nest is far enough from the edges to be brought to the middle of the window.
pub fn is_inland(world: Forest, nest: Size) -> Bool {
  at = world.hillside.nest_trees[nest].hollow
  150 < at.x < 1850 and at.y < 1000
}

// The nearest nest that's wanted.
pub fn nest_where(world: Forest, is_wanted: fn(Family) -> Bool) -> Size {
  nests_of(world)
      .last_where(nest => is_inland(world, nest) and is_wanted(world.ledger.families[nest]))
    else panic("there's no such nest")
}

pub fn ripe_tree(world: Forest) -> Size {
  world.ledger.crops.find_last_where(crop => crop > 100) else panic("no tree is ripe")
}

// The nearest bare fig tree that no fan of trails hides.
pub fn forsaken_tree(world: Forest) -> Size {
  trees = world.hillside.fig_trees
  List.filled_by(trees.size, number => number).last_where(number => {
    tree = trees[number]
    is_under_fan =
      world.trails.any(trail => (trail.flight.arc.from.at - tree.crown).length() < 50 * tree.scale)
    world.ledger.crops[number] == 0 and not is_under_fan
  }) else panic("no tree is bare and forsaken")
}
