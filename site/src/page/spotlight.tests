import shading { black, direction, round }
import test_tabs { BrowserTab, TestColor, css }
import ../helpers {
  color_at, forest_canvas, is_in_window, is_mark_green, is_white, look, lookout_of, open_page,
  open_paused,
}
import ../life/dice { Dice }
import ../life/hillside { NestTree }
import ../picture/marks

// This is apart from `Lookout.in_window`, which the code that these tests check relies on.
fn in_window(lookout: Lookout, place: Vec2) -> Vec2 {
  (place - lookout.camera().top_left) / lookout.pixel()
}

test "with nothing in the way, it's the family nearest the middle whose mother will soon choose" {
  world = Forest.new(1)
  nests = world.hillside.nests_around(vec2(1000, 750))
    .filter(nest => is_near_her_choice(world.ledger.families[nest]))
  expect best_first(world, lookout_of(2000, 1250), [], [])[0] == nests[0]
  expect best_first(world, lookout_of(2000, 1250), [], nests[..2])[0] == nests[2]
}

test "the one hollow that's clear of the panels is chosen, even if it has just been followed" {
  world = Forest.new(1)
  nest = each(0, 140, 270)
  tree = world.hillside.nest_trees[nest]
  (first, last) = (tree.hollow - vec2(16, 16) * tree.scale, tree.hollow + vec2(16, 16) * tree.scale)
  panels = [
    rect_of(vec2(0, 0), vec2(first.x, 1250)),
    rect_of(vec2(0, 0), vec2(2000, first.y)),
    rect_of(vec2(last.x, 0), vec2(2000, 1250)),
    rect_of(vec2(0, last.y), vec2(2000, 1250)),
  ]

  expect best_first(world, lookout_of(2000, 1250), panels, [nest])[0] == nest
}

test "zoomed in, the few hollows in view take turns" {
  world = Forest.new(1)
  var lookout = lookout_of(1000, 625), seen = List<Size>()
  lookout.zoom_by(8)
  for _ in 0..12 { seen.push(best_first(world, lookout, [], seen)[0]) }
  in_view = Set.of(seen).size
  expect 2 <= in_view < 12 and seen[in_view..] == seen[..12 - in_view]
  for nest in seen {
    at = in_window(lookout, world.hillside.nest_trees[nest].hollow)
    expect 0 < at.x < 1000 and 0 < at.y < 625
  }
}

// Whether a whole ring is in view, and drawn in a color that's wanted.
fn has_ring(
  tab: BrowserTab,
  lookout: Lookout,
  middle: Vec2,
  radius: F32,
  is_wanted: fn(TestColor) -> Bool,
) -> Bool {
  around = List.filled_by(6, k => in_window(lookout, middle + direction(F32(k) * 1.05) * radius))
  around.all(at => is_in_window(at, lookout) and is_wanted(color_at(tab, at)))
}

// The box of the hollow that has a white ring around it, which is the one that's followed.
fn ringed_hollow(tab: BrowserTab, trees: [NestTree], lookout: Lookout) -> Rect {
  look(tab)
  [tree] = trees.filter(tree => has_ring(tab, lookout, tree.hollow, 27 * tree.scale, is_white))
    else panic("there isn't just one ring in view")

  size = hollow_size * (tree.scale / lookout.pixel())
  rect_of(in_window(lookout, tree.hollow) - size, size * 2)
}

test "on a phone, the first family's hollow and each next one's are behind no panel"
    with test_tabs {
  set_time_limit(8m)
  (width, height) = each((390, 800), (320, 568), (800, 390))
  tab = open_paused(width, height)
  var followed = List<Rect>()
  for _ in 0..3 {
    hollow = ringed_hollow(tab, Forest.new(1).hillside.nest_trees, lookout_of(width, height))
    for box in tab.bounding_boxes(css(".panel, .zoom button")) {
      expect not hollow.overlaps(Rect { x: box.x, y: box.y, width: box.width, height: box.height })
    }

    expect not followed.has(hollow)
    followed.push(hollow)
    tab.click("Next")
  }
}

// ## Bringing a mark into view

const lone_mark = Ring { at: vec2(300, 600), radius: 20, color: black }

test "a mark that's out of sight is slid in from the nearest edge, and past a panel that's there" {
  lookout = lookout_of(400, 1250)
  panel = rect_of(vec2(0, 0), vec2(100, 1250))
  expect slid_to_show([lone_mark], lookout, []).in_window(lone_mark.at).map(round) == vec2(60, 600)
  expect slid_to_show([lone_mark], lookout, [panel]).in_window(lone_mark.at).map(round)
    == vec2(160, 600)
}

test "a mark is slid into a gap that only just holds it, and the view stays if none does" {
  lookout = lookout_of(400, 1250)
  left = rect_of(vec2(0, 0), vec2(100, 1250))
  wide = slid_to_show([lone_mark], lookout, [left, rect_of(vec2(141, 0), vec2(259, 1250))])
  expect wide.in_window(lone_mark.at).map(round) == vec2(120, 600)
  expect slid_to_show([lone_mark], lookout, [left, rect_of(vec2(139, 0), vec2(261, 1250))])
    == lookout
}

fn box_of(mark: Ring, lookout: Lookout, slack: F32) -> Rect {
  radius = mark.radius / lookout.pixel() + slack
  rect_of(in_window(lookout, mark.at) - vec2(radius, radius), vec2(radius, radius) * 2)
}

fn is_any_seen(rings: [Ring], lookout: Lookout, panels: [Rect], slack: F32) -> Bool {
  rings.map(mark => box_of(mark, lookout, slack)).any(box => {
    fits_across = box.x >= 0.0 and box.x + box.width <= F64(lookout.window.x)
    fits_down = box.y >= 0.0 and box.y + box.height <= F64(lookout.window.y)
    fits_across and fits_down and not panels.any(panel => panel.overlaps(box))
  })
}

// The slow way is to try the view at every 20th unit of the forest.
test "the view slides just when no mark shows and some view would show one, and never zooms" {
  set_time_limit(120s)
  rings = marks.places_to_sow(Forest.new(1))
  var dice = Dice.new(7), outcomes = Set<(Bool, Bool)>()
  for _ in 0..200 {
    var lookout = lookout_of(dice.roll(320, 1500), dice.roll(320, 1000))
    lookout.zoom_by(dice.between(0.5, 3).powi(2))
    lookout.center_on(vec2(dice.between(0, 2000), dice.between(0, 1250)))
    panels = List.filled_by(dice.roll(0, 5), _ => {
      size = lookout.window * vec2(dice.between(0.2, 1), dice.between(0.2, 1))
      rect_of((lookout.window - size) * vec2(dice.between(0, 1), dice.between(0, 1)), size)
    })

    slid = slid_to_show(rings, lookout, panels)
    was_seen = is_any_seen(rings, lookout, panels, 0)
    outcomes.add((was_seen, slid == lookout))
    expect slid.zoom == lookout.zoom
    if slid != lookout {
      expect not was_seen and is_any_seen(rings, slid, panels, 0)
    } else if not was_seen {
      for k in 0..101 * 64 {
        lookout.center_on(vec2(F32(k % 101), F32(k / 101)) * 20)
        expect not is_any_seen(rings, lookout, panels, hair)
      }
    }
  }

  expect outcomes.size == 3
}

// The marks whose green rings are drawn where this view would have them.
fn marks_drawn(tab: BrowserTab, lookout: Lookout) -> List<Ring> {
  look(tab)
  marks.places_to_sow(Forest.new(1))
    .filter(mark => has_ring(tab, lookout, mark.at, mark.radius, is_mark_green))
}

test "Sow slides a phone's view to a mark that's behind no panel, and leaves a large window's"
    with test_tabs {
  set_time_limit(8m)
  (width, height) = each((390, 800), (320, 568), (1440, 900))
  tab = open_page(width, height)
  tab.click("Sow 3")
  tab.click("Pause")

  panels = tab.bounding_boxes(css(".panel, .zoom > *"))
    .map(box => Rect { x: box.x, y: box.y, width: box.width, height: box.height })
  first = lookout_of(width, height)
  lookout = slid_to_show(marks.places_to_sow(Forest.new(1)), first, panels)
  expect (lookout == first) == (width == 1440) and tab.is_disabled("Zoom out")
  expect is_any_seen(marks_drawn(tab, lookout), lookout, panels, 0)
}

// The colors of a few places across the window.
fn picture(tab: BrowserTab, width: Int, height: Int) -> List<TestColor> {
  look(tab)
  List.filled_by(9, k => {
    tab.color_at(forest_canvas, F64(width * (k + 1) / 10), F64(height * (k + 1) / 10))
  })
}

test "Sow leaves a view that's zoomed in where it is, though no mark shows" with test_tabs {
  set_time_limit(8m)
  (width, height, presses) = each((1440, 900, 4), (390, 800, 1))
  tab = open_paused(width, height)
  var lookout = lookout_of(width, height)
  for _ in 0..presses {
    tab.click("Zoom in")
    lookout.zoom_by(2)
  }

  expect not is_any_seen(marks.places_to_sow(Forest.new(1)), lookout, [], 0)
  before = picture(tab, width, height)
  tab.click("Sow 3")
  expect picture(tab, width, height) == before
}
