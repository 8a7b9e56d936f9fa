import shading { direction }
import test_tabs { BrowserTab, css, open_blank_tab }
import ../helpers { forest_canvas, is_white, look }

fn lookout_of(width: Int, height: Int) -> Lookout {
  var lookout = Lookout.new()
  lookout.resize(vec2(F32(width), F32(height)))
  lookout
}

fn in_window(lookout: Lookout, place: Vec2) -> Vec2 {
  (place - lookout.camera().top_left) / lookout.pixel()
}

test "with nothing in the way, it's the family nearest the middle whose mother will soon choose" {
  world = Forest.new(1)
  nests = world.hillside.nests_around(vec2(1000, 750))
    .filter(nest => is_near_her_choice(world.ledger.families[nest]))
  expect best_first(world, lookout_of(2000, 1250), [], [])[0] == nests[0]
  expect best_first(world, lookout_of(2000, 1250), [], nests[..2])[0] == nests[2]
}

test "the one hollow that's clear of the panels is chosen, even if it has just been followed" {
  world = Forest.new(1)
  nest = each(0, 140, 270)
  tree = world.hillside.nest_trees[nest]
  (first, last) = (tree.hollow - vec2(16, 16) * tree.scale, tree.hollow + vec2(16, 16) * tree.scale)
  panels = [
    rect_of(vec2(0, 0), vec2(first.x, 1250)),
    rect_of(vec2(0, 0), vec2(2000, first.y)),
    rect_of(vec2(last.x, 0), vec2(2000, 1250)),
    rect_of(vec2(0, last.y), vec2(2000, 1250)),
  ]

  expect best_first(world, lookout_of(2000, 1250), panels, [nest])[0] == nest
}

test "zoomed in, the few hollows in view take turns" {
  world = Forest.new(1)
  var lookout = lookout_of(1000, 625), seen = List<Size>()
  lookout.zoom_by(8)
  for _ in 0..12 { seen.push(best_first(world, lookout, [], seen)[0]) }
  in_view = Set.of(seen).size
  expect 2 <= in_view < 12 and seen[in_view..] == seen[..12 - in_view]
  for nest in seen {
    at = in_window(lookout, world.hillside.nest_trees[nest].hollow)
    expect 0 < at.x < 1000 and 0 < at.y < 625
  }
}

// The box of the hollow that has a white ring around it, which is the one that's followed.
fn ringed_hollow(tab: BrowserTab, trees: [NestTree], lookout: Lookout) -> Rect {
  look(tab)
  [tree] = trees.filter(tree => {
    around = List.filled_by(6, k => tree.hollow + direction(F32(k) * 1.05) * (27 * tree.scale))
    around.map(place => in_window(lookout, place)).all(at => {
      is_in_view = 0 < at.x < lookout.window.x - 1 and 0 < at.y < lookout.window.y - 1
      is_in_view and is_white(tab.color_at(forest_canvas, F64(at.x), F64(at.y)))
    })
  }) else panic("there isn't just one ring in view")

  size = hollow_size * (tree.scale / lookout.pixel())
  rect_of(in_window(lookout, tree.hollow) - size, size * 2)
}

test "on a phone, the first family's hollow and each next one's are behind no panel"
    with test_tabs {
  set_time_limit(8m)
  (width, height) = each((390, 800), (320, 568), (800, 390))
  tab = open_blank_tab()
  tab.add_gpu()
  tab.resize(width, height)
  tab.set_gpu_drawing(false)
  tab.visit("/")
  tab.click("Pause")

  var followed = List<Rect>()
  for _ in 0..3 {
    hollow = ringed_hollow(tab, Forest.new(1).hillside.nest_trees, lookout_of(width, height))
    for box in tab.bounding_boxes(css(".panel, .zoom button")) {
      expect not hollow.overlaps(Rect { x: box.x, y: box.y, width: box.width, height: box.height })
    }

    expect not followed.has(hollow)
    followed.push(hollow)
    tab.click("Next")
  }
}
