// What the mouse and a finger touch.
import shading { direction, round }
import test_tabs { BoundingBox, BrowserTab, css, wait }
import ../helpers {
  Device, drag, fig_colors, lookout_of, move_mouse_away, open_forest, open_page, open_paused,
  readings, seeds_shown, settle, touch_at, whole_page,
}
import ../life/dice { Dice }
import ../life/forest { Forest }
import ./lookout { Lookout }

with test_tabs

test "on a phone that's held sideways, a tap in the middle of a fig tree opens no card" {
  set_time_limit(8m)
  tab = open_page(667, 375, has_gpu: false)
  tab.click("Close the card")

  trees = Forest.new(1).hillside
  crowded = trees.fig_trees.min_by(
    tree => (trees.nest_trees[trees.nests_around(tree.crown)[0]].hollow - tree.crown).length()
  ) else panic("there's no fig tree")
  touch_at(tab, lookout_of(667, 375).in_window(crowded.crown))
  expect tab.count(css(".family")) == 0
}

// ## A finger

fn open_phone(width: Int, height: Int) -> BrowserTab {
  tab = open_paused(width, height, device: :touch_screen)
  tab.tap("Close the card")
  wait(2s)
  tab
}

test "a tap on a hollow strips no tree, though Strip nearby opens under the finger" {
  set_time_limit(8m)
  (tapped, clicked) = (open_phone(390, 800), open_phone(390, 800))
  touch_at(tapped, vec2(232, 718), device: :touch_screen)
  touch_at(clicked, vec2(232, 718))
  expect tapped.texts(css(".family h2")) == ["Sealed in"]
  expect readings(tapped, :in_brief)[..2] == ["26%", "0 of 4 needed"]
  expect fig_colors(tapped) == fig_colors(clicked)
}

test "a tap on a hollow leaves its card open, though the close button opens under the finger" {
  set_time_limit(8m)
  tab = open_phone(390, 800)
  touch_at(tab, vec2(371, 548), device: :touch_screen)
  expect tab.texts(css(".family h2")) == ["The mother is out"]
  expect readings(tab, :in_brief)[1] == "9 of 14 needed"
}

test "a tap on a hollow feeds nobody, and the next tap, on Feed, does" {
  set_time_limit(8m)
  tab = open_phone(844, 390)
  touch_at(tab, vec2(23, 300), device: :touch_screen)
  expect readings(tab, :in_brief) == ["77%", "3 of 5 needed", "hunger 18"]
  wait(1s)
  tab.tap("Feed")
  expect readings(tab, :in_brief) == ["77%", "8 of 5 needed", "hunger 0"]
}

test "a tap on a hollow follows that family, though Next opens under the finger" {
  set_time_limit(8m)
  tab = open_phone(844, 390)
  touch_at(tab, vec2(452, 280), device: :touch_screen)
  expect readings(tab, :in_brief)[..2] == ["46%", "6 of 5 needed"]
}

fn is_in(box: BoundingBox, at: Vec2) -> Bool {
  box.overlaps(BoundingBox { x: F64(at.x) - 1.0, y: F64(at.y) - 1.0, width: 2.0, height: 2.0 })
}

// Two places on the forest of each kind: hollows where the card's buttons will be, places that only
// just miss a button, and places anywhere.
fn draw_places(tab: BrowserTab, lookout: Lookout, edit dice: Dice) -> List<Vec2> {
  tab.press("n")
  on_card = tab.bounding_boxes(css(".family button"))
  tab.press_in("Close the card", "enter")
  hollows = Forest.new(1).hillside.nest_trees.map(tree => lookout.in_window(tree.hollow))
  kinds = [
    hollows.filter(at => on_card.any(box => is_in(box, at))),
    tab.bounding_boxes(css("button")).map(box => vec2(F32(box.x) + 16, F32(box.y) - 8)),
    List.filled_by(20, _ => lookout.window * vec2(dice.between(0, 0.99), dice.between(0, 0.99))),
  ]

  panels = tab.bounding_boxes(css(".panel, .zoom > *"))
  kinds.flat_map(kind => {
    places = kind.map(at => at.map(round)).filter(at => not panels.any(box => is_in(box, at)))
    List.filled_by(2, _ => places[dice.roll(0, places.size - 1)])
  })
}

// A finger rolls a little before it lifts.
test "with any tool, a tap on the forest does just what a click does where the finger came down" {
  set_time_limit(8m)
  (width, height) = each((390, 800), (844, 390))
  (tapped, clicked) = (open_phone(width, height), open_phone(width, height))
  var dice = Dice.new(width)
  for tool in ["r", "s", "e", "g"] {
    for tab in [tapped, clicked] { tab.press(tool) }
    for at in draw_places(tapped, lookout_of(width, height), edit dice) {
      rolled = at + direction(dice.between(0, 6.3)) * 8
      drag(tapped, [at, rolled], device: :touch_screen)
      touch_at(clicked, at)
      expect (tool, at, tapped.screen()) == (tool, at, clicked.screen())
      if tapped.count(css(".family")) == 0 { continue }
      for tab in [tapped, clicked] { tab.press_in("Close the card", "enter") }
    }
  }

  move_mouse_away(clicked)
  for tab in [tapped, clicked] { settle(tab) }
  expect fig_colors(tapped) == fig_colors(clicked)
}

test "a finger that came down on the card's close-up doesn't press a button that moves under it" {
  set_time_limit(8m)
  tab = open_paused(1000, 800, device: :touch_screen)
  while tab.count(css(".signs li")) != 4 { tab.press("n") }
  close = tab.bounding_box("Close the card")
  while tab.count(css(".signs li")) != 6 { tab.press("n") }
  tab.finger_down(whole_page, close.x + 18.0, close.y + 18.0)
  while tab.count(css(".signs li")) != 4 { tab.press("n") }
  tab.finger_up()
  expect tab.count(css(".family")) == 1
}

// ## The title and the census

test "a click on the census or the title sows and strips nothing, and one on the sky sows" {
  set_time_limit(8m)
  tab = open_paused(1440, 900)
  before = fig_colors(tab)
  for tool in ["Sow 3", "Strip"] {
    tab.click(tool)
    for at in [vec2(1250, 70), vec2(150, 40)] {
      touch_at(tab, at, target: whole_page)
      expect seeds_shown(tab) == 3
    }
  }

  expect fig_colors(tab) == before
  tab.click("Sow 3")
  touch_at(tab, vec2(720, 40))
  expect seeds_shown(tab) == 2
}

test "with any tool, a click, tap or drag that begins on any panel does nothing to the forest" {
  set_time_limit(8m)
  (width, height, device) = each((1000, 625, Device.mouse), (390, 800, :touch_screen))
  tab = open_paused(width, height, device: device)
  tab.press("g")
  before = (tab.texts(css(".panel")), fig_colors(tab))
  var dice = Dice.new(width)
  for tool in ["r", "s", "e", "g"] {
    tab.press(tool)
    for box in tab.bounding_boxes(css(".panel")) {
      // No button is this near a panel's top edge, where a finger only just misses the forest.
      at = vec2(F32(box.x + box.width * F64(dice.between(0.1, 0.9))), F32(box.y) + 2)
      on_forest = vec2(F32(width) * 0.7, F32(height) * 0.5)
      touch_at(tab, at, device: device, target: whole_page)
      drag(tab, [at, on_forest], device: device, target: whole_page)
    }
  }

  move_mouse_away(tab)
  expect (tab.texts(css(".panel")), fig_colors(tab)) == before
}

// Zooms in, drags the view, and reads the card of the family that's then in the middle.
fn card_after_drag(tab: BrowserTab, from: Vec2, to: Vec2, device: Device) -> List<Text> {
  for key in ["0", "+", "+", "+", "e"] { tab.press(key) }
  drag(tab, [from, to], device: device)
  tab.press("t")
  tab.texts(css(".family"))
}

test "a drag that begins between the title and the census carries on across either" {
  set_time_limit(8m)
  device = each(Device.all)
  tab = open_forest(device: device)
  (start, lower) = (vec2(520, 40), vec2(0, 100))
  cards = [vec2(330, 50), vec2(900, 50)].map(end => {
    card = card_after_drag(tab, start, end, device)
    expect card == card_after_drag(tab, start + lower, end + lower, device)
    card
  })

  expect cards[0] != cards[1]
}

test "the wheel zooms the forest over the title and the census too" {
  set_time_limit(8m)
  tab = open_forest()
  tab.scroll_by(css(each(".title", ".census")), 0.0, -200.0)
  expect tab.is_enabled("Zoom out")
}
