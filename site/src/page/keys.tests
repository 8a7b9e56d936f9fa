import shading { Vec2 }
import test_tabs { BoundingBox, BrowserTab, css, open_tab, role }
import ../helpers {
  color_at, figs_seen_on, forsaken_tree, is_white, look, nest_where, open_forest, open_page,
  readings, seeds_shown, settle, touch_at,
}
import ../life/forest { Forest }

with test_tabs

test "keys choose a tool, pause, and open the help" {
  tab = open_tab("/")
  tab.press("s")
  tab.press("p")
  expect tab.attribute("Strip", "aria-pressed") == "true"
  expect tab.attribute("Ripen", "aria-pressed") == "false"
  expect tab.attribute("Pause", "aria-pressed") == "true"
  tab.press("?")
  expect tab.has_text(role(:dialog), "Blue is a hollow that she has left")
  tab.click("Back to the forest")
  expect tab.count(role(:dialog)) == 0
}

test "each tool's key brings up its hint, and f turns Fast forward on and off" {
  set_time_limit(8m)
  tab = open_forest()
  for (key, hint) in [
    ("s", "Sweep across the forest to strip its fig trees bare."),
    ("e", "Drag to wander, and touch a hollow to look inside."),
    ("r", "Touch a fig tree to ripen it, or a hollow to look inside."),
  ] {
    tab.press(key)
    expect tab.texts(css(".title p")) == [hint]
  }

  for is_on in [true, false] {
    tab.press("f")
    expect tab.attribute("Fast forward", "aria-pressed") == "{is_on}"
  }
}

test "while Help is open the keys do nothing to the forest, and Escape closes it" {
  set_time_limit(8m)
  tab = open_forest()
  touch_at(tab, vec2(535, 351))
  card = tab.texts(css(".family"))
  for key in ["?", "s", "h", "n"] { tab.press(key) }
  expect tab.count(role(:dialog)) == 1
  tab.press("escape")
  expect tab.count(role(:dialog)) == 0 and tab.attribute("Ripen", "aria-pressed") == "true"
  expect tab.texts(css(".family")) == card and readings(tab, :in_full)[1] == "6 of 5 needed"
}

test "the arrows slide a zoomed view to another family, and back" {
  set_time_limit(8m)
  tab = open_forest()
  for key in ["e", "+", "+", "+", "t"] { tab.press(key) }
  first = tab.texts(css(".family"))
  expect readings(tab, :in_full)[1] == "7 of 9 needed"
  for _ in 0..5 { tab.press("left") }
  tab.press("t")
  expect readings(tab, :in_full)[1] == "4 of 9 needed"
  for _ in 0..5 { tab.press("right") }
  tab.press("t")
  expect tab.texts(css(".family")) == first
}

test "the zoom keys work while a button has the focus" {
  tab = open_tab("/")
  tab.press_in("Next", "+")
  expect tab.is_enabled("Zoom out")
  tab.press_in("Next", "0")
  expect tab.is_disabled("Zoom out")
}

// ## The keyboard's pointer

// Steers the pointer by this many presses of Shift and an arrow, and touches what's there.
fn touch_by_keys(tab: BrowserTab, across: Int, down: Int) {
  for _ in 0..across.abs() {
    tab.press(if across < 0 { "shift+left" } else { "shift+right" })
  }

  for _ in 0..down.abs() {
    tab.press(if down < 0 { "shift+up" } else { "shift+down" })
  }

  tab.press("t")
}

// The pointer starts in the middle, and a press moves it eight pixels, or 16 of the forest's units.
fn presses_to(place: Vec2) -> (Int, Int) {
  presses = (place - vec2(1000, 625)) / 16
  (presses.x.round().to_int_clamped(), presses.y.round().to_int_clamped())
}

test "the keyboard alone can ripen one tree, and follow a mother who's out" {
  set_time_limit(8m)
  (tab, world) = (open_forest(), Forest.new(1))
  tree = forsaken_tree(world)
  (across, down) = presses_to(world.hillside.fig_trees[tree].crown)
  touch_by_keys(tab, across, down)
  settle(tab)
  expect figs_seen_on(look(tab), world.hillside, tree) >= 6

  nest = nest_where(world, family => family.stage == :helping)
  (farther, lower) = presses_to(world.hillside.nest_trees[nest].hollow)
  touch_by_keys(tab, farther - across, lower - down)
  expect tab.texts(css(".family h2")) == ["The mother is out"]
}

test "with any tool, the keys open the card that a click in the same place does" {
  set_time_limit(8m)
  clicked = open_page(1000, 624, has_gpu: false)
  keyed = open_page(1000, 624, has_gpu: false)
  for tab in [clicked, keyed] { tab.click("Close the card") }
  var at = (0, 0), cards = List<List<Text>>()
  for k in 0..16 {
    // The places zigzag from edge to edge, between the panels.
    next = (k * 8 - 61, (k * 7 % 108 - 54).abs() - 24)
    for tool in ["r", "s", "e", "g"] {
      for tab in [clicked, keyed] { tab.press(tool) }
      touch_at(clicked, vec2(F32(500 + next.0 * 8), F32(312 + next.1 * 8)))
      touch_by_keys(keyed, next.0 - at.0, next.1 - at.1)
      at = next

      card = clicked.texts(css(".family"))
      expect keyed.texts(css(".family")) == card
      cards.push(card)
      if card.is_empty() { continue }
      for tab in [clicked, keyed] { tab.press_in("Close the card", "enter") }
    }
  }

  // Exploring always opens a card, and the other tools do so only on a hollow.
  expect 16 < cards.count(card => not card.is_empty()) < 48
  expect seeds_shown(keyed) == seeds_shown(clicked) < 3
}

test "a held key keeps the pointer moving, as far as the window's edge" {
  set_time_limit(8m)
  tab = open_forest()
  tab.key_down("shift")
  tab.key_down("left")
  for _ in 0..80 { tab.key_repeat("left") }
  tab.key_up("left")
  tab.key_up("shift")
  for _ in 0..2 { tab.press("shift+right") }
  expect is_white(color_at(look(tab), vec2(20.5, 312.5)))
  expect tab.is_disabled("Zoom out")
}

test "the keyboard's pointer touches the forest even behind the toolbar" {
  set_time_limit(8m)
  tab = open_forest()
  pointer = BoundingBox { x: 500.0 - 2.0 * 8.0, y: 312.5 + 33.0 * 8.0, width: 1.0, height: 1.0 }
  expect tab.bounding_box(css(".toolbar")).overlaps(pointer)
  touch_by_keys(tab, -2, 33)
  expect readings(tab, :in_full)[..2] == ["36%", "3 of 4 needed"]
  expect tab.attribute("Ripen", "aria-pressed") == "true"
}
