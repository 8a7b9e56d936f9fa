// The panels fit every window, in each of the layouts.
import test_tabs { BoundingBox, BrowserTab, css, open_tab, role }
import ../helpers {
  Device, hurry, is_inland, nest_where, nests_of, open_card, open_forest, open_page, seeds_shown,
}
import ../life/forest { Forest }
import ./words

with test_tabs

fn holds(outer: BoundingBox, inner: BoundingBox) -> Bool {
  fits_across = outer.x <= inner.x and inner.x + inner.width <= outer.x + outer.width
  fits_across and outer.y <= inner.y and inner.y + inner.height <= outer.y + outer.height
}

// Each of the parts has to be inside the frame, and clear of the others.
fn misfits(name: Str, frame: BoundingBox, parts: [BoundingBox]) -> List<Text> {
  var faults = List<Text>()
  for k, part in parts {
    if not holds(frame, part) { faults.push("part {k} is outside {name}") }
    for j, other in parts[..k] {
      if part.overlaps(other) { faults.push("parts {j} and {k} of {name} meet") }
    }
  }

  faults
}

fn smallest_button(tab: BrowserTab) -> F64 {
  tab.bounding_boxes(css("button")).map(box => min(box.width, box.height)).min()
    else panic("there's no button")
}

pub fn expect_panels_to_fit(tab: BrowserTab, width: Int, height: Int, device: Device) {
  tab.resize(width, height)
  window = BoundingBox { x: 0.0, y: 0.0, width: F64(width), height: F64(height) }
  panels = tab.bounding_boxes(css(".title, .census, .family, .toolbar, .zoom button"))
  [_, _, card, toolbar, _, _, _] = panels else panic("a panel is missing")
  var faults = misfits("the window", window, panels)
  faults += misfits("the toolbar", toolbar, tab.bounding_boxes(css(".toolbar button")))

  // The card holds all of its parts without scrolling. Only the close button may be on the
  // close-up.
  for one_of_them in ["canvas", ".close"] {
    parts = css(".family :is({one_of_them}, header, li, dt, dd, .record, footer button)")
    faults += misfits("the card", card, tab.bounding_boxes(parts))
  }

  if tab.overflows_horizontally(css(".panel, button")) { faults.push("something spills out") }
  if device == :touch_screen and smallest_button(tab) < 32.0 { faults.push("a button is small") }
  expect (width, height, faults) == (width, height, [])
}

// ## Two sweeps of windows

// The sizes include those on either side of each change in the styles.
test "in any window the panels fit, and don't cover each other" {
  set_time_limit(32m)
  device = each(Device.all)
  tab = open_forest(device: device)

  // Sow has the longest hint, and after this long its button has two digits.
  if each(false, true) {
    hurry(tab, 400s)
    tab.press("g")
    expect seeds_shown(tab) >= 10
  }

  tab.press("n")

  // The card is tallest for a family of four chicks. After a while it has a record too.
  while tab.count(css(".signs li")) < 6 { tab.click("Next") }
  expect tab.count(css(".record")) == tab.count(css(".stayed"))
  for width in [
    320, 360, 399, 400, 440, 441, 459, 460, 500, 501, 559, 560, 568, 667, 820, 821, 834, 879, 880,
    900, 960, 1079, 1080, 1280, 1920,
  ] {
    for height in [320, 359, 360, 500, 501, 560, 561, 568, 599, 600, 700, 1112] {
      if width < 560 and height < 500 { continue }
      expect_panels_to_fit(tab, width, height, device)
      expect tab.texts(css(".family li")).size >= 3
    }
  }
}

// For each thing that's said of a mother, the nest in the open whose card has the most to say.
fn wordiest_nests(world: Forest) -> List<Size> {
  in_open = nests_of(world).filter(nest => {
    is_inland(world, nest) and world.hillside.nest_trees[nest].hollow.y > 260
  })

  by_length = in_open.sorted_by(nest => {
    fathers = words.fathers_errand(world, nest) + words.fathers_memory(world, nest)
    (world.ledger.families[nest].chicks.size, fathers.size)
  })

  Map.of(by_length, nest => (Text(words.mothers_mind(world.ledger.families[nest])), nest)).values()
}

test "in the tightest windows the panels fit, whichever the family and the tool" {
  set_time_limit(32m)
  device = each(Device.all)
  tab = open_forest(device: device)
  var world = Forest.new(1)
  world.advance(400.0)
  hurry(tab, 400s)
  nests = wordiest_nests(world)
  expect nests.size >= 8 and seeds_shown(tab) >= 10
  for nest in nests {
    open_card(tab, world, nest)
    for tool in ["g", "r", "s", "e"] {
      tab.resize(1000, 625)
      tab.press(tool)
      for (width, height) in [(320, 568), (568, 320), (568, 360), (821, 561)] {
        expect_panels_to_fit(tab, width, height, device)
      }
    }

    tab.resize(1000, 625)
    tab.click("Close the card")
  }
}

// ## What the sweeps leave out

// The sweeps don't try these phones and tablets with a mother whose words reach the close button.
test "on a touch screen the panels fit six windows, and the close button covers no word" {
  set_time_limit(32m)
  (tab, world) = (open_forest(device: :touch_screen), Forest.new(1))
  nest = nest_where(
    world,
    family => family.stage == :sealed
      and family.chicks[0].is_nestling()
      and words.mothers_mind(family) == "She can't leave until her feathers have regrown.",
  )
  open_card(tab, world, nest)
  for (key, time) in [("r", 0s), ("g", 0s), ("g", 400s)] {
    if time > 0s { hurry(tab, time) }
    tab.press(key)
    for (width, height) in [
      (320, 568), (412, 800), (501, 800), (568, 320), (834, 1112), (1080, 810),
    ] {
      expect_panels_to_fit(tab, width, height, :touch_screen)
    }
  }

  expect seeds_shown(tab) >= 10
}

// The sweeps skip these windows, which are smaller than the panels have to fit.
test "in a window that's both narrow and short, the card stays below the zoom buttons" {
  set_time_limit(8m)
  tab = open_tab("/")
  for width in [320, 360, 441] {
    tab.resize(width, 400)
    expect not tab.bounding_box(css(".family")).overlaps(tab.bounding_box("Show all"))
  }
}

test "with a mouse, each tool and each of the card's four buttons can be read and pressed" {
  set_time_limit(8m)
  (width, height) = each((1440, 900), (390, 800), (320, 568), (800, 390))
  tab = open_page(width, height, has_gpu: false)
  labels: List<Text> = ["Feed", "Ripen nearby", "Strip nearby", "Next"]
  expect tab.texts(css(".family footer button")) == labels
  row = tab.bounding_box(css(".family footer"))
  for label in labels {
    box = tab.bounding_box(label)
    expect min(box.width, box.height) >= 24.0 and box.height == row.height < 36.0
    expect row.x <= box.x and box.x + box.width <= row.x + row.width + 0.1
    expect not tab.overflows_horizontally(label)
  }

  expect not tab.overflows_horizontally(css(".family"))
  for tool in ["Strip", "Explore", "Sow 3", "Ripen"] {
    tab.click(tool)
    box = tab.bounding_box(tool)
    expect tab.attribute(tool, "aria-pressed") == "true" and min(box.width, box.height) >= 24.0
    expect_panels_to_fit(tab, width, height, :mouse)
  }

  for label in labels { tab.click(label) }
}

test "on a touch screen, the buttons of a notice and of Help are at least 32 pixels each way" {
  set_time_limit(8m)
  (tab, world) = (open_forest(device: :touch_screen), Forest.new(1))
  empty = nest_where(world, family => family.stage == :courting)
  open_card(tab, world, empty)
  for key in ["h", "?"] { tab.press(key) }
  expect tab.count(css(".toast")) == 1 and tab.count(role(:dialog)) == 1
  expect smallest_button(tab) >= 32.0
}

test "in a small window, a notice covers none of the zoom buttons" {
  set_time_limit(8m)
  (tab, world) = (open_forest(device: each(Device.all)), Forest.new(1))
  empty = nest_where(world, family => family.stage == :courting)
  open_card(tab, world, empty)
  tab.press("h")
  for (width, height) in [(320, 568), (412, 800), (568, 320), (568, 360)] {
    tab.resize(width, height)
    expect not tab.bounding_box(css(".toast")).overlaps(tab.bounding_box(css(".zoom > *")))
  }
}
