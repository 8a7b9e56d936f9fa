import test_tabs { BrowserTab, TestColor, css, open_blank_tab, open_tab, role, wait }

with test_tabs

const forest_canvas = css("#forest")

// At this size the whole forest shows, at half a pixel to each of its units.
fn open_forest() -> BrowserTab {
  tab = open_blank_tab()
  tab.add_gpu()
  tab.resize(1000, 625)
  tab.visit("/")
  wait(50ms)
  tab
}

fn brightness(color: TestColor) -> Int { color.r + color.g + color.b }

test "the sun is low over a hillside that's darker toward the viewer" {
  tab = open_forest()
  expect brightness(tab.color_at(forest_canvas, 685.0, 65.0)) > 680
  expect brightness(tab.color_at(forest_canvas, 100.0, 620.0)) < 150
}

test "a browser that has no GPU is told so" {
  tab = open_tab("/")
  expect tab.texts(role(:alert)) == ["This page needs a browser that has WebGPU."]
}
