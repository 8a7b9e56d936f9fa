// A GPU that's missing or lost.
import shading { vec2 }
import test_tabs { css, open_tab, role, wait }
import ../helpers { Device, brightness, color_of, first_sun, hurry, look, open_forest, open_page }

with test_tabs

test "a browser that has no GPU is told so" {
  tab = open_tab("/")
  expect tab.texts(role(:alert)) == ["This page needs a browser that has WebGPU."]
}

// A test can only point at what's on top.
test "with no GPU, the card doesn't hide the message that says so" {
  set_time_limit(8m)
  (width, height, device) =
    each((800, 390, Device.mouse), (320, 568, :touch_screen), (844, 390, :touch_screen))
  tab = open_page(width, height, device: device, has_gpu: false)
  expect tab.texts(role(:alert)) == ["This page needs a browser that has WebGPU."]
  box = tab.bounding_box(role(:alert))
  for x in [16.0, box.width / 2.0, box.width - 16.0] {
    for y in [12.0, box.height - 12.0] { tab.point_at(role(:alert), x, y) }
  }
}

test "the same forest comes back after the GPU has been lost" {
  set_time_limit(8m)
  tab = open_forest()
  hurry(tab, 8s)
  census = tab.texts(css(".census p"))
  tab.lose_gpu()
  wait(9s)
  expect tab.texts(css(".census p")) == census and tab.count(role(:alert)) == 0
  expect brightness(color_of(look(tab), first_sun + vec2(65, 0))) > 680
}
