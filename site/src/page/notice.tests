import shading { vec2 }
import test_tabs { wait }
import ../helpers { notices, open_forest, touch_at }

with test_tabs

test "a notice goes after five seconds, or sooner by its OK" {
  set_time_limit(8m)
  tab = open_forest()
  touch_at(tab, vec2(751, 374))
  tab.press("h")
  wait(4s)
  expect notices(tab) == ["Nobody is inside to feed"]
  wait(2s)
  expect notices(tab) == []

  tab.press("h")
  wait(1s)
  expect notices(tab) == ["Nobody is inside to feed"]
  tab.click("OK")
  wait(1s)
  expect notices(tab) == []
}
