// The page as a whole. The tests of each of its parts are in page/ and picture/.
import test_tabs { becomes_true, css, open_tab }
import ./helpers { open_page }

with test_tabs

// README.md gives this as its example.
test "stripping the trees near a family brings its mother out" {
  set_time_limit(8m)
  tab = open_page(1280, 800)
  tab.set_frame_rate(4)
  expect tab.texts(css(".family h2")) == ["Sealed in"]
  tab.click("Strip nearby")
  tab.click("Fast forward")
  expect becomes_true(
    20s,
    () => tab.is_visible("Two beaks bring figs, but nobody guards the chicks."),
  )
  tab.click("Next")
  expect tab.texts(css(".family h2")) == ["Sealed in"]
}

test "no clicks or keys make the page panic" {
  set_time_limit(8m)
  open_tab("/").run_random_steps(150)
}
