import test_tabs { BrowserTab, wait }
import ../helpers { is_inland, nests_of, open_card, open_forest, readings, run_for }
import ../life/forest { Forest }

with test_tabs

// A well fed mother's feathers grow by 2% in each of the forest's seconds.
fn feathers_on_card(tab: BrowserTab) -> Int {
  readings(tab, :in_full)[0].strip_suffix("%")?.to_int() else panic("no feathers show")
}

test "the forest's clock runs at four times the pace when hurried, and stops when paused or hidden" {
  set_time_limit(8m)
  (tab, world) = (open_forest(), Forest.new(1))
  var later = copy world
  later.advance(28.0)
  nest = nests_of(world).last_where(nest => {
    gain = later.ledger.families[nest].mother.feathers - world.ledger.families[nest].mother.feathers
    gain == 56 and is_inland(world, nest)
  }) else panic("no mother stays well fed")

  open_card(tab, world, nest)
  start = feathers_on_card(tab)
  wait(3s)
  expect feathers_on_card(tab) == start
  run_for(tab, 5s)
  expect feathers_on_card(tab) == start + 10
  tab.click("Fast forward")
  run_for(tab, 5s)
  expect feathers_on_card(tab) == start + 50

  // Coming back takes one long frame, which is worth a second at this pace.
  tab.click("Pause")
  tab.hide()
  wait(1m)
  tab.show()
  wait(20ms)
  expect start + 50 <= feathers_on_card(tab) <= start + 54
}
