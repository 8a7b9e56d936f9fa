// What the census says.
import test_tabs { css, wait }
import ../helpers { hurry, open_forest, run_for }
import ../life/forest { Forest }

with test_tabs

test "the census counts the mothers, and what has become of their chicks" {
  set_time_limit(8m)
  tab = open_forest()
  var world = Forest.new(1)
  expect tab.texts(css(".census p")) == ["Chicks: 0 fledged, 0 starved, 0 taken by martens"]

  tab.set_frame_rate(4)
  run_for(tab, 20s)
  shown = tab.texts(css(".census li")) + tab.texts(css(".census p"))

  // The page's forest has moved on by about 20 seconds, so it has to match one of these ticks.
  world.advance(19.0)
  expected = List.filled_by(20, _ => {
    world.advance(0.1)
    census_of(world)
  })

  expect expected.has(shown)
}

fn census_of(world: Forest) -> List<Text> {
  (families, tally) = (world.ledger.families, world.chronicle.tally)
  outcomes = world.chronicle.outcomes
  [
    "{families.count(family => family.stage is :sealed | :breaking_out)} mothers sealed in",
    "{families.count(family => family.stage == :helping)} out helping",
    "{families.count(family => family.worst_hunger() >= 85)} nests starving",
    "Chicks: {tally.fledged} fledged, {tally.starved} starved, {tally.taken} taken by martens",
    "{outcomes.count(outcome => outcome == :stayed)} of the last {outcomes.size} mothers stayed",
  ]
}

test "the census says 1 nest starving, and nests for none or two" {
  set_time_limit(8m)
  tab = open_forest()
  hurry(tab, 66s)
  tab.set_frame_rate(4)
  tab.click("Pause")
  var said = List<Text>()
  for _ in 0..24 {
    line = tab.texts(css(".census li"))[2]
    if not said.has(line) { said.push(line) }
    wait(500ms)
  }

  expect said == ["0 nests starving", "1 nest starving", "2 nests starving"]
}
