import ../life/forest { about_to_leave, fed_nest, forest_with }
import ../rules/family { family_with }

fn red_readings(signs: [Sign]) -> List<Text> {
  signs.filter(sign => sign.is_bad).map(sign => sign.reading)
}

// Her limit is 50, and she needs 5 figs.
test "the bar of figs is red only when too few came and a chick has reached her limit" {
  expect red_readings(in_full(family_with([10, 49], recent_figs: 3))) == []
  expect red_readings(in_full(family_with([10, 50], recent_figs: 3)))
    == ["3 of 5 needed", "hunger 50"]
  expect red_readings(in_full(family_with([10, 60], recent_figs: 5))) == ["hunger 60"]
}

test "a small screen has her feathers, the figs, and her hungriest chick with her limit" {
  expect in_brief(family_with(each([10, 34], [34, 10]), recent_figs: 3)) == [
    Sign { label: "Flight feathers", reading: "100%", percent: 100 },
    Sign { label: "Figs in the last 20 s", reading: "3 of 5 needed", percent: 60 },
    Sign { label: "Hungriest chick", reading: "hunger 34", percent: 34, limit: 50 },
  ]
}

test "a small screen has two bars for eggs, three for chicks, and none once the last has gone" {
  var family = Family.new(50)
  var counts: List<Int> = [in_brief(family).size]
  is_fed = each(true, false)
  family.seal_in(2)
  while family.chicks.any(chick => chick.is_in_nest()) {
    if is_fed { _ = family.take_fig() }
    family.pass_second()
    if counts.last() != in_brief(family).size { counts.push(in_brief(family).size) }
  }

  expect counts == [0, 2, 3, 0]
}

test "a handful shows on the bar of figs at once, and no bar stays red once the chicks are fed" {
  var forest = forest_with(about_to_leave())
  expect red_readings(in_full(forest.ledger.families[fed_nest])) == ["2 of 9 needed", "hunger 55"]
  expect forest.feed(fed_nest) == :fed
  family = forest.ledger.families[fed_nest]
  for signs in [in_full(family), in_brief(family)] {
    expect signs[1].reading == "7 of 9 needed" and red_readings(signs) == []
  }
}
