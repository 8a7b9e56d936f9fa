import ../rules/family { family_with }

fn red_readings(signs: [Sign]) -> List<Text> {
  signs.filter(sign => sign.is_bad).map(sign => sign.reading)
}

// Her limit is 50, and she needs 5 figs.
test "the bar of figs is red only when too few came and a chick has reached her limit" {
  expect red_readings(in_full(family_with([10, 49], recent_figs: 3))) == []
  expect red_readings(in_full(family_with([10, 50], recent_figs: 3)))
    == ["3 of 5 needed", "hunger 50"]
  expect red_readings(in_full(family_with([10, 60], recent_figs: 5))) == ["hunger 60"]
}
