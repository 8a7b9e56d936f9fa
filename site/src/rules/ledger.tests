import ./family { family_with }
import ./hunger { Hunger }

// Two sealed families and one tree with ten figs. The second family's father has just listened.
fn small_forest() -> Ledger {
  var ledger = Ledger.new(1, [50, 50])
  ledger.ripen(0, 10)
  ledger.seal_in(0, 2)
  ledger.seal_in(1, 2)
  ledger.listen(father_of(1))
  ledger
}

fn fill_beak(edit ledger: Ledger, parent: Size) {
  while ledger.pick(parent, 0) {}
}

test "a fig goes from the tree to the beak, and then to that bird's own family" {
  var ledger = small_forest()
  fill_beak(edit ledger, father_of(1))
  expect ledger.crops == [7] and ledger.parents[father_of(1)].load == 3
  expect ledger.hand_over(father_of(1)) == some(:inside(:mother))
  expect ledger.families.map(family => family.delivered) == [0, 1]
}

test "a father fetches for the begging that he heard, however hungry the family has become" {
  var ledger = small_forest()
  for _ in 0..70 { ledger.pass_second(1) }
  fill_beak(edit ledger, father_of(1))
  expect ledger.parents[father_of(1)] == Provider { load: 3, heard: :murmur }

  ledger.listen(father_of(1))
  fill_beak(edit ledger, father_of(1))
  expect ledger.parents[father_of(1)] == Provider { load: 6, heard: :screaming }
}

test "the begging gets louder as the hollow gets hungrier" {
  var ledger = small_forest(), heard = List<provider.Begging>()
  for _ in 0..4 {
    heard.push(provider.begging_of(ledger.families[0]))
    for _ in 0..20 { ledger.pass_second(0) }
  }

  expect heard == [:murmur, :calling, :clamor, :screaming]
}

test "a tree holds only so many figs, and sheds only those that it has" {
  var ledger = small_forest()
  ledger.ripen(0, 1000)
  ledger.shed(0, 1000)
  expect (ledger.crops[0], ledger.ripened, ledger.fallen) == (0, full_crop, full_crop)
}

test "a fig that's brought to an empty hollow doesn't fall, but is eaten by whoever brought it" {
  var ledger = small_forest()
  fill_beak(edit ledger, father_of(1))
  for _ in 0..200 { ledger.pass_second(1) }
  expect ledger.hand_over(father_of(1)) == some(:on_perch(father_of(1)))
  expect ledger.eaten_on_perch == [0, 0, 1, 0]
  expect (ledger.parents[father_of(1)].load, ledger.fallen) == (2, 0)
}

test "a family that's had thousands of figs still gets every one" {
  var ledger = small_forest()
  for _ in 0..1000 {
    ledger.ripen(0, 3)
    fill_beak(edit ledger, father_of(1))
    while ledger.hand_over(father_of(1)) is not none {}
  }

  expect (ledger.families[1].delivered, ledger.fallen) == (3000, 0)
}

// ## Feeding by hand

// The same ledger, but that this family lives at a nest.
pub fn with_family(ledger: Ledger, nest: Size, family: Family) -> Ledger {
  var changed = ledger
  changed.families[nest] = family
  changed
}

test "a handful is 5 figs, or as many as the tree has left" {
  var ledger = small_forest()
  ledger.shed(0, 2)
  expect List.filled_by(3, _ => ledger.feed_by_hand(1, 0)) == [5, 3, 0]
  expect ledger.crops == [0] and ledger.families.map(family => family.delivered) == [0, 8]
}

test "a handful is shared out just as a father's five figs are" (
  hungers: List<Hunger>,
  mother_hunger: Hunger,
) {
  var by_hand = with_family(small_forest(), 1, family_with(hungers, mother_hunger))
  var by_beak = copy by_hand
  expect by_hand.feed_by_hand(1, 0) == 5
  for _ in 0..5 {
    expect by_beak.pick(father_of(1), 0) and by_beak.hand_over(father_of(1)) is not none
  }

  expect by_hand == by_beak
}

test "no fig leaves the tree for an empty hollow" {
  var ledger = small_forest()
  for _ in 0..200 { ledger.pass_second(1) }
  before = copy ledger
  expect ledger.feed_by_hand(1, 0) == 0 and ledger == before
}
