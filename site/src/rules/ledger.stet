// Where every fig in the forest is. Other modules decide when a bird picks or delivers one, but
// they can't make or lose a fig, or tell a parent anything that it didn't hear at the slit.
import ./family { Clutch, Eater, Family, Raid }
import ./mother { Patience }
import ./provider { Provider }

pub const full_crop = 300

const figs_to_a_handful = 5

pub type Crop = Int where 0 <= it <= full_crop

// Each nest has two parents. The father of nest n is number 2n, and the mother is the next.
pub fn father_of(nest: Size) -> Int { nest * 2 }
pub fn mother_of(nest: Size) -> Int { nest * 2 + 1 }
pub fn nest_of(parent: Size) -> Size { parent / 2 }

// No bird belongs to two nests, or is both of a pair, and every bird is one of a pair.
pub proof fn parents_are_paired(number: u32) {
  claim nest_of(father_of(number)) == number and nest_of(mother_of(number)) == number
  claim father_of(number) != mother_of(number)
  claim number == father_of(nest_of(number)) or number == mother_of(nest_of(number))
}

// Who ate a fig that was brought to a slit: one of those inside, or the parent who brought it.
pub type Mouth = inside(Eater) | on_perch(parent: Size)

// `crops` has the ripe figs on each fig tree, and `eaten_on_perch` those that each parent has
// brought home and eaten itself.
pub type Ledger {
  pub readonly crops: List<Crop>,
  pub readonly families: List<Family>,
  pub readonly parents: List<Provider>,
  pub readonly eaten_on_perch: List<Int>,
  pub readonly ripened: Int = 0,
  pub readonly fallen: Int = 0,
}
  claim @parents.size == @families.size * 2 and @eaten_on_perch.size == @parents.size
  // Every fig that has ripened is on a tree or in a beak, or has been eaten or has fallen.
  claim @ripened
    == @crops.sum()
      + carried_by(@parents)
      + delivered_to(@families)
      + @eaten_on_perch.sum()
      + @fallen
  // Figs fall only from trees.
  claim every pub method except [shed] { @fallen == old @fallen }
  claim every pub method except [hand_over] { @eaten_on_perch == old @eaten_on_perch }
  // Only listening changes what a parent has heard.
  claim every pub method except [listen] {
    every k, parent in old @parents { @parents[k].heard == parent.heard }
  }
  claim every pub method { @families.size == old @families.size }
  claim every pub method except [add_trees] { @crops.size == old @crops.size }

spec fn carried_by(parents: [Provider]) -> Int { parents.sum(parent => parent.load) }

spec fn delivered_to(families: [Family]) -> Int { families.sum(family => family.delivered) }

// Whether the two lists are the same, apart from the item at `changed`.
pub spec fn agree_but_for<T>(changed: Int, before: [T], after: [T]) -> Bool {
  before.size == after.size
    and every k, item in before { k == changed or identical(after[k], item) }
}

// What a family becomes by each of its own methods. Only claims call these five, to say that the
// family's own claims hold of it in the ledger and the forest too.
pub fn after_fig(family: Family) -> Family {
  var fed = family
  _ = fed.take_fig()
  fed
}

pub fn after_figs(family: Family, count: Size) -> Family {
  if count == 0 { copy family } else { after_fig(after_figs(family, count - 1)) }
}

pub fn after_sealing(family: Family, eggs: Clutch) -> Family {
  var sealed = family
  sealed.seal_in(eggs)
  sealed
}

pub fn after_second(family: Family) -> Family {
  var older = family
  older.pass_second()
  older
}

pub fn after_raid(family: Family) -> (Family, Raid) {
  var raided = family
  outcome = raided.suffer_raid()
  (raided, outcome)
}

// There's one family for each mother's patience.
pub fn Ledger.new(tree_count: Size, mothers: [Patience]) -> Ledger {
  claim result.crops.size == tree_count and result.families.size == mothers.size
  claim every family in result.families { family.stage == :courting }
  claim every parent in result.parents { parent == Provider { load: 0, heard: :silence } }

  Ledger {
    crops: List.filled(tree_count, 0),
    families: mothers.map(patience => Family.new(patience)),
    parents: List.filled(mothers.size * 2, Provider {}),
    eaten_on_perch: List.filled(mothers.size * 2, 0),
  }
}

// ## In the trees

// A new tree has no figs.
pub fn Ledger.add_trees(edit self, count: Size) {
  claim @crops.size == old @crops.size + count
  claim every k, crop in @crops {
    crop == (if k < old @crops.size { (old @crops)[k] } else { 0 })
  }

  claim @parents == old @parents and @families == old @families and @ripened == old @ripened

  @crops += List.filled(count, 0)
}

pub fn Ledger.ripen(edit self, tree: Size, figs: Size) {
  claim @crops[tree] == min((old @crops)[tree] + figs, full_crop)
  claim agree_but_for(tree, old @crops, @crops) and @fallen == old @fallen
  claim @parents == old @parents and @families == old @families

  added = min(figs, full_crop - @crops[tree])
  @crops[tree] += added
  @ripened += added
}

pub fn Ledger.shed(edit self, tree: Size, figs: Size) {
  claim @crops[tree] == max((old @crops)[tree] - figs, 0)
  claim agree_but_for(tree, old @crops, @crops) and @ripened == old @ripened
  claim @parents == old @parents and @families == old @families

  dropped = min(figs, @crops[tree])
  @crops[tree] -= dropped
  @fallen += dropped
}

// Moves one fig to a parent's beak, unless the tree is bare or the parent has all that it came for.
pub fn Ledger.pick(edit self, parent: Size, tree: Size) -> Bool {
  require tree < @crops.size
  spec before = (old @parents)[parent]
  claim result == ((old @crops)[tree] > 0 and before.load < before.heard.figs_to_fetch)
  claim @parents[parent].load == before.load + (if result { 1 } else { 0 })
  claim @crops[tree] == (old @crops)[tree] - (if result { 1 } else { 0 })
  claim agree_but_for(tree, old @crops, @crops) and agree_but_for(parent, old @parents, @parents)
  claim @families == old @families and @fallen == old @fallen

  if @parents[parent].load >= @parents[parent].heard.figs_to_fetch or @crops[tree] == 0 {
    return false
  }

  @crops[tree] -= 1
  @parents[parent].load += 1
  true
}

// ## At the slit

// Whether a mother or a hatched chick is inside.
pub spec fn can_be_fed(family: Family) -> Bool {
  family.stage is :sealed | :breaking_out or any chick in family.chicks { chick.life == :nestling }
}

// Passes one fig to the parent's own family, and returns who ate it. If nobody is inside to take
// it, the parent eats it.
pub fn Ledger.hand_over(edit self, parent: Size) -> Mouth? {
  spec nest = nest_of(parent)
  spec family = (old @families)[nest]
  spec has_fig = (old @parents)[parent].load > 0
  claim @parents[parent].load == max((old @parents)[parent].load - 1, 0)
  claim @families[nest] == (if has_fig { after_fig(family) } else { family })

  // Each fig is eaten once: inside if a mother or a chick is there, and otherwise by this parent,
  // which leaves the family's hunger and its counts of figs as they were.
  spec has_mouth = can_be_fed(family)
  claim @families[nest].delivered == family.delivered + (if has_fig and has_mouth { 1 } else { 0 })
  claim @eaten_on_perch[parent]
    == (old @eaten_on_perch)[parent] + (if has_fig and not has_mouth { 1 } else { 0 })
  claim if not has_mouth { @families[nest] == family }

  // The one that's named is the one that ate.
  claim match result {
    none => not has_fig
    some(:inside(:mother)) => @families[nest].mother == family.mother.after_fig()
    some(:inside(:chick(k))) => @families[nest].chicks[k] == family.chicks[k].after_fig()
    some(:on_perch(eater)) => eater == parent and has_fig and not has_mouth
  }

  claim agree_but_for(parent, old @eaten_on_perch, @eaten_on_perch)
  claim agree_but_for(nest, old @families, @families) and @crops == old @crops
  claim agree_but_for(parent, old @parents, @parents)

  if @parents[parent].load == 0 { return none }
  @parents[parent].load -= 1
  if @families[nest_of(parent)].take_fig() is some(eater) { return :inside(eater) }
  @eaten_on_perch[parent] += 1
  :on_perch(parent)
}

// Nobody is hungrier or gone, and a mother who had no reason to leave still has none.
pub spec fn is_no_worse_off(before: Family, after: Family) -> Bool {
  after.stage == before.stage
    and after.mother.feathers == before.mother.feathers
    and after.mother.hunger <= before.mother.hunger
    and after.chicks.size == before.chicks.size
    and (every k, chick in before.chicks {
      after.chicks[k].life == chick.life
        and after.chicks[k].growth == chick.growth
        and after.chicks[k].hunger <= chick.hunger
    })
    and (after.verdict() != :must_help or before.verdict() == :must_help)
}

// Takes a handful of figs from a tree, or as many as it has, and passes them to a family one after
// another. Returns how many, which is 0 if nobody is inside to eat them.
pub fn Ledger.feed_by_hand(edit self, nest: Size, tree: Size) -> Size {
  require nest < @families.size, tree < @crops.size

  spec family = (old @families)[nest]
  claim result == (if can_be_fed(family) { min((old @crops)[tree], 5) } else { 0 })
  claim @crops[tree] == (old @crops)[tree] - result

  // They're shared out as a parent's are, and she counts them as she does a parent's.
  claim @families[nest] == after_figs(family, result)
  claim @families[nest].delivered == family.delivered + result
  claim @families[nest].recent.sum() == family.recent.sum() + result
  claim is_no_worse_off(family, @families[nest])

  claim agree_but_for(nest, old @families, @families) and agree_but_for(tree, old @crops, @crops)
  claim @parents == old @parents and @ripened == old @ripened
  claim if result == 0 { identical(self, old self) }

  handful = min(figs_to_a_handful, @crops[tree])
  for given in 0..handful {
    if @families[nest].take_fig() is none { return given }
    @crops[tree] -= 1
  }

  handful
}

// This is the only way in which a parent learns of its family.
pub fn Ledger.listen(edit self, parent: Size) {
  claim @parents[parent].heard == provider.begging_of(@families[nest_of(parent)])
  claim @parents[parent].load == (old @parents)[parent].load
  claim agree_but_for(parent, old @parents, @parents)
  claim @families == old @families and @crops == old @crops

  @parents[parent].heard = provider.begging_of(@families[nest_of(parent)])
}

// ## In the hollows

pub spec fn Ledger.changes_only_family(self, nest: Size, before: Ledger) -> Bool {
  agree_but_for(nest, before.families, @families)
    and (@parents, @crops) == (before.parents, before.crops)
    and (@ripened, @fallen) == (before.ripened, before.fallen)
}

pub fn Ledger.seal_in(edit self, nest: Size, eggs: Clutch) {
  claim @families[nest] == after_sealing((old @families)[nest], eggs)
  claim @changes_only_family(nest, old self)

  @families[nest].seal_in(eggs)
}

pub fn Ledger.pass_second(edit self, nest: Size) {
  claim @families[nest] == after_second((old @families)[nest])
  claim @changes_only_family(nest, old self)

  @families[nest].pass_second()
}

pub fn Ledger.suffer_raid(edit self, nest: Size) -> Raid {
  claim (@families[nest], result) == after_raid((old @families)[nest])
  claim @changes_only_family(nest, old self)

  @families[nest].suffer_raid()
}
