// Where every fig in the forest is. Other modules decide when a bird picks or delivers one, but
// they can't make or lose a fig, or tell a parent anything that it didn't hear at the slit.
import ./family { Clutch, Eater, Family, Raid }
import ./mother { Patience }
import ./provider { Provider }

pub const full_crop = 300

pub type Crop = Int where 0 <= it <= full_crop

// Each nest has two parents. The father of nest n is number 2n, and the mother is the next.
pub fn father_of(nest: Size) -> Int { nest * 2 }
pub fn mother_of(nest: Size) -> Int { nest * 2 + 1 }
pub fn nest_of(parent: Size) -> Size { parent / 2 }

// No bird belongs to two nests, or is both of a pair, and every bird is one of a pair.
pub proof fn parents_are_paired(number: u32) {
  claim nest_of(father_of(number)) == number and nest_of(mother_of(number)) == number
  claim father_of(number) != mother_of(number)
  claim number == father_of(nest_of(number)) or number == mother_of(nest_of(number))
}

// `crops` has the ripe figs on each fig tree.
pub type Ledger {
  pub readonly crops: List<Crop>,
  pub readonly families: List<Family>,
  pub readonly parents: List<Provider>,
  pub readonly ripened: Int = 0,
  pub readonly fallen: Int = 0,
}
  claim @parents.size == @families.size * 2
  // Every fig that has ripened is on a tree or in a beak, or has been delivered or has fallen.
  claim @ripened == @crops.sum() + carried_by(@parents) + delivered_to(@families) + @fallen

spec fn carried_by(parents: [Provider]) -> Int { parents.sum(parent => parent.load) }

spec fn delivered_to(families: [Family]) -> Int { families.sum(family => family.delivered) }

// There's one family for each mother's patience.
pub fn Ledger.new(tree_count: Size, mothers: [Patience]) -> Ledger {
  Ledger {
    crops: List.filled(tree_count, 0),
    families: mothers.map(patience => Family.new(patience)),
    parents: List.filled(mothers.size * 2, Provider {}),
  }
}

// ## In the trees

pub fn Ledger.ripen(edit self, tree: Size, figs: Size) {
  claim @crops[tree] == min((old @crops)[tree] + figs, full_crop)
  claim @parents == old @parents and @families == old @families

  added = min(figs, full_crop - @crops[tree])
  @crops[tree] += added
  @ripened += added
}

pub fn Ledger.shed(edit self, tree: Size, figs: Size) {
  claim @crops[tree] == max((old @crops)[tree] - figs, 0)
  claim @parents == old @parents and @families == old @families

  dropped = min(figs, @crops[tree])
  @crops[tree] -= dropped
  @fallen += dropped
}

// Moves one fig to a parent's beak, unless the tree is bare or the parent has all that it came for.
pub fn Ledger.pick(edit self, parent: Size, tree: Size) -> Bool {
  require tree < @crops.size
  spec before = (old @parents)[parent]
  claim result == ((old @crops)[tree] > 0 and before.load < before.heard.figs_to_fetch)
  claim @parents[parent].load == before.load + (if result { 1 } else { 0 })
  claim every k, other in old @parents { @parents[k].heard == other.heard }

  if @parents[parent].load >= @parents[parent].heard.figs_to_fetch or @crops[tree] == 0 {
    return false
  }

  @crops[tree] -= 1
  @parents[parent].load += 1
  true
}

// ## At the slit

// Passes one fig to the parent's own family, and returns who ate it. A fig that nobody is there to
// take falls to the ground.
pub fn Ledger.hand_over(edit self, parent: Size) -> Eater? {
  spec nest = nest_of(parent)
  claim @parents[parent].load == max((old @parents)[parent].load - 1, 0)
  claim @families[nest].delivered
    == (old @families)[nest].delivered + (if result is none { 0 } else { 1 })
  claim every k, other in old @families { k == nest or @families[k] == other }
  claim every k, other in old @parents { @parents[k].heard == other.heard }

  if @parents[parent].load == 0 { return none }
  @parents[parent].load -= 1
  eater = @families[nest_of(parent)].feed()
  if eater is none { @fallen += 1 }
  eater
}

// This is the only way in which a parent learns of its family.
pub fn Ledger.listen(edit self, parent: Size) {
  claim @parents[parent].heard == provider.begging_of(@families[nest_of(parent)])
  claim every k, other in old @parents { k == parent or @parents[k] == other }

  @parents[parent].heard = provider.begging_of(@families[nest_of(parent)])
}

// ## In the hollows

pub fn Ledger.seal_in(edit self, nest: Size, eggs: Clutch) {
  claim @parents == old @parents

  @families[nest].seal_in(eggs)
}

pub fn Ledger.pass_second(edit self, nest: Size) {
  claim @parents == old @parents

  @families[nest].pass_second()
}

pub fn Ledger.suffer_raid(edit self, nest: Size) -> Raid {
  claim @parents == old @parents

  @families[nest].suffer_raid()
}
