// Counts of the whole forest's families.
import ../rules/family { Family }
import ../rules/hunger

// A `hungry` nest has a chick that's starving, and is also counted in one of the others.
pub data Census { sealed: Int, helping: Int, hungry: Int }

pub fn Census.of(families: [Family]) -> Census {
  Census {
    sealed: families.count(family => family.is_mother_inside()),
    helping: families.count(family => family.stage == :helping),
    hungry: families.count(family => family.worst_hunger() >= hunger.starving),
  }
}
