// Counts of the whole forest's families.
import ../rules/family { Family }
import ../rules/hunger

// A nest is `starving` if any of its chicks is, and is also counted in one of the others.
pub data Census { sealed: Int, helping: Int, starving: Int }

pub fn Census.of(families: [Family]) -> Census {
  Census {
    sealed: families.count(family => family.is_mother_inside()),
    helping: families.count(family => family.stage == :helping),
    starving: families.count(family => family.worst_hunger() >= hunger.starving),
  }
}
