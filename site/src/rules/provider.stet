// What a foraging parent carries, and all that it knows of its family's needs.
import ./family { Family }
import ./hunger

pub const largest_load = 6

pub type Load = Int where 0 <= it <= largest_load

// What can be heard at a slit, and what it makes a parent do: how many figs it gathers on its next
// trip, how long it idles in the fig tree first, and how fast it flies.
pub table Begging | figs_to_fetch: Load | idle_seconds: F32 | speed: F32 {
  silence         | 0                   | 0.0               | 55.0
  murmur          | 3                   | 6.0               | 55.0
  calling         | 4                   | 3.0               | 65.0
  clamor          | 5                   | 1.0               | 75.0
  screaming       | 6                   | 0.0               | 85.0
}

claim every begging: Begging { (begging.figs_to_fetch == 0) == (begging == :silence) }

pub data Provider { load: Load = 0, heard: Begging = :silence }

// The hungriest one in the hollow is the loudest.
pub fn begging_of(family: Family) -> Begging {
  // A parent that hears silence fetches nothing, so that must never happen with a mouth to feed.
  claim (result == :silence)
    == (not family.is_mother_inside() and every chick in family.chicks { not chick.is_in_nest() })

  // A starving chick, or a starving mother who's inside, is always heard at its loudest.
  claim if hunger_within(family) >= hunger.starving { result.figs_to_fetch == largest_load }

  if not family.is_mother_inside() {
    return if family.has_young() { loudness(family.worst_hunger()) } else { :silence }
  }

  loudness(max(family.worst_hunger(), family.mother.hunger))
}

spec fn hunger_within(family: Family) -> Int {
  max(family.worst_hunger(), if family.is_mother_inside() { family.mother.hunger } else { 0 })
}

// A hungrier hollow never gets fewer figs fetched for it.
pub proof fn hunger_is_heard(calm: Family, hungry: Family) {
  require hunger_within(calm) < hunger_within(hungry)

  claim begging_of(calm).figs_to_fetch <= begging_of(hungry).figs_to_fetch
}

table loudness(hunger: Int) -> Begging {
  ..=14   => :murmur
  15..=34 => :calling
  35..=59 => :clamor
  else    => :screaming
}
