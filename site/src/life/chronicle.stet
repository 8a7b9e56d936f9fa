// What has happened in the forest: a tally of its chicks, each nest's record, and the events of the
// last few seconds.
import ../rules/family { Family, Outcome, outcome_between }
import ../rules/ledger { agree_but_for }

pub const remembered_seconds = 16
const outcomes_remembered = 100

pub type Event =
  | ripened(tree: Size)
  | stripped(tree: Size, crop: Int)
  | fed(nest: Size, tree: Size)
  | broke_out(nest: Size)
  | fledged(nest: Size)
  | lost_chick(nest: Size)

pub data Happening { event: Event, time: F64 }

pub data Tally { fledged: Int = 0, starved: Int = 0, taken: Int = 0 }

// A brood counts when its mother starts on the wall, and a chick when it flies or dies.
pub data Record { broods: Int = 0, stayed: Int = 0, fledged: Int = 0, lost: Int = 0 }

// There's a record for each nest. `outcomes` has those of the last few mothers to start on the
// wall, with the newest last.
pub type Chronicle {
  pub readonly happenings: List<Happening> = [],
  pub readonly tally: Tally = Tally {},
  pub readonly records: List<Record>,
  pub readonly outcomes: List<Outcome> = [],
}
  // All the nests' chicks add up to the forest's.
  claim @records.sum(record => record.fledged) == @tally.fledged
  claim @records.sum(record => record.lost) == @tally.starved + @tally.taken
  claim @outcomes.size == min(@records.sum(record => record.broods), 100)

pub fn Chronicle.new(nest_count: Size) -> Chronicle {
  Chronicle { records: List.filled(nest_count, Record {}) }
}

pub fn Chronicle.restart_counts(edit self) {
  self = Chronicle { ..Chronicle.new(@records.size), happenings: @happenings }
}

pub fn Chronicle.note(edit self, event: Event, time: F64) {
  @happenings.push(Happening { event, time })
}

pub fn Chronicle.forget_old(edit self, now: F64) {
  @happenings.retain(happening => now < happening.time + remembered_seconds)
}

// Makes the viewer's touches this much older, and leaves the forest's own events as they are.
pub fn Chronicle.age_touches(edit self, seconds: F64, now: F64) {
  for edit happening in @happenings {
    if happening.event is :ripened(_) | :stripped(_, _) | :fed(_, _) { happening.time -= seconds }
  }

  @forget_old(now)
}

// Notes how a family has changed. It has to have the same brood before and after.
pub fn Chronicle.record_changes(edit self, nest: Size, before: Family, after: Family, time: F64) {
  require nest < @records.size

  // A brood goes on its own nest's record, and no other record changes.
  spec outcome = outcome_between(before, after)
  spec earlier = (old @records)[nest]
  claim @records[nest].broods == earlier.broods + (if outcome is none { 0 } else { 1 })
  claim @records[nest].stayed == earlier.stayed + (if outcome == some(:stayed) { 1 } else { 0 })
  claim agree_but_for(nest, old @records, @records)

  if before.is_mother_inside() and not after.is_mother_inside() { @note(:broke_out(nest), time) }
  if outcome_between(before, after) is some(ending) { @count_brood(nest, ending) }
  for k, chick in after.chicks {
    if chick.is_in_nest() or not before.chicks[k].is_in_nest() { continue }
    match chick.life {
      :fledged => @tally.fledged += 1
      :starved => @tally.starved += 1
      else => @tally.taken += 1
    }

    if chick.life == :fledged { @records[nest].fledged += 1 } else { @records[nest].lost += 1 }
    @note(if chick.life == :fledged { :fledged(nest) } else { :lost_chick(nest) }, time)
  }
}

fn Chronicle.count_brood(edit self, nest: Size, outcome: Outcome) {
  @records[nest].broods += 1
  if outcome == :stayed { @records[nest].stayed += 1 }
  @outcomes.push(outcome)
  if @outcomes.size > outcomes_remembered { _ = @outcomes.remove(0) }
}
