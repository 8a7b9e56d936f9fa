// What has happened in the forest: a tally of its chicks, and the events of the last few seconds.
import ../rules/family { Family }

pub const remembered_seconds = 16

pub type Event =
  | ripened(tree: Size)
  | stripped(tree: Size, crop: Int)
  | broke_out(nest: Size)
  | fledged(nest: Size)
  | lost_chick(nest: Size)

pub data Happening { event: Event, time: F64 }

pub data Tally { fledged: Int = 0, starved: Int = 0, taken: Int = 0 }

pub type Chronicle { pub readonly happenings: List<Happening> = [], pub tally: Tally = Tally {} }

pub fn Chronicle.new() -> Chronicle { Chronicle {} }

pub fn Chronicle.note(edit self, event: Event, time: F64) {
  @happenings.push(Happening { event, time })
}

pub fn Chronicle.forget_old(edit self, now: F64) {
  @happenings.retain(happening => now < happening.time + remembered_seconds)
}

// Makes the viewer's touches this much older, and leaves the forest's own events as they are.
pub fn Chronicle.age_touches(edit self, seconds: F64, now: F64) {
  for edit happening in @happenings {
    if happening.event is :ripened(_) | :stripped(_, _) { happening.time -= seconds }
  }

  @forget_old(now)
}

// Notes how a family has changed. It has to have the same brood before and after.
pub fn Chronicle.compare(edit self, nest: Size, before: Family, after: Family, time: F64) {
  if before.is_mother_inside() and not after.is_mother_inside() { @note(:broke_out(nest), time) }
  for k, chick in after.chicks {
    if chick.is_in_nest() or not before.chicks[k].is_in_nest() { continue }
    match chick.life {
      :fledged => @tally.fledged += 1
      :starved => @tally.starved += 1
      else => @tally.taken += 1
    }

    @note(if chick.life == :fledged { :fledged(nest) } else { :lost_chick(nest) }, time)
  }
}
