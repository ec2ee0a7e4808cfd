// The changes that a tab couldn't save. They're made again on whatever another tab saves, and where
// the two clash, what was saved wins.
import time { Date }
import ./changes { Change }
import ./diary { Diary }
import ./first_night { first_night }
import ./history { Dated, History }

// `shown` is `saved` with the changes made.
pub type Backlog {
  pub readonly saved: Diary,
  pub readonly changes: List<Change>,
  pub readonly shown: Diary,
}
  // With no change waiting, the page shows just what's saved.
  claim not @changes.is_empty() or @shown == @saved

pub fn Backlog.new(saved: Diary) -> Backlog { Backlog { saved, changes: [], shown: saved } }

pub fn Backlog.add(edit self, change: Change) {
  change.apply(edit @shown)
  @changes.push(change)
}

// Returns the changes that were dropped.
pub fn Backlog.move_onto(edit self, newest: Diary) -> List<Change> {
  // Each change is either kept or reported.
  claim every change in old @changes { @changes.has(change) or result.has(change) }
  claim @changes.size + result.size == old @changes.size
  claim @saved == newest

  var moved = Backlog(newest)
  var seen = copy @saved, dropped = List<Change>()
  for change in @changes {
    if clashes(change, seen, moved.shown) {
      dropped.push(change)
    } else {
      moved.add(change) catch _ { dropped.push(change) }
    }

    change.apply(edit seen) catch _ { panic("it was made on this very diary before") }
  }

  self = moved
  dropped
}

// Whether what a change is about differs between the diary that it was made on and the one that it
// would go on now.
fn clashes(change: Change, seen: Diary, now: Diary) -> Bool {
  if seen.is_sample != now.is_sample or seen.zone != now.zone { return true }
  match change {
    :save_interruption(date, it) => is_entry_changed(date, it.id, seen, now)
      or (seen.covered_by(date) is not none and now.covered_by(date) is none)
    :remove_interruption(date, id) => is_entry_changed(date, id, seen, now)
    :save_time_off(record, _) => is_record_changed(record.id, seen, now)
    :remove_time_off(id) => is_record_changed(id, seen, now)
    :swap(agreed) => is_any_gone([agreed.taker], seen.people(), now.people())
      or (agreed.given + agreed.returned).any(date => seen.covered_by(date) != now.covered_by(date))
    :set_policy(from, _, _) => begun_from(from, seen.policies) != begun_from(from, now.policies)
    :set_rota(from, rota) => is_any_gone(rota.order, seen.people(), now.people())
      or begun_from(from, seen.rotas) != begun_from(from, now.rotas)
    :move_first_night(_) => first_night(seen) != first_night(now)
    :rename_person(from, to) => [from, to].any(it => seen.people().has(it) != now.people().has(it))
    :rename_cause(from, to) => [from, to].any(it => seen.causes().has(it) != now.causes().has(it))
    // A merge would bring back whatever has been renamed or removed since.
    :merge(plan) => is_any_gone(plan.theirs.people(), seen.people(), now.people())
      or is_any_gone(ids_in(plan.theirs), ids_in(seen), ids_in(now))
    :replace_sample(_) | :replace(_) => not now.is_sample and seen != now
  }
}

fn is_entry_changed(date: Date, id: Str, seen: Diary, now: Diary) -> Bool {
  seen.interruptions_on(date).filter(it => it.id == id)
    != now.interruptions_on(date).filter(it => it.id == id)
}

fn is_record_changed(id: Str, seen: Diary, now: Diary) -> Bool {
  seen.time_off.filter(it => it.id == id) != now.time_off.filter(it => it.id == id)
}

fn begun_from<T: Copy + Owned>(date: Date, history: History<T>) -> List<Dated<T>> {
  history.by_date.filter(it => it.from >= date)
}

fn is_any_gone(needed: [Text], seen: [Text], now: [Text]) -> Bool {
  (had, has) = (Set.of(seen), Set.of(now))
  needed.any(it => had.has(it) and not has.has(it))
}

// An entry's id is only unique on its own night.
fn ids_in(diary: Diary) -> List<Text> {
  diary.log.keys().flat_map(date => diary.log[date].map(it => "{date} {it.id}"))
    + diary.time_off.map(it => it.id)
}
