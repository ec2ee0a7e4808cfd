// Finds the entries that two diaries have in different versions, to be shown before a merge.
import time { Date }
import ./diary { Diary }
import ./handovers { Handover, handovers }
import ./merging { Chosen, merge }
import ./merging_records { RecordDifference, is_record_difference, record_differences }
import ./name { is_among, is_spelling_of }
import ./night { Interruption }

pub data Difference { date: Date, mine: Interruption, theirs: Interruption }

// This names no other field, so that one that's added later counts as a difference too.
spec fn is_same_version(mine: Interruption, theirs: Interruption) -> Bool {
  mine == Interruption { ..theirs, cause: mine.cause }
    and (is_spelling_of(mine.cause, theirs.cause) or is_spelling_of(theirs.cause, mine.cause))
}

spec fn is_shared(it: Difference, diary: Diary, theirs: Diary) -> Bool {
  diary.interruptions_on(it.date).has(it.mine)
    and theirs.interruptions_on(it.date).has(it.theirs)
    and it.mine.id == it.theirs.id
}

spec fn is_difference(it: Difference, diary: Diary, theirs: Diary) -> Bool {
  is_shared(it, diary, theirs) and not is_same_version(it.mine, it.theirs)
}

fn Difference.is_in_time(self) -> Bool {
  claim result
    == (@mine != Interruption { ..@theirs, id: @mine.id, cause: @mine.cause, note: @mine.note })

  @mine.at != @theirs.at
    or @mine.minutes != @theirs.minutes
    or @mine.is_second_time != @theirs.is_second_time
}

fn Difference.is_in_words(self) -> Bool {
  claim @mine.id != @theirs.id or is_same_version(@mine, @theirs) == not (result or @is_in_time())

  is_same_cause = is_among(@mine.cause, [@theirs.cause]) or is_among(@theirs.cause, [@mine.cause])
  not is_same_cause or @mine.note != @theirs.note
}

// Those in time or length come first, and otherwise they're in order of their nights.
pub fn differences(diary: Diary, theirs: Diary) -> List<Difference> {
  claim every it in result { is_difference(it, diary, theirs) }
  claim every it: Difference { result.has(it) or not is_difference(it, diary, theirs) }
  claim every i in 1..result.size { result[i - 1].is_in_time() or not result[i].is_in_time() }

  shared = shared_entries(diary, theirs)
  shared.filter(it => it.is_in_time())
    + shared.filter(it => not it.is_in_time() and it.is_in_words())
}

fn shared_entries(diary: Diary, theirs: Diary) -> List<Difference> {
  claim every it in result { is_shared(it, diary, theirs) }
  claim every it: Difference { result.has(it) or not is_shared(it, diary, theirs) }

  dates = diary.log.keys().sorted()
  var shared = List<Difference>()
  for done, date in dates {
    invariant every it: Difference {
      shared.has(it) or not (dates[..done].has(it.date) and is_shared(it, diary, theirs))
    }

    shared.extend(shared_on(date, diary, theirs))
  }

  shared
}

fn shared_on(date: Date, diary: Diary, theirs: Diary) -> List<Difference> {
  claim every it in result { is_shared(it, diary, theirs) }
  claim every it: Difference {
    result.has(it) or not (it.date == date and is_shared(it, diary, theirs))
  }

  others = theirs.interruptions_on(date)
  diary.interruptions_on(date).flat_map(mine => {
    others.filter(it => it.id == mine.id).map(it => Difference { date, mine, theirs: it })
  })
}

// A file, with what the dialog listed and what was chosen there.
pub data MergePlan {
  theirs: Diary,
  shown: List<Difference> = [],
  chosen: Chosen = Set(),
  shown_records: List<RecordDifference> = [],
  chosen_records: Set<Text> = Set(),
  shown_nights: List<Handover> = [],
  kept_nights: Set<Date> = Set(),
}

// Returns false if what was shown is out of date, as when another tab has just changed an entry.
pub fn merge_as_shown(edit diary: Diary, plan: MergePlan) -> Bool {
  claim result or identical(diary, old diary)

  // Who covered a night changes only if that night was listed, and mine wasn't kept.
  claim every date: Date {
    diary.covered_by(date) == (old diary).covered_by(date)
      or (plan.shown_nights.any(it => it.date == date) and not plan.kept_nights.has(date))
  }

  // Each night that was listed does change hands, between the two who were named, unless it's kept.
  claim not result or every it in plan.shown_nights {
    it.mine == (old diary).covered_by(it.date)
      and (plan.kept_nights.has(it.date)
        or (diary.covered_by(it.date) is some(name)
          and name != it.mine
          and is_spelling_of(name, it.theirs)))
  }

  // No differing version is dropped unannounced.
  claim every it: Difference {
    if result and is_difference(it, old diary, plan.theirs) { plan.shown.has(it) }
  }

  claim every it: RecordDifference {
    if result and is_record_difference(it, (old diary).time_off, plan.theirs.time_off) {
      plan.shown_records.has(it)
    }
  }

  if differences(diary, plan.theirs) != plan.shown { return false }
  if record_differences(diary.time_off, plan.theirs.time_off) != plan.shown_records { return false }
  if handovers(diary, plan.theirs) != plan.shown_nights { return false }
  merge(
    edit diary,
    plan.theirs,
    chosen: plan.chosen,
    chosen_records: plan.chosen_records,
    kept_nights: plan.kept_nights,
  )
  true
}
